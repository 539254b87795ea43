.files { display: grid; grid-template-columns: minmax(0, 1fr); gap: 0.75rem }
.note { margin: 0 }
pre { margin: 0; font-size: 0.8rem }
.link { margin-right: 0.75rem }
