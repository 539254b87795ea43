ul { margin: 0; font-size: 0.85rem }
.scrolling { max-height: 12rem; overflow-y: auto }
