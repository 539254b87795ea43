/* A finger that moves up or down still scrolls the page. */
.surface { position: relative; cursor: crosshair; touch-action: pan-y; user-select: none }
