.board { display: block; width: 100%; user-select: none; -webkit-user-select: none; }
.open, .yarn-end { cursor: crosshair; touch-action: pinch-zoom; }

/* Chromium ignores touch-action on a shape that's inline. */
.yarn-end { display: block; fill: transparent; }

.considered { fill: none; stroke: #ffe45c; stroke-width: 27; opacity: 0.45; }

/* No print, stain or yarn is yellow or black, and one of the two stands out on any of them. */
.arrow { fill: #ffe020; stroke: #16110c; stroke-width: 3; stroke-linejoin: round; }
