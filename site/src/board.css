.board { display: block; width: 100%; user-select: none; -webkit-user-select: none; }
.open { cursor: crosshair; touch-action: pinch-zoom; }
.considered { fill: none; stroke: #ffe45c; stroke-width: 27; opacity: 0.45; }
