.board, .close-up { display: block; width: 100%; }

.spot text {
  font-size: 15px;
  font-weight: 700;
  text-anchor: middle;
  fill: #3a2a20;
  stroke: #fbf3e1;
  stroke-width: 5;
  stroke-linejoin: round;
  paint-order: stroke;
}

.here { fill: #fff6e650; stroke: var(--yarn); stroke-width: 4; }

.lit { fill: none; stroke: black; stroke-width: 44; stroke-linecap: round; stroke-linejoin: round; }
.shade { fill: #21140a; opacity: 0.55; transition: opacity 0.4s; @starting-style { opacity: 0; } }
.clue { fill: none; stroke: #ffd83d; stroke-width: 5; }
.close-up { height: auto; border-radius: 0.7rem; background: #9dbf72; }

.board { user-select: none; -webkit-user-select: none; }
.open { cursor: crosshair; touch-action: pinch-zoom; }

.flag { fill: var(--yarn); }
.flag text { fill: #fff; font-size: 16px; font-weight: 700; text-anchor: middle; }

.considered { fill: none; stroke: #ffe45c; stroke-width: 27; opacity: 0.45; }
