.spot text {
  font-size: 15px;
  font-weight: 700;
  text-anchor: middle;
  fill: #3a2a20;
  stroke: #fbf3e1;
  stroke-width: 5;
  stroke-linejoin: round;
  paint-order: stroke;
}

.here { fill: #fff6e650; stroke: var(--yarn); stroke-width: 4; }
