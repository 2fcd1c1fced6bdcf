.mat { fill: #fbf3e1; stroke: #4a352480; stroke-width: 1.5; }
.movable { transition: transform 0.45s cubic-bezier(0.5, 0, 0.6, 1.5); }
.tipped { transform: translate(2px, -4px) rotate(68deg) scale(0.9); }
.spill { transition: scale 0.4s ease-out; @starting-style { scale: 0.3; } }
