.tail { fill: none; stroke-width: 8; stroke-linecap: round; }
.face, .snore { fill: none; stroke: #2c1f18; stroke-width: 1.8; stroke-linecap: round; stroke-linejoin: round; }
.halo { fill: none; stroke: #ffd83d; stroke-width: 3.5; transition: transform 0.6s 0.3s; }
.slipped { transform: translate(2px, 3px) rotate(38deg); }
.snore { stroke: #fff; stroke-width: 2.6; }
.legs { stroke: var(--muzzle); stroke-width: 9; stroke-linecap: round; }
.outlined { stroke: #3a2a20b0; stroke-width: 1.5; }
.running .legs { animation: stride 0.13s linear infinite alternate; }
.running .legs.right { animation-direction: alternate-reverse; }
.wagging { animation: wag 0.16s ease-in-out infinite alternate; }

@media (prefers-reduced-motion: no-preference) {
  .breathing { animation: breathe 2s ease-in-out infinite alternate; }
  .snore { animation: snore 4s ease-out infinite; }
}

@keyframes breathe { to { scale: 1.05; } }
@keyframes snore { 0% { opacity: 0.2; translate: -3px 4px; } 30%, 70% { opacity: 1; } 100% { opacity: 0; translate: 3px -4px; } }
@keyframes stride { from { translate: -8px; } to { translate: 6px; } }
@keyframes wag { from { rotate: -28deg; } to { rotate: 28deg; } }
