.lit { fill: none; stroke: black; stroke-width: 44; stroke-linecap: round; stroke-linejoin: round; }
.shade { fill: #21140a; opacity: 0.55; transition: opacity 0.4s; @starting-style { opacity: 0; } }
.clue { fill: none; stroke: #ffd83d; stroke-width: 5; }
.close-up { display: block; width: 100%; max-width: 20rem; height: auto; margin-inline: auto; border-radius: 0.7rem; background: #9dbf72; }
