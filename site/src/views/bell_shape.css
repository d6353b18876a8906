.bronze { fill: #dc9f42; stroke: #7a4a16; stroke-width: 0.4; }
.tin { fill: #cdd7e6; }
.clapper { fill: #8b5a22; }
.lever { fill: none; stroke: #8f9bb3; stroke-width: 1.8; stroke-linecap: round; }
.band { stroke: #96601f; stroke-width: 0.6; }
.shine { fill: none; stroke: #fff6d8; stroke-width: 1.1; stroke-linecap: round; opacity: 0.75; }

.unowned > * { display: none; }
.unowned .bronze { display: inline; fill: none; stroke: #8384b4; stroke-width: 1.1; vector-effect: non-scaling-stroke; }

.struck { animation: swing 1.1s ease-out; }
.struck .bronze, .struck .tin { animation: gleam 0.7s ease-out; }

@keyframes swing {
  10% { rotate: 20deg; }
  35% { rotate: -13deg; }
  60% { rotate: 7deg; }
  82% { rotate: -3deg; }
}

@keyframes gleam {
  from { fill: #fffbe6; }
}

/* Whatever moves here has to be stilled on a slow device too, as style.css explains. */
:global(.still) .struck,
:global(.still) .bronze,
:global(.still) .tin { animation-duration: 0s !important; }

@media (prefers-reduced-motion: reduce) {
  .struck { animation: none; }
}
