text { fill: #dcd8f2; font-size: 10.5px; text-anchor: middle; }
.unknown text { fill: #a09fc8; }
.first-bell { display: none; }

.paint-0 { --paint: #f0cf9e; --tiles: #b0523f; }
.paint-1 { --paint: #e3a08f; --tiles: #6d3f55; }
.paint-2 { --paint: #a9c7b4; --tiles: #96503f; }
.paint-3 { --paint: #e6b86f; --tiles: #59507f; }
.paint-4 { --paint: #b7b7e0; --tiles: #a8604a; }

.wall, .roof, .window, .stone, .door { transition: fill 1.5s; }
.wall { fill: #6c6799; }
.roof { fill: #4f4272; }
.door, .window { fill: #262447; }
.stone { fill: #8981ae; }
.tree { fill: #356064; }
.pond { fill: #3b5486; }
.sails { fill: #c4bad9; animation: turn 24s linear infinite; }

.unknown :is(.wall, .roof, .stone, .tree, .sails) { fill: #474378; }
.unknown :is(.door, .window, .pond) { fill: #383767; }

.lit .wall { fill: var(--paint); }
.lit .roof { fill: var(--tiles); }
.lit .door { fill: #5e3a33; }
.lit .window { fill: #fff8cf; }
.glow { animation: kindle 1.5s; }

.string { fill: none; stroke: #fff1d0; stroke-width: 1; }
.pennant-0 { fill: #ff5f93; }
.pennant-1 { fill: #fff; }
.pennant-2 { fill: #2fc98a; }
.pennant-3 { fill: #559bff; }

.coin { fill: var(--gold); opacity: 0; animation: toss 0.9s ease-out; }
.dancer { fill: #fff1d0; animation: dance 0.36s ease-in-out infinite alternate; }

@keyframes turn { to { rotate: 1turn; } }
@keyframes kindle { from { opacity: 0; } }
@keyframes dance { to { translate: 0 -5px; } }

@keyframes toss {
  0%, 40% { opacity: 1; }
  to { translate: -8px -22px; }
}

/* Whatever moves here has to be stilled on a slow device too, as style.css explains. */
:global(.still) .sails,
:global(.still) .glow,
:global(.still) .coin,
:global(.still) .dancer { animation-duration: 0s !important; }

:global(.still) .wall,
:global(.still) .roof,
:global(.still) .window,
:global(.still) .stone,
:global(.still) .door { transition: none !important; }

@media (prefers-reduced-motion: reduce) {
  .sails, .coin, .dancer { animation: none; }
}

/* The picture shrinks to fit a phone, so its words grow. */
@media (width < 960px) {
  text { font-size: 15px; }
}

/* From here down, a street's bell has to go over its houses. */
@media (width < 640px) {
  text { font-size: 22px; }
  .unknown text { fill: #bfbde0; }
  .name { translate: 0 0.5em; }
  tspan { display: none; }
  .first-bell { display: inline; }
  .market { translate: -68px 3px; }
  .weavers, .silver { translate: -20px; }
  .castle { translate: -10px; }
}

@media (width < 480px) {
  text { font-size: 28px; }
}

@media (width < 350px) {
  text { font-size: 31px; }
}
