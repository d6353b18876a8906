.timber, .tubes, .handlebar, .rim, .spoke, .rope, .legs, .arm, .ripple {
  fill: none;
  stroke-linecap: round;
  stroke-linejoin: round;
}

.timber { stroke: #a8734a; stroke-width: 8; }
.slim { stroke-width: 4.5; }
.shaded { stroke: #75503f; }
.beam { stroke: #75503f; stroke-width: 3; }
.boards { fill: #a8734a; stroke: #6b4433; stroke-width: 1.2; }
.tubes { stroke: #58c4b0; stroke-width: 4; }
.handlebar { stroke: #cdd7e6; stroke-width: 3; }
.saddle, .hat { fill: #1b1630; }
.rim { stroke: #e8dcc4; stroke-width: 3.5; }
.spoke { stroke: #b9b3c9; stroke-width: 0.8; }
.flag { fill: #d4574e; }
.canvas { fill: #f4e6cc; }
.tiles { fill: #b0523f; }
.slates { fill: #6672a5; }
.copper { fill: #5fae9c; }
.brick { fill: #a5533f; }
.masonry { fill: #c5ad98; }
.mortar { stroke: #2a142a; stroke-width: 0.7; opacity: 0.22; }
.opening { fill: #221a35; }
.door { fill: #f2be68; stroke: #5e3a33; stroke-width: 2.5; }

.legs { stroke: #9d97c0; stroke-width: 4; }
.coat { fill: #d4574e; }
.arm { stroke: #e8766a; stroke-width: 4; }
.face { fill: #e9bb96; }
.rope { stroke: #e8dcc4; stroke-width: 1.3; }

.building { animation: rise 0.9s ease-out; }
.tugging { animation: tug 0.3s ease-out; }
.ripple { stroke: #ffdf9a; stroke-width: 2; opacity: 0; animation: spread 1.4s ease-out; }

@keyframes rise { from { opacity: 0; scale: 1 0.85; } }
@keyframes tug { 30% { translate: 0 5px; } }
@keyframes spread { from { opacity: 0.5; scale: 0.03; } }

/* Whatever moves here has to be stilled on a slow device too, as style.css explains. */
:global(.still) .building,
:global(.still) .tugging,
:global(.still) .ripple { animation-duration: 0s !important; }

@media (prefers-reduced-motion: reduce) {
  .building, .tugging, .ripple { animation: none; }
}
