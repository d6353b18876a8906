/* A note is 1em thick. */
.score {
  display: block;
  width: 100%;
  height: var(--score-height, 26px);
  margin-bottom: 1em;
  font-size: var(--note-thickness, 5px);
  overflow: visible;
}

.rung { fill: var(--gold); }
.silent { fill: none; stroke: var(--gap-color); stroke-width: 1.1; }
.to-come { opacity: 0.42; }
.rung.heard { animation: flare 0.9s ease-out; }
.silent.heard { animation: miss 0.6s ease-out; }

@keyframes flare {
  from { fill: #fff; stroke: #ffe9b088; stroke-width: 9; }
  to { stroke: #ffe9b000; stroke-width: 0; }
}

@keyframes miss {
  from { stroke: #fff; stroke-width: 2.5; }
}

/* Whatever moves here has to be stilled on a slow device too, as style.css explains. */
:global(.still) .heard { animation-duration: 0s !important; }
