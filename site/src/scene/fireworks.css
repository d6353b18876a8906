.burst { stroke-width: 1.8; stroke-linecap: round; animation: burst 3.2s ease-out infinite backwards; }

@keyframes burst {
  0% { scale: 0; }
  35% { scale: 1; opacity: 1; }
  65%, 100% { scale: 1.1; translate: 0 10px; opacity: 0; }
}

/* Whatever moves here has to be stilled on a slow device too, as style.css explains. */
:global(.still) .burst { animation-duration: 0s !important; }

@media (prefers-reduced-motion: reduce) {
  .burst { animation: none; }
}
