.burst { stroke-width: 1.8; stroke-linecap: round; animation: burst 3.2s ease-out infinite backwards; }

@keyframes burst {
  0% { scale: 0; }
  35% { scale: 1; opacity: 1; }
  65%, 100% { scale: 1.1; translate: 0 10px; opacity: 0; }
}

@media (prefers-reduced-motion: reduce) {
  .burst { animation: none; }
}
