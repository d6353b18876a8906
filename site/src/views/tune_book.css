.tune-book { width: min(62rem, 100vw - 20px); max-width: none; }
h2 { margin: 0; font-size: 1.4rem; }
.tune-title { font-weight: 600; }
.drawing { --score-height: 22px; width: min(186px, 48vw); padding-top: 3px; }
.lamp { color: var(--gold); }
.lacking:empty::before { content: "–"; color: var(--muted-foreground); }
.fix small { display: flex; flex-wrap: wrap; gap: 0 0.3em; color: var(--muted-foreground); }

/* The table numbers the columns that it's sorted by, which only puzzles a player. */
.tune-book :global(th small) { display: none; }
