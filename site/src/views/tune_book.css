.tune-book { width: min(62rem, 100vw - 20px); max-width: none; }
h2 { margin: 0; font-size: 1.4rem; }
.tune-title { font-weight: 600; }
.drawing { --score-height: 22px; width: min(15rem, 50vw); padding-top: 3px; }
.lamp { color: var(--gold); }
.tune-book :global(.street-name) { text-align: start; }
