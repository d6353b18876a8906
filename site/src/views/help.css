.help { width: min(44rem, 100vw - 20px); max-width: none; }
h2 { margin: 0; font-size: 1.4rem; }
p { color: var(--foreground); }
strong { color: var(--gold); }
