header { display: flex; flex-wrap: wrap; align-items: center; gap: 6px 28px; }
h1 { display: flex; flex: 1; align-items: center; gap: 10px; margin: 0; font-size: 1.6rem; color: var(--gold); white-space: nowrap; }
dl { display: flex; gap: 28px; margin: 0; }
dl div { display: flex; align-items: baseline; gap: 0 8px; }
dt { font-size: 0.8rem; font-weight: 400; color: var(--muted-foreground); }
dd { margin: 0; font-size: 1.2rem; font-weight: 600; font-variant-numeric: tabular-nums; color: var(--foreground); }
.tools { display: flex; gap: 2px; }

@media (width < 960px) {
  header { column-gap: 8px; }
  h1 { font-size: 1.3rem; }
  dl { order: 1; width: 100%; justify-content: space-between; }
  dl div { flex-direction: column; }
}

@media (width < 480px) {
  h1 { gap: 6px; font-size: 1.1rem; }
  .tools { gap: 0; }
  .tools button { width: 38px; min-width: 0; padding-inline: 0; }
}
