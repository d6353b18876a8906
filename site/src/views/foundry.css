.foundry {
  display: flex;
  flex-direction: column;
  min-height: 290px;
  padding: 12px 14px 14px;
  border: 1px solid var(--border);
  border-radius: 12px;
  outline: none;
  background: radial-gradient(120% 60% at 50% 115%, #c2531f55, transparent), var(--card);
}

h2 { display: flex; justify-content: space-between; align-items: baseline; margin: 0; font-size: 1.25rem; }
h2 small { font: 0.85rem var(--font-sans); color: var(--gold); }
p { margin: 0; font-size: 0.85rem; color: var(--muted-foreground); }
select { width: 100%; margin: 8px 0; }
dl { display: block; margin: 0 0 auto; font-size: 0.85rem; }
dl div { display: flex; justify-content: space-between; }
dt { margin: 0; font-weight: 400; color: var(--muted-foreground); }
dd { margin: 0; font-variant-numeric: tabular-nums; color: var(--foreground); }
.loss > * { color: var(--worse); }
.fees { display: flex; justify-content: space-between; gap: 8px; margin-top: 4px; padding-top: 4px; border-top: 1px solid var(--border); }
.fees span { font-variant-numeric: tabular-nums; white-space: nowrap; color: var(--foreground); }
.wedding-notes { display: flex; justify-content: space-between; gap: 8px; font-variant-numeric: tabular-nums; color: var(--rose); }
.fee-warning { display: grid; grid-template-columns: auto 1fr; align-items: center; gap: 8px; margin-top: 4px; color: var(--worse); }
.problem { min-height: 1.5em; margin: 2px 0 4px; text-align: center; color: #ffe7ae; }
.idle { margin: auto 2rem; text-align: center; }
