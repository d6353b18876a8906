.requests { display: flex; flex-direction: column; gap: 8px; min-width: 0; }
header { display: flex; justify-content: space-between; align-items: center; margin: 0 2px; }
h2 { margin: 0; font-size: 1.25rem; }
label { margin: 0; font-size: 0.85rem; }
ul { display: grid; flex: 1; gap: 8px; margin: 0; padding: 0; list-style: none; }

.request {
  display: grid;
  grid-template-columns: minmax(0, 1fr) 6.6rem;
  align-content: center;
  align-items: center;
  gap: 10px 8px;
  margin: 0;
  padding: 10px 14px;
  border: 1px solid var(--border);
  border-radius: 12px;
  background: var(--card);
  transition: border-color 0.3s, opacity 0.3s;
}

.grand { border-color: #b9688a; background: var(--festive); }
.request.playing { border-color: var(--gold); }
ul:has(.playing) .request:not(.playing) { opacity: 0.55; }
h3 { margin: 0; font-size: 1.1rem; }
p { margin: 0; font-size: 0.8rem; color: var(--muted-foreground); }
.occasion { display: flex; align-items: center; gap: 5px; color: #9fd4c0; }
.wedding .occasion { color: var(--rose); }
.covered { align-content: center; min-height: 2.5em; text-align: center; line-height: 1.25; }
.covered strong { display: block; color: var(--gold); }
.stakes { display: grid; grid-column: span 2; grid-template-columns: auto 1fr; align-items: center; gap: 5px; line-height: 1.25; color: var(--worse); }
.winning { color: var(--gold); }
button { padding-inline: 0; }

/* Beside the town, a wedding day's extra line mustn't push the foundry down. */
@media (width >= 960px) {
  .request:has(.stakes) { row-gap: 2px; padding-block: 5px; }
}
