.rack {
  container-type: inline-size;
  display: flex;
  flex-direction: column;
  gap: var(--rack-padding, 10px);
  padding-block: var(--rack-padding, 12px 14px);
  padding-inline: 14px;
  border: 1px solid var(--border);
  border-radius: 12px;
  background: var(--card);
}

header { display: flex; flex-wrap: wrap; justify-content: space-between; align-items: center; gap: 6px 12px; }
h2 { flex: 1 0 16rem; margin: 0; font-size: 1.25rem; }
h2 small, header p { margin: 0; font: 0.85rem var(--font-sans); color: var(--muted-foreground); }
h2 small { margin-left: 6px; }

.octaves { display: flex; flex: 1; gap: 8px 0; }
.octave { display: grid; grid-template-rows: 1fr 1fr; row-gap: 4px; }
.low { flex: 7; grid-template-columns: repeat(14, minmax(0, 1fr)); }
.high { flex: 8; grid-template-columns: repeat(16, minmax(0, 1fr)); }

.bell-key {
  position: relative;
  display: flex;
  flex-direction: column;
  justify-content: center;
  align-items: center;
  gap: 2px;
  grid-row: 1;
  grid-column-end: span 2;
  min-width: 0;
  height: auto;
  margin: 0 1.5px;
  padding: var(--key-padding, 6px) 0;
  border: 1px solid transparent;
  border-radius: 22px 22px 7px 7px;
  background: #111228;
  color: var(--muted-foreground);
  cursor: pointer;
}

.natural { grid-row: 2; background: #292c50; }
.locked { opacity: 0.6; }
.owned { background: linear-gradient(#54402f, #33293a); color: #ffe7ae; }
.marked { border-color: var(--rose); box-shadow: inset 0 0 12px #f5a9bd55; }
.mark { position: absolute; top: -3px; right: -1px; display: flex; font-size: 0.9rem; color: var(--rose); }
.mark :global(svg) { fill: currentColor; }
.bell-key:hover { border-color: #8384b4; }
.bell-key[aria-pressed="true"] { border-color: var(--gold); box-shadow: 0 0 0 1px var(--gold); opacity: 1; }
.bell-key > svg { width: 42px; max-width: 90%; height: var(--key-bell-height, 40px); overflow: visible; }
b { font-size: 0.85rem; line-height: 1.2; color: var(--foreground); }
.hint { display: grid; grid-template-rows: 16px 16px; place-items: center; font-size: 0.68rem; white-space: nowrap; }
.unlocks { padding: 0 3px; border-radius: 5px; background: var(--better); color: #0c2a19; font-weight: 600; line-height: 15px; letter-spacing: -0.03em; }
.farther { background: #a9c8ff; }
.price :global(svg) { width: 10px; height: 10px; }

@container (width < 760px) {
  .hint { font-size: 0.6rem; }
  .price :global(svg) { display: none; }
}

@container (width < 590px) {
  .octaves { flex-direction: column-reverse; margin-inline: -8px; }
  .octave { flex: none; }

  /* An octave that's all out of reach would only push the foundry off the screen. */
  .octave:not(:has(.bell-key:not(.locked))) { display: none; }
}
