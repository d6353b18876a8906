.wedding-card {
  --primary: var(--rose);
  --score-height: 22px;
  position: relative;
  display: grid;
  grid-template-columns: minmax(0, 1fr) minmax(0, 1fr) 9.5rem;
  align-items: center;
  gap: 10px 22px;
  padding: 17px 14px 6px;
  overflow: hidden;
  border: 1px solid #b9688a;
  border-radius: 12px;
  outline: none;
  background: var(--festive);
}

/* A string of pennants, which are stripes of color cut into points. */
.wedding-card::before {
  content: "";
  position: absolute;
  inset: 0 0 auto;
  height: 12px;
  background: repeating-linear-gradient(90deg, var(--rose) 0 16px, var(--gold) 0 32px, var(--better) 0 48px, #a9c8ff 0 64px);
  mask: conic-gradient(from -30deg at 50% 100%, #000 60deg, transparent 0) 0 0 / 16px 100%;
}

h2 { margin: 0; font-size: 1.2rem; line-height: 1.2; color: var(--gold); }
p { margin: 0; font-size: 0.8rem; line-height: 1.3; color: #e2d5ea; }
b { color: var(--foreground); white-space: nowrap; }
.when, .lacks { font-weight: 600; color: var(--rose); }
.tune { display: grid; gap: 5px; }
.readiness { display: flex; justify-content: space-between; }
.lacks { display: grid; grid-template-columns: auto 1fr; align-items: center; gap: 5px; }
.lacks :global(svg) { fill: currentColor; }
.reply { display: grid; grid-template-rows: minmax(2rem, auto) minmax(2.1rem, auto); gap: 4px; text-align: center; }
.small-print span { display: block; }
.short { color: #ffe7ae; }

.booked {
  display: flex;
  justify-content: center;
  align-items: center;
  gap: 6px;
  border: 1px dashed var(--gold);
  border-radius: 8px;
  font: 600 1.05rem var(--font-heading);
  color: var(--gold);
}

@media (width < 640px) {
  .wedding-card { --score-height: 30px; grid-template-columns: minmax(0, 1fr); padding-block: 22px 12px; }
  p { font-size: 0.9rem; }

  /* Booking leaves the height as it is, so that a double tap can't land on the rack below. */
  .reply { grid-template-rows: 2.75rem minmax(2.4rem, auto); }
}
