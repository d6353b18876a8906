.sky-score {
  --score-height: 6.6cqw;
  --note-thickness: 9px;
  position: absolute;
  inset: 3.5% 3.5% auto 31%;
  pointer-events: none;
}

/* The button's room is kept for it, so that nothing moves as it comes and goes. */
header { display: grid; grid-template-columns: 1fr 8.25rem; align-items: center; min-height: 1.75rem; }
button { justify-self: end; pointer-events: auto; }

@media (pointer: coarse) {
  header { min-height: 2.25rem; }
}

h2 { margin: 0; font-size: 1.4rem; }
p { margin: 0; }
.key { margin-bottom: 10px; font-size: 0.85rem; color: #cfcbea; }
.welcome { max-width: 32rem; margin-top: 6px; color: #e2defa; }
.outcome { min-height: 1.5em; padding-top: 2px; font-size: 0.9rem; color: #ffe7ae; }
.news { font-size: 0.9rem; font-weight: 600; color: #fff; text-shadow: 0 1px 3px var(--night); }

@container (width < 630px) {
  .sky-score {
    --score-height: 48px;
    --note-thickness: 6px;
    position: static;
    min-height: 13.25rem;
    padding: 12px 14px;
  }

  header { margin-bottom: 4px; }
  h2 { font-size: 1.2rem; }
}
