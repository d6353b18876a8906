@import "stet/look";

@palette { color: #e9b44c }

/* It's always dusk in the town, so the page is always dark. Each view's own styles are beside it. */
html, body { background: #12132a; }

.game.dark {
  --font-heading: "Iowan Old Style", "Palatino Linotype", Palatino, Georgia, "Liberation Serif", serif;
  --background: #12132a;
  --foreground: #f4efe4;
  --card: #1c1e3b;
  --popover: #232546;
  --muted: #262949;
  --accent: #2e3156;
  --secondary: #2e3156;
  --muted-foreground: #aeadcc;
  --border: #33365c;
  --primary: #f0bd5a;
  --primary-foreground: #271a05;
  --gold: #f6c865;
  --rose: #f5a9bd;
  --festive: linear-gradient(110deg, #57234c, #2f1f4a);
  --gap-color: #a9a8d8;
  --better: #8fe0b0;
  --worse: #ffa694;
  --night: #171a45;
}

h2, h3 { font-family: var(--font-heading); letter-spacing: 0; }

.game { display: grid; gap: 12px; max-width: 1400px; margin: 0 auto; padding: 12px 20px 24px; }
.game > main { display: grid; grid-template-columns: minmax(0, 1fr) clamp(330px, 30vw, 400px); gap: 12px 16px; }

.stage {
  container-type: inline-size;
  position: relative;
  display: grid;
  align-content: end;
  overflow: hidden;
  border-radius: 14px;
  background: var(--night);
}

/* On the right, a toast would cover the foundry's button. */
.toasts { --toasts-inset: auto auto 1rem 1rem; }

/* On a device that can't keep time and animate too, .game has the class .still. Each sheet that
   moves part of the picture has a rule for that beside its animations, which sends them straight to
   how they end. Those rules name their classes, which is much quicker than restyling every shape in
   the middle of a tune. */

/* For a second after a day ends, a button that spends coins takes no clicks. */
.dimmed { opacity: 0.5; }

.coins { display: inline-flex; align-items: center; gap: 3px; font-variant-numeric: tabular-nums; }

/* A wedding's card goes between the town and the rack, and the foundry stands beside both. With
   :has() in place of this class, the browser would restyle the whole page at every stroke. */
@media (width >= 960px) {
  .with-wedding .foundry { grid-area: 2 / 2 / span 2; }
}

/* In a short window, the town and the rack make room for it. */
@media (width >= 960px) and (height < 920px) {
  .game.with-wedding {
    --scene-height: max(364px, 43cqw);
    --rack-padding: 8px;
    --key-padding: 2px;
    --key-bell-height: 33px;
    padding-bottom: 4px;
  }
}

@media (width < 960px) {
  .game { padding-inline: 10px; }
  .game > main { grid-template-columns: minmax(0, 1fr); }
}
