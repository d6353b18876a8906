.scene { display: block; width: 100%; max-height: var(--scene-height, none); }
.star { fill: #fff; opacity: 0.35; }
.moon { fill: #fdf0cd; }
.mountains { fill: #65467a; }
.far { fill: #3b376b; }
.middle { fill: #292f59; }
.near { fill: #1b2543; }

/* On a phone the hills are steeper, which leaves room between the streets for larger names. */
@media (width < 640px) {
  .scene { aspect-ratio: 840 / 450; }
  .middle-ridge { translate: 0 -24px; }
  .far-ridge, .dusk { translate: 0 -46px; }
}
