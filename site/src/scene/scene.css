.scene { display: block; width: 100%; max-height: var(--scene-height, none); }
.star { fill: #fff; opacity: 0.35; }
.moon { fill: #fdf0cd; }
.mountains { fill: #65467a; }
.far { fill: #3b376b; }
.middle { fill: #292f59; }
.near { fill: #1b2543; }
