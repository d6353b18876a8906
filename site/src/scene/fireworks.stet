// Fireworks over a town in which everyone has heard their tune whole.

const bursts = [(300, 175), (520, 160), (700, 150), (405, 190), (790, 120), (615, 185)]

pub view Fireworks() {
  for i, burst in bursts key i {
    <g transform="translate({burst.0} {burst.1})">
      <g class="burst" stroke="hsl({i * 65 + 30} 95% 78%)" style.animation-delay="{i * 530}ms">
        for spark in 0..14 {
          <path d="M0 -14 v-8 m0 -7 v-9 m0 -6 v-1" transform="rotate({spark * 360 / 14})"/>
        }
      </g>
    </g>
  }
}
