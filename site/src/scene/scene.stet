// The town at dusk, with the player's bells on the left and the streets climbing away from them.
import ../rules/streets { Street, reach }
import ../state/saved
import ./buildings { BellTower }
import ./fireworks { Fireworks }
import ./houses { StreetScene }

live description = "Your {saved.tower.building.title} has "
  + "{saved.bells.size.with_noun("bell", "bells")}, heard in "
  + "{reach(saved.bells[0])} of the town's {Street.all.size} streets"

pub view Scene() {
  <svg class="scene" viewBox="0 0 840 400" role="img" aria-label={@description}>
    <Sky/>
    if saved.game.is_won() { <Fireworks/> }

    // The land and the sky run on past the edges, for when the picture has to be another shape.
    <g class="far-ridge">
      <path
        class="mountains"
        d="M-100 290 Q-40 290 0 262 q60 -42 130 -20 t150 -12 t170 -2 t170 -14 t220 -14 l100 28 V480 H-100z"
      />
      <path
        class="far"
        d="M-100 304 L0 300 C180 292 300 264 400 259 S600 256 670 244 S780 228 840 232 l100 6 V480 H-100z"
      />
      for street in [Street.market, :silver, :castle] { <StreetScene street={street}/> }
    </g>
    <g class="middle-ridge">
      <path
        class="middle"
        d="M-100 339 L0 335 C120 330 200 316 330 315 S640 312 840 302 l100 -5 V480 H-100z"
      />
      for street in [Street.mill, :weavers, :abbey] { <StreetScene street={street}/> }
    </g>
    <path class="near" d="M-100 372 L0 370 C200 366 500 378 840 372 h100 V480 H-100z"/>
    for street in [Street.yard, :fish, :orchard] { <StreetScene street={street}/> }
    <BellTower/>
  </svg>
}

view Sky() {
  <defs>
    <linearGradient id="dusk" x1="0" y1="0" x2="0" y2="1">
      <stop offset="0" stop-color="#171a45"/>
      <stop offset="0.36" stop-color="#342e68"/>
      <stop offset="0.5" stop-color="#7d4a7c"/>
      <stop offset="0.62" stop-color="#e8906c"/>
    </linearGradient>
    <radialGradient id="lamplight">
      <stop offset="0" stop-color="#ffd479" stop-opacity="0.6"/>
      <stop offset="1" stop-color="#ffd479" stop-opacity="0"/>
    </radialGradient>
  </defs>
  <rect class="dusk" x="-100" width="1040" height="400" fill="url(#dusk)"/>

  // Squares scatter well enough for stars. They're faint, so that they aren't taken for notes.
  for i in 1..46 {
    <circle class="star" cx={i * i * 53 % 839} cy={i * i * i * 7 % 173} r={0.5 + F64(i % 3) * 0.2}/>
  }
  <path class="moon" d="M40 24 a17 17 0 1 0 13 26 a15 15 0 0 1 -13 -26z"/>
}
