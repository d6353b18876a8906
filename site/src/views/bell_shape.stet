// A bell, to draw inside an SVG. It hangs from the origin, and is 20 units wide and high.
import ../rules/pitch { Pitch, bicycle_bell }
import ../state/ropes

pub view BellShape(bell: Pitch, is_owned: Bool = true) {
  live pull = ropes.latest_pull(bell)

  <g key={@pull else 0} class="bell" class.struck={@pull is not none} class.unowned={not is_owned}>
    if bell == bicycle_bell {
      <path class="lever" d="M0 4.5 V6 M-2 17 v3 h4 v-3 M7 16.5 l6 1.5 l1 -2"/>
      <path class="tin" d="M-10 14 a10 8.5 0 0 1 20 0z M-9.5 14.8 h19 q-1 3 -5 3 h-9 q-4 0 -5 -3z"/>
      <path class="shine" d="M-6.5 12 q1 -3 4.5 -4"/>
    } else {
      <circle class="clapper" cy="19" r="1.9"/>
      <path
        class="bronze"
        d="M-1.4 0 h2.8 v1.6 C4.6 2 5.4 4 5.6 7 C5.9 12.5 7.4 15 10 17.4 v1.3 H-10 v-1.3 C-7.4 15 -5.9 12.5 -5.6 7 C-5.4 4 -4.6 2 -1.4 1.6 z"
      />
      <path class="band" d="M-5.3 5.4 H5.3 M-8 15.3 H8"/>
      <path class="shine" d="M-3.2 7 q-0.2 4 -1.6 6.6"/>
    }
  </g>
}
