// A street's four houses. Each lights up once its owner has heard their tune whole, and wears
// bunting once their grand wedding has been rung whole.
import ../rules/pitch { note_name }
import ../rules/streets { Street, reach }
import ../rules/town { PersonId, people_per_street }
import ../state/ropes
import ../state/saved
import ../state/stage

// The middle of each street's ground, and how large it's drawn.
table place(street: Street) -> (Int, Int, F64) {
  :yard    => (325, 376, 1.0)
  :mill    => (360, 317, 0.85)
  :fish    => (510, 378, 1.0)
  :market  => (455, 260, 0.72)
  :weavers => (545, 314, 0.85)
  :orchard => (725, 377, 1.0)
  :silver  => (600, 257, 0.7)
  :abbey   => (735, 309, 0.85)
  :castle  => (765, 239, 0.66)
}

fn house_x(position: Int) -> Int { position * 32 - 48 }

pub view StreetScene(street: Street) {
  live spot = place(street)
  live is_known = Int(street) < saved.game.streets_known
  live first_person = Int(street) * people_per_street

  <g
    class="street {street.name}"
    class.unknown={not @is_known}
    transform="translate({@spot.0} {@spot.1})"
  >
    <g class="buildings" transform="scale({@spot.2})">
      <Landmark street={street}/>
      for position in 0..people_per_street { <House owner={@first_person + position}/> }
      // A street throws a coin for each stroke of a request that carries to it.
      for pull in ropes.pulls if pull.is_paid and Int(street) < reach(pull.bell) {
        <circle
          class="coin"
          cx={house_x((pull.number + Int(street)) % people_per_street)}
          cy="-36"
          r="3"
        />
      }
    </g>
    <text class="name" y="14">
      {street.title}
      if not @is_known { <tspan>" · {note_name(street.first_bell())}"</tspan> }
    </text>
    if not @is_known {
      <text class="first-bell" y="-4">{note_name(street.first_bell())}</text>
    }
  </g>
}

view House(owner: PersonId) {
  live height = 19 + owner * 7 % 11
  live is_lit = saved.game.delighted.has(owner)
  live is_listening = stage.perform.running and stage.recital?.person.id == owner

  <g
    class="house paint-{owner * 3 % 5}"
    class.lit={@is_lit}
    transform="translate({house_x(owner % people_per_street)} 0)"
  >
    <rect class="roof" x="5" y={-@height - 15} width="4" height="12"/>
    <rect class="wall" x="-14" y={-@height} width="28" height={@height}/>
    if owner % 3 == 1 {
      <path class="roof" d="M-16.5 {-@height} l6 -11 h21 l6 11z"/>
    } else {
      <path class="roof" d="M-16.5 {-@height} l16.5 -15 l16.5 15z"/>
    }
    <path class="door" d="M3 0 v-9 a3.5 3.5 0 0 1 7 0 v9z"/>
    if @is_lit {
      <circle class="glow" cx="-5" cy="-13" r="24" fill="url(#lamplight)"/>
    }
    <path class="window" d="M-10 -16 h4 v4 h-4z m5 0 h4 v4 h-4z m0 5 h4 v4 h-4z m-5 0 h4 v4 h-4z"/>
    if saved.game.bunting.has(owner) { <Bunting eaves={-@height}/> }
    if @is_listening {
      <g class="dancer">
        <path d="M2 2 l4.5 -12 l4.5 12z"/>
        <circle cx="6.5" cy="-11" r="2.8"/>
      </g>
    }
  </g>
}

// The left corner of each pennant, on a string that sags from the eaves.
const pennants = [(-16, -3), (-8, -1), (0, -1), (8, -3)]

view Bunting(eaves: Int) {
  <g class="bunting" transform="translate(0 {eaves})">
    for i, corner in pennants key i {
      <path class="pennant-{i}" d="M{corner.0} {corner.1} h8 l-4 9z"/>
    }
    <path class="string" d="M-17 -5 q17 9 34 0"/>
  </g>
}

view Landmark(street: Street) {
  match street {
    :mill => {
      <path class="stone" d="M-92 0 l5 -44 l6 -7 l6 7 l5 44z"/>
      <g transform="translate(-81 -42)">
        <path
          class="sails"
          d="M0 0 v-27 h6 v20z M0 0 h27 v6 h-20z M0 0 v27 h-6 v-20z M0 0 h-27 v-6 h20z"
        />
      </g>
    }
    :fish => {
      <ellipse class="pond" cx="96" cy="6" rx="30" ry="6"/>
      <path class="stone" d="M82 0 h28 l-5 6 h-18z M96 -2 v-26 l13 26z M94 -2 v-19 l-9 19z"/>
    }
    :abbey => <path class="stone" d="M66 0 v-38 l9 -24 l9 24 v16 h14 l7 9 v13z"/>
    :castle => <path
      class="stone"
      d="M-46 0 v-62 h5 v5 h5 v-5 h5 v5 h5 v-5 h5 v14 h10 v-22 l11 -18 l11 18 v22 h10 v-14 h5 v5 h5 v-5 h5 v5 h5 v-5 h5 v62z"
    />
    :orchard => for x in [-76, 76, 98] { <Tree x={x}/> }
    :yard | :market | :weavers | :silver => <Tree x={78}/>
  }
}

view Tree(x: Int) {
  <path class="tree" d="M{x - 2} 1 v-10 a8 8 0 0 1 -6 -13 a8 9 0 1 1 16 0 a8 8 0 0 1 -6 13 v10z"/>
}
