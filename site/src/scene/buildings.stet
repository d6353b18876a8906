// The player's building, with its bells and its ringer. The origin is at the building's foot.
import ../rules/streets { reach }
import ../state/ropes
import ../state/saved
import ../views/bell_shape { BellShape }
import ./hanging { hangings }

pub view BellTower() {
  live building = saved.tower.building
  live hung = hangings(@building, saved.bells)

  <g transform="translate({if @building == :bicycle { 98 } else { 142 }} 374)">
    <g key={@building.name} class="building {@building.name}">
      match @building {
        :bicycle => <Bicycle/>
        :handcart => <Handcart/>
        :frame => <TimberFrame/>
        :belfry => <Belfry/>
        :tower => <GreatTower/>
      }
      for place in @hung {
        <g class="hanging" transform="translate({place.x} {place.y})">
          for pull in ropes.pulls if pull.bell == place.bell {
            <circle class="ripple" cy="10" r={150 + 58 * reach(pull.bell)}/>
          }
          <g transform="scale({place.scale})"><BellShape bell={place.bell}/></g>
        </g>
      }
    </g>
  </g>
  <Ringer/>
}

view Ringer() {
  <g transform="translate(30 378)">
    <path class="legs" d="M-4 0 l2 -20 M6 0 l-3 -20"/>
    <g key={ropes.pulls.last()?.number else 0} class.tugging={not ropes.pulls.is_empty()}>
      <path class="coat" d="M-9 -15 l3 -27 q6 -5 12 0 l3 27z"/>
      <path class="arm" d="M1 -39 l10 -2 l6 -10"/>
      <circle class="face" cy="-50" r="6"/>
      <path class="hat" d="M-10 -53 h20 v-2 h-4 l-2 -7 h-8 l-2 7 h-4z"/>
    </g>
    <path
      class="rope"
      d="M17 -28 V-70 Q17 -112 {if saved.tower.building == :bicycle { "30 -156" } else { "40 -122" }}"
    />
  </g>
}

view Wheel(x: Int, radius: Int) {
  <g transform="translate({x} {-radius})">
    for i in 0..6 {
      <path class="spoke" d="M{-radius} 0 H{radius}" transform="rotate({i * 30})"/>
    }
    <circle class="rim" r={radius}/>
  </g>
}

view Bicycle() {
  <path class="timber slim" d="M0 -30 V-166 M-38 -152 H38"/>
  <path class="flag" d="M2 -168 l26 5 l-26 6z"/>
  <Wheel x={0} radius={30}/>
  <Wheel x={100} radius={30}/>
  <path class="tubes" d="M0 -30 H42 L86 -72 H28 z M42 -30 L24 -83 M100 -30 L81 -90"/>
  <path class="handlebar" d="M68 -93 q6 3 13 3 h17"/>
  <path class="saddle" d="M13 -88 q12 0 25 3 q-10 6 -24 3z"/>
}

view Handcart() {
  <path
    class="timber slim"
    d="M-70 -44 V-126 M70 -44 V-126 M-70 -120 H70 M74 -48 l32 -12 M62 -40 V0"
  />
  <path class="boards" d="M-76 -66 H76 v28 H-76z m0 9 H76 m0 10 H-76"/>
  <Wheel x={-24} radius={29}/>
  for i in 0..8 {
    <path
      class={if i % 2 == 0 { "flag" } else { "canvas" }}
      d="M{i * 14 - 56} -160 h14 L{i * 21 - 63} -131 a10.5 7 0 0 1 -21 0z"
    />
  }
}

view TimberFrame() {
  <path class="timber slim shaded" d="M-78 -6 L74 -58 M78 -6 L-74 -58"/>
  <path
    class="timber"
    d="M-80 -2 L-70 -186 M80 -2 L70 -186 M-80 -115 H80 M-76 -175 H76 M-82 -59 H82"
  />
  <path class="masonry" d="M-92 2 v-11 h24 v11z M68 2 v-11 h24 v11z"/>
  <path class="tiles" d="M-96 -183 Q-40 -196 0 -226 Q40 -196 96 -183z"/>
}

view Belfry() {
  <path class="brick" d="M-84 2 V-236 H84 V2z"/>
  <Courses half_width={84} height={236}/>
  <Opening top={-126} height={50} half_width={71}/>
  <Opening top={-180} height={43} half_width={71}/>
  <Opening top={-224} height={34} half_width={71}/>
  <path class="masonry" d="M-88 -74 H88 v7 H-88z M-88 -240 H88 v7 H-88z"/>
  <path class="slates" d="M-96 -240 L0 -285 L96 -240z"/>
  <Door/>
}

view GreatTower() {
  <path
    class="copper"
    d="M-78 -278 Q-24 -286 -20 -316 Q-4 -326 0 -354 Q4 -326 20 -316 Q24 -286 78 -278z"
  />
  <path class="opening" d="M-13 -286 v-17 a13 12 0 0 1 26 0 v17z"/>
  <path class="flag" d="M-0.7 -350 v-19 l28 6 l-26.6 5 v8z"/>
  <path
    class="masonry"
    d="M-98 2 v-48 l10 -14 V-276 l7 -28 l7 28 H74 l7 -28 l7 28 V-60 l10 14 V2z"
  />
  <Courses half_width={88} height={276}/>
  <Opening top={-114} height={53} half_width={78}/>
  <Opening top={-164} height={44} half_width={78}/>
  <Opening top={-206} height={36} half_width={78}/>
  <Opening top={-240} height={28} half_width={78}/>
  <Opening top={-266} height={21} half_width={78}/>
  <Door/>
}

view Courses(half_width: Int, height: Int) {
  <pattern id="courses" width="20" height="16" patternUnits="userSpaceOnUse">
    <path class="mortar" d="M0 0.5 H20 M0 8.5 H20 M5 0 v8 M15 8 v8"/>
  </pattern>
  <rect x={-half_width} y={-height} width={2 * half_width} height={height} fill="url(#courses)"/>
}

view Opening(top: Int, height: Int, half_width: Int) {
  <rect class="opening" x={-half_width} y={top} width={2 * half_width} height={height} rx="7"/>
  <path class="beam" d="M{3 - half_width} {top + 1} H{half_width - 3}"/>
}

view Door() {
  <circle cy="-20" r="52" fill="url(#lamplight)"/>
  <path class="door" d="M-15 2 v-28 a15 16 0 0 1 30 0 v28z M0 2 v-44"/>
}
