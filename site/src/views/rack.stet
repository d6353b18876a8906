// Every bell that there could be, laid out like a keyboard, with what each one would unlock.
import icons { Icon }
import ../rules/advice { gain }
import ../rules/pitch { BronzePitch, Pitch, bicycle_bell, is_natural, note_name }
import ../rules/streets { reach }
import ../state/click_guard
import ../state/saved
import ../state/shop
import ../state/wedding_advice
import ./bell_shape { BellShape }
import ./words { Coins, signed }

pub view Rack() {
  <section class="rack" aria-label="Your bells">
    <Housing/>
    <div class="octaves">
      <div class="octave low">
        for bell in 0..12 { <Key bell={bell}/> }
      </div>
      <div class="octave high">
        for bell in 12..=bicycle_bell { <Key bell={bell}/> }
      </div>
    </div>
  </section>
}

view Housing() {
  live building = saved.tower.building

  <header>
    <h2>
      "Your {@building.title} "
      <small>"{saved.tower.hung.size} of {@building.hooks} hooks used"</small>
    </h2>
    if @building.next() is some(next) {
      <p>"{next.hooks} hooks, down to {note_name(next.deepest)}"</p>
      <button
        class="small"
        class.primary={saved.game.coins >= next.price}
        class.dimmed={click_guard.is_up}
        disabled={saved.game.coins < next.price}
        on.click={await shop.build(next, event)}
      >
        "Build a {next.title} " <Coins count={next.price}/>
      </button>
    }
  </header>
}

// A key is two columns wide, and a sharp or a flat straddles the naturals on either side of it.
const columns = [1, 2, 3, 4, 5, 7, 8, 9, 10, 11, 12, 13, 15]

view Key(bell: Pitch) {
  live is_owned = saved.bells.has(bell)
  live is_marked = wedding_advice.marked_bells.any(it => it == bell)
  live column = columns[if bell < 12 { bell } else { bell - 12 }]
  live scale = 2.0 - F64(bell) * 0.042

  <button
    class="plain bell-key"
    class.natural={is_natural(bell)}
    class.owned={@is_owned}
    class.marked={@is_marked}
    class.locked={bell < saved.tower.building.deepest}
    style.grid-column-start={@column}
    aria-label="{note_name(bell)}{if @is_owned { ", yours" } else { "" }}"
    aria-describedby="hint-{bell}"
    aria-pressed={shop.selected == bell}
    on.click={shop.select(bell)}
  >
    <svg viewBox="-22 0 44 42" aria-hidden="true">
      <g transform="translate(0 {42.0 - 21.0 * @scale}) scale({@scale})">
        <BellShape bell={bell} is_owned={@is_owned}/>
      </g>
    </svg>
    <b>{note_name(bell)}</b>
    <span class="hint" id="hint-{bell}">
      if not @is_owned and BronzePitch.of(bell) is some(wanted) {
        <span class="price"><Coins count={saved.tower.quote(:cast(wanted)).price()}/></span>
        <span class="benefit"><Benefit bell={wanted}/></span>
      } else {
        "yours"
      }
      if @is_marked {
        <span class="mark">
          <Icon name={icons.heart}/><span class="sr-only">"for the grand wedding"</span>
        </span>
      }
    </span>
  </button>
}

// There's room on a key for only the best thing that its bell would do.
view Benefit(bell: BronzePitch) {
  if bell < saved.tower.building.deepest {
    <Icon name={icons.lock}/>
    <span class="sr-only">"too heavy"</span>
  } else {
    more = gain(saved.known_people, saved.bells, :cast(bell))
    if more.whole_tunes > 0 {
      <span class="unlocks">{signed(more.whole_tunes, "tune", "tunes")}</span>
    } else if reach(bell) > saved.streets_known {
      <span class="unlocks farther">"+street"</span>
    } else if more.notes > 0 {
      "+{more.notes} ♪"
    }
  }
}
