// The title, and the figures that the player keeps an eye on.
import icons { Icon }
import widgets/dialog
import ../rules/town { population }
import ../state/ropes
import ../state/saved
import ../state/shop
import ./words { pounds }

pub type Overlay = tune_book | help

action start_over() {
  skip if running

  detail = "You'll leave your bells and coins behind, and meet new people with new tunes."
  if await dialog.confirm(
    "Start over in a new town?",
    detail: detail,
    accept: "Start over",
    is_destructive: true,
  ) {
    saved.move_to_new_town()
    shop.select(shop.first_purchase)
  }
}

// That question was about a game that the player could see.
task withdraw_question {
  run while saved.is_unreadable

  start_over.stop()
}

pub view TopBar(on.open: Overlay) {
  <header>
    <h1><Icon name={icons.bell_ring}/>"A Tower of Bells"</h1>
    <dl>
      <div><dt>"Coins"</dt><dd id="coins">{saved.game.coins.with_commas()}</dd></div>
      <div>
        <dt>"Spare bronze"</dt><dd id="yard">{pounds(saved.tower.yard)}</dd>
      </div>
      <div>
        <dt>"Heard whole"</dt><dd id="delighted">"{saved.game.delighted.size} of {population}"</dd>
      </div>
    </dl>
    <div class="tools">
      <button class="ghost book" aria-label="Tune book" on.click={on.open(:tune_book)}>
        <Icon name={icons.book_open}/><span class="wide-only">"Tune book"</span>
      </button>
      <Tool label={if ropes.is_muted { "Unmute" } else { "Mute" }} on.press={ropes.toggle_sound()}>
        <Icon name={if ropes.is_muted { icons.volume_x } else { icons.volume_2 }}/>
      </Tool>
      <Tool label="Help" on.press={on.open(:help)}><Icon name={icons.circle_question_mark}/></Tool>
      <Tool label="New town" on.press={start_over()}><Icon name={icons.rotate_ccw}/></Tool>
    </div>
  </header>
}

view Tool(label: Str, on.press, children: view()) {
  <button class="ghost icon" aria-label={label} data-tip={label} on.click={on.press()}>
    children()
  </button>
}
