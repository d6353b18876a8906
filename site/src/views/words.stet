// Phrases that several views share.
import icons { Icon }
import ../rules/fees { notes_rung }
import ../rules/ringer { Ringing }

pub fn notes_text(ringing: Ringing) -> Text {
  "{notes_rung(ringing.strokes)} of {ringing.notes.size} notes"
}

pub fn pounds(count: Int) -> Text { "{count.with_commas()} lb" }

pub fn signed(count: Int, one: Str, many: Str) -> Text {
  "{if count < 0 { "−" } else { "+" }}{count.abs().with_noun(one, many)}"
}

pub fn shortfall_text(price: Int, coins: Int) -> Text? {
  if price > coins {
    "You need {(price - coins).with_noun("more coin", "more coins")}."
  } else {
    none
  }
}

pub view Coins(count: Int) {
  <span class="coins">
    <Icon name={icons.coins}/>
    "{count.with_commas()}"
    <span class="sr-only">" coins"</span>
  </span>
}
