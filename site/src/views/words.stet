// Phrases that several views share.
import icons { Icon }
import ../rules/fees { notes_rung }
import ../rules/ringer { Ringing }

pub fn notes_text(ringing: Ringing) -> Text {
  "{notes_rung(ringing.strokes)} of {ringing.notes.size} notes"
}

pub view Coins(count: Int) {
  <span class="coins">
    <Icon name={icons.coins}/>
    "{count.with_commas()}"
    <span class="sr-only">" coins"</span>
  </span>
}
