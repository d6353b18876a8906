// The tune that's being rung, written across the sky, with the ringer's key and what it earned.
import icons { Icon }
import ../rules/pitch { letter }
import ../rules/town { population }
import ../state/earnings { Payment }
import ../state/recital { Recital }
import ../state/saved
import ../state/stage
import ./score { Score }
import ./words { notes_text, pounds }

fn key_text(keynote: Int, shift: Int) -> Text {
  if shift == 0 { return "in its own key of {letter(keynote)}" }
  direction = if shift > 0 { "up" } else { "down" }
  distance = shift.abs().with_noun("semitone", "semitones")
  "{direction} {distance}, from {letter(keynote)} to {letter(keynote + shift)}"
}

expect key_text(7, 0) == "in its own key of G"
expect key_text(7, 15) == "up 15 semitones, from G to B♭"
expect key_text(0, -1) == "down 1 semitone, from C to B"

fn outcome_text(recital: Recital) -> Text {
  match recital.status {
    :performing(_) | :practicing | :replaying(_) => ""
    :paid(Payment { coins, is_first_whole, .. }) => {
      earned = "{notes_text(recital.ringing)} rang, for {coins.with_noun("coin", "coins")}."
      if is_first_whole { "{earned} {recital.person.name} lights a lamp for you!" } else { earned }
    }
    :practiced => "{notes_text(recital.ringing)} rang. It was only practice."
    :replayed(_) => "{notes_text(recital.ringing)} rang. It was only a replay."
    :overtaken => "The game moved on in another tab, so there's no fee for this one."
  }
}

pub view SkyScore() {
  <div class="sky-score">
    if stage.recital is some(recital) { <NowRinging recital={recital}/> } else { <Welcome/> }
    <p class="outcome" role="status">{stage.recital.map(outcome_text) else ""}</p>
    if stage.recital?.status is some(:paid(payment)) and payment.wedding_news is some(news) {
      <p class="news">{news}</p>
    }
  </div>
}

view NowRinging(recital: Recital) {
  live person = recital.person

  <header>
    <h2>{@person.tune_title()}</h2>
    if recital.replayable() is not none {
      <button class="small" on.click={stage.replay()}>
        <Icon name={icons.repeat}/>"Hear it again"
      </button>
    }
  </header>
  <p class="key">
    "For the {@person.trade} of {@person.street.title}, "
    "rung {key_text(@person.tune.keynote, recital.ringing.shift)}"
  </p>
  <Score ringing={recital.finished_on(saved.bells)} played={recital.ringing.strokes.size}/>
}

view Welcome() {
  if saved.game.won_on is some(day) {
    <h2>"Every lamp in town is lit"</h2>
    <p class="welcome">
      "By day {day}, all {population} townspeople had heard their tunes whole. "
      "You've bought {pounds(saved.tower.bought)} of bronze, and lost {pounds(saved.tower.lost)} in the furnace. "
      "You've rung {saved.game.bunting.size.with_noun("grand wedding", "grand weddings")} whole. "
      "Ring on for as long as you like, or try to be quicker in a new town."
    </p>
  } else if saved.game.day == 1 {
    <h2>"One bicycle bell, and a town full of tunes"</h2>
    <p class="welcome">
      "Turn your sound on, and ring a request. The notes that you don't own will be silent. "
      "Spend the fee on bells, until all {population} townspeople have heard their tunes whole."
    </p>
  } else {
    <h2>"Welcome back"</h2>
    <p class="welcome">"The ropes are where you left them, and the town is listening."</p>
  }
}
