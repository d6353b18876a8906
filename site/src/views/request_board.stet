// Today's requests, of which the player rings one.
import icons { Icon }
import ../rules/offers { Offer, offer_for, offers }
import ../state/saved
import ../state/stage
import ./score { Score }
import ./words { Coins, notes_text }

// The label has this for the pointer, and the switch has it for the keyboard's focus.
const keep_ringing_tip = "The ringer takes the best request each day"

pub view RequestBoard() {
  <section class="requests" aria-label="Today's requests">
    <header>
      <h2>"Requests, day {saved.game.day}"</h2>
      <label data-tip={keep_ringing_tip}>
        <input
          type="checkbox"
          role="switch"
          data-tip={keep_ringing_tip}
          checked={stage.is_automatic}
          on.change={stage.set_automatic(checked)}
        />
        "Keep ringing"
      </label>
    </header>
    <ul>
      for i, offer in offers(saved.game, saved.people) key i { <RequestCard rehearsed={offer}/> }
    </ul>
  </section>
}

view RequestCard(rehearsed: Offer) {
  // Once a request has begun, its key is settled, and so are the notes that have gone by.
  live progress = stage.progress_of_request(rehearsed.request)
  live offer = if @progress is some(so_far) {
    offer_for(saved.game, rehearsed.request, rehearsed.person, so_far.finished_on(saved.bells))
  } else {
    rehearsed
  }

  live occasion = @offer.request.occasion
  live title = @offer.person.tune_title()
  live is_playing = @progress is not none

  <li class="request {@occasion.name}" class.playing={@is_playing}>
    <div class="about">
      <h3>{@title}</h3>
      <p class="occasion">
        <Icon name={if @occasion == :wedding { icons.heart } else { icons.shopping_basket }}/>
        "{@occasion.title} ×{@occasion.rate}, whole ×{@occasion.whole_rate}"
      </p>
    </div>
    <button
      class="primary"
      aria-label="Ring {@title} for {@offer.fee.with_noun("coin", "coins")}"
      aria-disabled={stage.perform.running}
      on.click={stage.perform(@offer.request)}
    >
      if @is_playing { "Ringing…" } else { "Ring " <Coins count={@offer.fee}/> }
    </button>
    <Score ringing={@offer.ringing}/>
    <p class="covered">
      {notes_text(@offer.ringing)}
      if @offer.would_delight { <strong>" Whole at last!"</strong> }
    </p>
  </li>
}
