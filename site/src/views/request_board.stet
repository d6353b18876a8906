// Today's requests, of which the player rings one.
import icons { Icon }
import ../rules/offers { Offer, offer_for, offers }
import ../rules/wedding { Wedding }
import ../state/keep_ringing
import ../state/saved
import ../state/stage
import ./score { Score }
import ./words { Coins, notes_text }

// The label has this for the pointer, and the switch has it for the keyboard's focus.
const keep_ringing_tip = "The ringer takes the best request each day"

pub view RequestBoard() {
  <section class="requests" aria-label="Today's requests">
    <header>
      <h2>"Requests, day {saved.game.day}"</h2>
      <label data-tip={keep_ringing_tip}>
        <input
          type="checkbox"
          role="switch"
          data-tip={keep_ringing_tip}
          checked={keep_ringing.is_on}
          on.change={keep_ringing.set(checked)}
        />
        "Keep ringing"
      </label>
    </header>
    <ul>
      for i, offer in offers(saved.game, saved.people) key i { <RequestCard rehearsed={offer}/> }
    </ul>
  </section>
}

view RequestCard(rehearsed: Offer) {
  // Once a request has begun, its key is settled, and so are the notes that have gone by.
  live progress = stage.progress_of(rehearsed.request)
  live offer = if @progress is some(so_far) {
    offer_for(saved.game, rehearsed.request, rehearsed.person, so_far.finished_on(saved.bells))
  } else {
    rehearsed
  }

  live occasion = @offer.request.occasion
  live title = @offer.person.tune_title()
  live is_playing = @progress is not none
  live grand = saved.game.todays_wedding()
  live is_grand = @grand?.request() == @offer.request

  <li class="request {@occasion.name}" class.grand={@is_grand} class.playing={@is_playing}>
    <div class="about">
      <h3>{@title}</h3>
      <p class="occasion">
        <Icon name={if @occasion == :wedding { icons.heart } else { icons.shopping_basket }}/>
        if @is_grand { "Grand wedding" } else { "{@occasion.title}" }
        " ×{@occasion.rate}, whole ×{@occasion.whole_rate}"
      </p>
    </div>
    <button
      class="primary"
      aria-label="Ring {@title} for {@offer.total().with_noun("coin", "coins")}"
      aria-describedby={if @grand is none { none } else { "stakes-{@offer.request.person}" }}
      aria-disabled={stage.perform.running}
      on.click={stage.perform(@offer.request)}
    >
      if @is_playing { "Ringing…" } else { "Ring " <Coins count={@offer.total()}/> }
    </button>
    <Score ringing={@offer.ringing}/>
    <p class="covered">
      {notes_text(@offer.ringing)}
      if @offer.would_delight { <strong>" Whole at last!"</strong> }
    </p>
    if @grand is some(grand) { <Stakes grand={grand} offer={@offer}/> }
  </li>
}

// What a request would do to the pledge, on a grand wedding's day.
view Stakes(grand: Wedding, offer: Offer) {
  <p
    class="stakes"
    id="stakes-{offer.request.person}"
    class.winning={offer.prize > 0}
    role="status"
  >
    <Icon name={if offer.prize > 0 { icons.party_popper } else { icons.triangle_alert }}/>
    if offer.request != grand.request() {
      "Ringing this forfeits your pledge of {grand.pledge()}."
    } else if offer.prize > 0 {
      "Fee {offer.fee.with_commas()} + purse {grand.purse().with_commas()} + pledge {grand.pledge()}"
    } else if keep_ringing.declined_on == grand.day {
      "Keep ringing stopped: gaps would lose the pledge."
    } else {
      "Its gaps would lose your pledge of {grand.pledge()}."
    }
  </p>
}
