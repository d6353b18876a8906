// The invitation or the booking that stands, with its terms and how its tune would go.
import icons { Icon }
import ../rules/pitch { note_name }
import ../rules/wedding { Wedding }
import ../state/click_guard
import ../state/saved
import ../state/shop
import ../state/wedding_advice { Advice }
import ./score { Score }
import ./words { Coins, notes_text, shortfall_text }

fn days_left_text(days: Int) -> Text {
  if days == 0 { "today!" } else { "in {days.with_noun("day", "days")}" }
}

fn advice_text(advice: Advice) -> Text {
  match advice {
    :hang(needs) if needs.lacking.is_empty() => "You have every bell for it"
    :hang(needs) => "Lacks {needs.lacking.map(bell => note_name(bell)).join(" ")}"
    :too_late => "It can't be whole now"
    :needs_larger_building => "It needs a larger building"
  }
}

pub view WeddingCard(wedding: Wedding) {
  live person = saved.people[wedding.person]
  live ringing = wedding_advice.tune_on(wedding, saved.bells)

  <section class="wedding-card" aria-label="Grand wedding" tabindex="-1">
    <div class="terms">
      <h2>"{@person.name}'s grand wedding"</h2>
      <p class="when">
        "{@person.street.title}, day {wedding.day}, {days_left_text(wedding.day - saved.game.day)}"
      </p>
      <p class="purse">
        "Ring it whole for a " <b>"purse of {wedding.purse().with_commas()}"</b>
        " and your " <b>"pledge of {wedding.pledge()}"</b>
        " back. If not, the pledge is lost."
      </p>
    </div>
    <div class="tune">
      <p class="readiness">"{@person.tune_title()} " <span>{notes_text(@ringing)}</span></p>
      <Score ringing={@ringing}/>
      <p class="lacks">
        <Icon name={icons.heart}/>{wedding_advice.advice.map(advice_text) else ""}
      </p>
    </div>
    <Reply town_seed={saved.town_seed} wedding={wedding}/>
  </section>
}

// The button books the very invitation that's drawn, and the rules refuse one that's out of date.
view Reply(town_seed: Int, wedding: Wedding) {
  live shortfall = shortfall_text(wedding.pledge(), saved.game.coins)
  live is_last_day = saved.game.day == wedding.last_day_to_book()

  <div class="reply">
    if wedding.is_booked {
      <p class="booked"><Icon name={icons.party_popper}/>"Booked"</p>
      <p class="small-print">"Your pledge is paid."</p>
    } else {
      <button
        id="book"
        class="primary"
        class.dimmed={click_guard.is_up}
        disabled={@shortfall is not none}
        on.click={shop.book(town_seed, wedding, event)}
      >
        "Book for " <Coins count={wedding.pledge()}/>
      </button>
      <p class="small-print">
        if @is_last_day { "Last day to book. " } else { "Book today or tomorrow. " }
        <span class.short={@shortfall is not none}>
          {@shortfall else "It can't be taken back."}
        </span>
      </p>
    }
  </div>
}
