// The selected bell, and a quote for casting, recasting or melting it.
import icons { Icon }
import ../rules/advice { gain, jobs_for }
import ../rules/building { needed_for }
import ../rules/fees { notes_rung }
import ../rules/forecast { Forecast, fee_changes, forecast }
import ../rules/pitch { BronzePitch, Pitch, note_name, weight }
import ../rules/streets { Street, reach, takings }
import ../rules/tower { Job, Quote, coins_per_pound }
import ../rules/wedding { Wedding }
import ../state/click_guard
import ../state/saved
import ../state/shop
import ../state/wedding_advice
import ./words { Coins, notes_text, pounds, shortfall_text, signed }

fn job_title(job: Job) -> Text {
  match job {
    :cast(bell) => "Cast {note_name(bell)}"
    :melt(bell) => "Melt down {note_name(bell)}"
    :recast(from, to) => "Recast {note_name(from)} as {note_name(to)}"
  }
}

fn effect_text(job: Job) -> Text {
  change = gain(saved.known_people, saved.bells, job)
  "{signed(change.whole_tunes, "tune", "tunes")}, {signed(change.notes, "note", "notes")}"
}

fn reach_text(bell: Pitch) -> Text {
  farthest = Street.all[reach(bell) - 1]
  "Carries to {farthest.title}, and earns {takings(bell).with_noun("coin", "coins")} a note."
}

// Why the job can't be ordered now, if it can't.
fn hindrance(quote: Quote) -> Text? {
  obstacle = saved.tower.obstacle(quote.job)
  if obstacle == :too_heavy and quote.job.new_bell() is some(bell) {
    return "It takes a {needed_for(bell).title} to bear this bell."
  }

  if obstacle == :no_hook { return "Every hook is taken. Recast a bell, or build." }
  shortfall_text(quote.price(), saved.game.coins)
}

fn warning_text(fees: Forecast) -> Text? {
  worst = try fees.worst
  fall = "from {worst.before.with_commas()} to {worst.after.with_commas()} coins"
  if fees.paying_less == 1 { return "1 tune would pay less: {worst.title}, {fall}." }
  "{fees.paying_less} tunes would pay less. {worst.title} loses most, {fall}."
}

pub view Foundry() {
  <section class="foundry" aria-label="Foundry" tabindex="-1">
    if BronzePitch.of(shop.selected) is some(bell) {
      is_owned = saved.bells.has(bell)
      <h2>"The {note_name(bell)} bell " <small>"{pounds(weight(bell))} of bronze"</small></h2>
      <p class="reach">{reach_text(bell)}</p>
      <JobChoice key="{bell} {is_owned}" bell={bell} is_owned={is_owned}/>
    } else {
      <h2>"The bicycle bell " <small>{note_name(shop.selected)}</small></h2>
      <p class="reach">{reach_text(shop.selected)}</p>
      <p class="idle">
        "It's only tin, so the foundry won't take it. It goes wherever you go, and needs no hook."
      </p>
    }
  </section>
}

view JobChoice(bell: BronzePitch, is_owned: Bool) {
  // A bell that's owned starts with no job chosen, so that a stray click can't melt it.
  live first_title = if is_owned { "" } else { job_title(:cast(bell)) }
  var chosen_title = @first_title
  live jobs = jobs_for(saved.tower, bell)
  live chosen = @jobs.first_where(job => job_title(job) == @chosen_title)

  // A new town, or a move in another tab, can take the chosen job off the list.
  task forget_lost_job {
    run while @chosen is none

    @chosen_title = @first_title
  }

  <select aria-label="Job" value={edit @chosen_title}>
    if is_owned { <option value="">"Keep it"</option> }
    for job in @jobs key job_title(job) {
      <option value={job_title(job)}>"{job_title(job)}: {effect_text(job)}"</option>
    }
  </select>
  if @chosen is some(job) {
    <Bill quote={saved.tower.quote(job)}/>
  } else {
    <p class="idle">
      "This one is yours. Press it in the rack to hear it, or choose above to melt it down or recast it."
    </p>
  }
}

// The button orders the very quote that's drawn, and the rules refuse one that's out of date.
view Bill(quote: Quote) {
  live problem = hindrance(quote)
  live fees = forecast(fee_changes(saved.known_people, saved.bells, quote.job))

  <dl>
    if quote.job.old_bell() is some(bell) {
      <div><dt>"Melted from {note_name(bell)}"</dt><dd>{pounds(weight(bell))}</dd></div>
      <div class="loss"><dt>"Lost in the furnace"</dt><dd>{pounds(quote.lost)}</dd></div>
    }
    <div><dt>"Bought at {coins_per_pound} coins a pound"</dt><dd>{pounds(quote.bought)}</dd></div>
    <div>
      <dt>"Spare bronze"</dt><dd>"{pounds(saved.tower.yard)} → {pounds(quote.yard_after)}"</dd>
    </div>
  </dl>
  <p class="fees">
    "Tune book's market day fees "
    <span>"{@fees.before.with_commas()} → {@fees.after.with_commas()} coins"</span>
  </p>
  if saved.wedding is some(wedding) { <WeddingNotes wedding={wedding} job={quote.job}/> }
  <div role="status">
    if warning_text(@fees) is some(warning) {
      <p class="fee-warning"><Icon name={icons.triangle_alert}/>{warning}</p>
    }
  </div>
  <p class="problem">{@problem else ""}</p>
  <button
    id="order"
    class="primary"
    class.dimmed={click_guard.is_up}
    disabled={@problem is not none}
    on.click={shop.order(quote, event)}
  >
    "{job_title(quote.job)} "
    if quote.price() > 0 { <Coins count={quote.price()}/> }
  </button>
}

view WeddingNotes(wedding: Wedding, job: Job) {
  live before = wedding_advice.tune_on(wedding, saved.bells)
  live after = wedding_advice.tune_on(wedding, job.applied_to(saved.bells))

  <p class="wedding-notes">
    "{saved.people[wedding.person].name}'s grand wedding "
    <span>"{notes_rung(@before.strokes)} → {notes_text(@after)}"</span>
  </p>
}
