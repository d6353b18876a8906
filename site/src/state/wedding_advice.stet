// What the standing wedding still needs, for its card, the rack and every bill. Once it has begun,
// its key and its past notes stay, so the advice goes by that performance.
import ../rules/pitch { Bells, BronzePitch }
import ../rules/retuning { Needs, lightest_retuning, needs_of }
import ../rules/ringer { Ringing, rehearse }
import ../rules/wedding { Wedding }
import ./saved
import ./stage

// Only a save that was edited by hand can have a wedding that needs a larger building.
pub type Advice = hang(Needs) | too_late | needs_larger_building

// How the wedding has gone so far, if this tab is ringing it.
live progress: Ringing? = if saved.game.todays_wedding() is some(grand) {
  stage.progress_of(grand.request())
} else {
  none
}

fn plan_for(grand: Wedding) -> Advice {
  best = lightest_retuning(saved.people[grand.person].tune.notes, saved.tower)
  :hang(best?.needs(saved.tower) else return :needs_larger_building)
}

// This tries every key, so it has a value of its own, which isn't worked out again at each note.
live plan: Advice? = saved.wedding.map(grand => plan_for(grand))

pub live advice: Advice? = if @progress is some(so_far) {
  if needs_of(so_far, saved.tower) is some(needs) { :hang(needs) } else { :too_late }
} else {
  @plan
}

pub live marked_bells: List<BronzePitch> = if @advice is some(:hang(needs)) {
  needs.bells
} else {
  []
}

// How the wedding would go on these bells.
pub fn tune_on(grand: Wedding, bells: Bells) -> Ringing {
  @progress?.finished_on(bells) else rehearse(saved.people[grand.person].tune.notes, bells)
}
