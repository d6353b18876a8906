// Keep ringing, which has the ringer take a request each day.
import ../rules/offers { ringers_choice }
import ./saved
import ./stage

pub var is_on = false

// The day on which it switched itself off, rather than lose a pledge.
pub var declined_on: Int? = none

pub fn set(is_on: Bool) {
  @is_on = is_on
  @declined_on = none
}

task carry_on {
  run while @is_on and not stage.is_ringing_tune

  await sleep(1500ms)
  if ringers_choice(saved.game, saved.people) is some(request) {
    stage.perform(request)
  } else {
    @declined_on = saved.game.day
    @is_on = false
  }
}

// Otherwise the next request would cut the winner's peal short. The player may still turn it on.
task stop_for_peal {
  run while stage.is_pealing

  @is_on = false
}

// Like the stage, it doesn't carry over into a new town, or past a save that can't be read.
task stop_with_game {
  restart on saved.town_seed, saved.is_unreadable

  set(false)
}
