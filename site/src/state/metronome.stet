// Waits out each note of a tune by the clock, and stills the picture if that's holding notes up.
import ../rules/beat { Beat }
import ../rules/tune { Tune }

// A note that's later than this can be heard to stumble.
const audible_lateness = 20ms

var was_late = false

// Calls `strike` at the start of each note, and returns once the last has had its time.
pub fn beat_out(tune: Tune, strike: fn()) {
  var beat = Beat()
  for note in tune.notes {
    strike()
    await hold(edit beat, tune.dance.tick * note.ticks)
  }
}

// Call this as soon as a note of this length has been struck.
pub fn hold(edit beat: Beat, length: Duration) {
  struck = Clock.monotonic()
  wait = beat.wait_after(struck, length)
  await sleep(wait)

  // Any device is late now and then, and a hidden tab is late on purpose.
  is_late = Clock.monotonic() - struck - wait > audible_lateness and Window.is_visible()
  if is_late and @was_late { still_picture() }
  @was_late = is_late
}

// Nothing in the picture is animated while this runs. It ends in case the device was only busy.
pub action still_picture() {
  restart if running

  await sleep(5m)
}
