// Waits out each note of a tune, by the clock.
import ../rules/beat { Beat }

// Call this as soon as a note of this length has been struck.
pub fn hold(edit beat: Beat, length: Duration) {
  await sleep(beat.wait_after(Clock.monotonic(), length))
}
