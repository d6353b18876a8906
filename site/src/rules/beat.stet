// Keeps a tune in time, on a device that may be late for any note.

// A tune that has fallen further behind than this goes on from where it is.
const long_stall = 500ms

// When the next note is due. The first is due whenever it's struck.
pub type Beat { due: MonotonicTime? }

pub fn Beat.new() -> Beat { Beat { due: none } }

// Returns how long to wait for the next note, after one of this length that has just been struck.
pub fn Beat.wait_after(edit self, struck: MonotonicTime, length: Duration) -> Duration {
  require length >= 0s

  // Lateness doesn't add up, short of a long stall. After one, the tune goes on in tempo.
  claim if old @due is some(due) and struck - due <= 500ms {
    @due == due + length and result == max(length - (struck - due), length - length / 3)
  } else {
    @due == struck + length and result == length
  }

  // Late notes never come in a burst.
  claim 3 * result.micros() >= 2 * length.micros()

  due = @due else struck
  start = if struck - due > long_stall { struck } else { due }
  @due = start + length
  length - min(struck - start, length / 3)
}
