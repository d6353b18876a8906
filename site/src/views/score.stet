// A tune drawn from left to right, with solid marks for notes that ring and hollow ones for gaps.
import ../rules/ringer { Ringing }

// The position and the width are percentages of the drawing.
data Mark { x: F64, y: F64, width: F64, is_silent: Bool }

// A tune of two or three notes is drawn within this many semitones, so that it doesn't look steep.
const least_range = 7

fn marks(ringing: Ringing) -> List<Mark> {
  pitches = ringing.notes.map(note => note.pitch)
  (some(lowest), some(highest)) = (pitches.min(), pitches.max()) else return []
  middle = F64(lowest + highest) / 2.0
  semitone = 100.0 / F64(max(highest - lowest, least_range))
  tick = 100.0 / F64(ringing.notes.sum(note => note.ticks))

  var placed = List<Mark>(), x = 0.0
  for i, note in ringing.notes {
    width = tick * F64(note.ticks)
    y = 50.0 - (F64(note.pitch) - middle) * semitone
    placed.push(Mark { x, y, width: width - 0.4, is_silent: ringing.strokes[i] is none })
    x += width
  }

  placed
}

// `ringing` has to be over. Of its notes, the first `played` are drawn as already heard.
pub view Score(ringing: Ringing, played: Int? = none) {
  <svg class="score" aria-hidden="true">
    for i, mark in marks(ringing) key i {
      <rect
        class={if mark.is_silent { "silent" } else { "rung" }}
        class.to-come={played is some(count) and i >= count}
        class.heard={played is some(count) and i < count}
        x="{mark.x.to_fixed(2)}%"
        y="{mark.y.to_fixed(2)}%"
        width="{mark.width.to_fixed(2)}%"
        height="1em"
        rx="0.5em"
      />
    }
  </svg>
}
