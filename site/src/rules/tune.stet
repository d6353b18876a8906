// A melody, as its owner hums it.
import ./pitch { Pitch }

// A tick is the length of the dance's shortest note.
pub table Dance | title: Str | tick: Duration {
  rhyme         | "Rhyme"    | 190ms
  polka         | "Polka"    | 180ms
  waltz         | "Waltz"    | 155ms
  march         | "March"    | 125ms
  jig           | "Jig"      | 165ms
  reel          | "Reel"     | 150ms
}

pub data Note { pitch: Pitch, ticks: Int }

pub data Tune { notes: List<Note>, keynote: Pitch, dance: Dance }
