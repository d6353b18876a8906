// A melody, as its owner hums it.
import ./pitch { Pitch }

// A tick is the length of the shortest note.
pub data Note { pitch: Pitch, ticks: Int }

pub data Tune { notes: List<Note>, keynote: Int, tick: Duration }
