// The notes that a bell can be tuned to, and how much bronze each one takes.

// The highest note is the one that the player starts with.
pub const bicycle_bell = 24

// A pitch counts semitones up from middle C, through two octaves.
pub type Pitch = Int where 0 <= it <= bicycle_bell

// The bicycle bell is made of tin, so it's never cast or melted. Every other bell is bronze.
pub type BronzePitch = Int where 0 <= it < bicycle_bell

pub type Bells = List<Int> where it.all(bell => 0 <= bell <= bicycle_bell)

// The pitches that pass a test, from the deepest up.
pub fn bells_where(is_wanted: fn(Pitch) -> Bool) -> Bells {
  var bells: Bells = []
  for pitch in 0..=bicycle_bell {
    if is_wanted(pitch) { bells.push(pitch) }
  }

  bells
}

pub type Pounds = Int where it >= 0

const letters: List<Text> = ["C", "C♯", "D", "E♭", "E", "F", "F♯", "G", "A♭", "A", "B♭", "B"]

// The weight doubles with every three semitones down.
const weights = [
  2048, 1600, 1280, 1024, 800, 640, 512, 400, 320, 256, 200, 160,
  128, 100, 80, 64, 50, 40, 32, 25, 20, 16, 13, 10,
]

// A shifted tune may run off either end of the bells, so this takes any number of semitones.
pub fn letter(semitones: Int) -> Text { letters[semitones.floor_mod(12)] }

pub fn note_name(pitch: Pitch) -> Text { "{letter(pitch)}{4 + pitch / 12}" }

pub fn is_natural(pitch: Pitch) -> Bool { letter(pitch).size == 1 }

pub fn weight(pitch: BronzePitch) -> Pounds { weights[pitch] }

pub proof fn deeper_bells_are_heavier(deep: BronzePitch, high: BronzePitch) {
  claim if deep < high { weight(deep) > weight(high) }
}

expect [0, 10, 13, 24].map(pitch => note_name(pitch)) == ["C4", "B♭4", "C♯5", "C6"]
expect letter(-1) == "B"
