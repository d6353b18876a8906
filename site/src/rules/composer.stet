// Makes up eight-bar tunes in the shape of a folk song. The first four bars ask a question and stop
// away from home. The last four begin the same way, and answer it by ending on the keynote.
//
// Saved games compose their tunes again at each visit, so read town.tests before changing this.
import random { Rng }
import ./pitch { bicycle_bell }
import ./tune { Dance, Note, Tune }

// The notes that a tune may use, in semitones from its keynote, from the lowest up.
pub type Scale = List<Int>

// A chord is known by the degree of the scale that it's built on.
table Chord   | root: Int {
  tonic       | 0
  subdominant | 3
  dominant    | 4
  submediant  | 5
}

// The degree of each semitone in an octave. Major and minor steps share one, so that the same
// chords serve for every scale.
const degrees = [0, 1, 1, 2, 2, 3, 3, 4, 5, 5, 6, 6]

fn Chord.has(self, tone: Int) -> Bool {
  (degrees[tone.floor_mod(12)] - @root).floor_mod(7) is 0 | 2 | 4
}

// The ways to fill one bar, as each note's ticks.
table rhythms(dance: Dance) -> List<List<Int>> {
  :rhyme => [[2, 2], [1, 1, 2], [2, 1, 1]]
  :polka => [[1, 1, 1, 1], [1, 1, 2], [2, 1, 1]]
  :waltz => [[2, 2, 2], [4, 2], [3, 1, 2], [2, 1, 1, 2]]
  :march => [[4, 3, 1], [2, 2, 4], [3, 1, 2, 2], [2, 2, 2, 2]]
  :jig   => [[2, 1, 2, 1], [1, 1, 1, 2, 1], [2, 1, 1, 1, 1], [1, 1, 1, 1, 1, 1]]
  :reel  => [[2, 1, 1, 2, 1, 1], [1, 1, 1, 1, 2, 2], [2, 1, 1, 1, 1, 1, 1]]
}

// A wide scale needs a busy dance, or there wouldn't be time to visit all its notes.
table dances_for(scale_size: Int) -> List<Dance> {
  0..=3 => [:rhyme, :polka, :waltz]
  4..=7 => [:polka, :waltz, :march, :jig]
  else  => [:jig, :reel]
}

// A place for a note. One that falls on a strong beat has a chord that it should belong to.
data Place { ticks: Int, chord: Chord? }

fn bar(rhythm: [Int], chord: Chord) -> List<Place> {
  List.filled_by(rhythm.size, i => Place {
    ticks: rhythm[i],
    chord: if i == 0 { chord } else { none },
  })
}

// Singable tunes move mostly by step.
table leap_appeal(semitones: Int) -> F64 {
  0      => 2.0
  1..=2  => 8.0
  3..=4  => 4.0
  5 or 7 => 1.0
  else   => 0.02
}

fn next_tone(edit rng: Rng, scale: Scale, from: Int, place: Place, used: [Int]) -> Int {
  appeals = scale.map(tone => {
    harmony = if place.chord is some(chord) and not chord.has(tone) { 0.02 } else { 1.0 }
    novelty = if used.has(tone) { 1.0 } else { 3.0 }
    leap_appeal((tone - from).abs()) * harmony * novelty
  })

  scale[rng.weighted(appeals) else panic("every tone has some appeal")]
}

// Wanders on from the last of `tones`, and adds one for each place.
fn wander(edit rng: Rng, scale: Scale, take tones: List<Int>, places: [Place]) -> List<Int> {
  for place in places {
    tones.push(next_tone(edit rng, scale, tones[tones.size - 1], place, tones))
  }

  tones
}

data Draft { tones: List<Int>, places: List<Place> }

fn draft(edit rng: Rng, scale: Scale, dance: Dance) -> Draft {
  [first, second] = rng.sample(rhythms(dance), 2) else panic("every dance has two rhythms")
  held = [first.sum()]
  turn = if rng.chance(0.6) { Chord.subdominant } else { Chord.submediant }
  opening = bar(first, :tonic) + bar(second, turn)
  asking = bar(first, :tonic) + bar(held, :dominant)
  closing = bar(first, :dominant) + bar(held, :tonic)

  // The answer is written backward from the keynote, so that it comes home without a jump.
  before_keynote = (opening + closing[..closing.size - 1]).reversed()
  answer = wander(edit rng, scale, [0], before_keynote).reversed()
  question = wander(edit rng, scale, answer[..opening.size], asking)
  Draft { tones: question + answer, places: opening + asking + opening + closing }
}

// A draft is worse for each note of the scale that it leaves out, for harping on one note, and for
// each wide leap.
fn Draft.faults(self, scale: Scale) -> Int {
  var faults = 10 * scale.count(tone => not @tones.has(tone))
  for i in 2..@tones.size {
    if @tones[i] == @tones[i - 1] and @tones[i] == @tones[i - 2] { faults += 1 }
    if (@tones[i] - @tones[i - 1]).abs() > 5 { faults += 1 }
  }

  faults
}

const drafts_per_tune = 8

pub fn compose(edit rng: Rng, scale: Scale) -> Tune {
  dance = rng.choice(dances_for(scale.size)) else panic("every scale has a dance")
  var best = draft(edit rng, scale, dance)
  for _ in 1..drafts_per_tune {
    other = draft(edit rng, scale, dance)
    if other.faults(scale) < best.faults(scale) { best = other }
  }

  keynote = rng.between(-scale[0], bicycle_bell - scale[scale.size - 1])
  notes = List.filled_by(best.tones.size, i => Note {
    pitch: keynote + best.tones[i],
    ticks: best.places[i].ticks,
  })

  Tune { notes, keynote, dance }
}
