// What a performance earns.
import json { Json }
import ./ringer { Stroke }
import ./streets { takings }

// The streets' takings are multiplied by `rate`, or by `whole_rate` if no note is missing.
pub table Occasion | title: Str   | rate: Int | whole_rate: Int {
  market           | "Market day" | 2         | 3
  wedding          | "Wedding"    | 1         | 5
}

pub Occasion is Json

pub fn is_whole(strokes: [Stroke]) -> Bool { strokes.all(stroke => stroke is not none) }

pub fn notes_rung(strokes: [Stroke]) -> Int { strokes.count(stroke => stroke is not none) }

pub fn fee(strokes: [Stroke], occasion: Occasion) -> Int {
  spec earned = strokes.sum(stroke => if stroke is some(bell) { takings(bell) } else { 0 })
  claim result == earned * (if strokes.has(none) { occasion.rate } else { occasion.whole_rate })

  // Every note that rings earns something, so a player can always save up. Silence earns nothing.
  claim result >= strokes.count(stroke => stroke is not none)
  claim if every stroke in strokes { stroke is none } { result == 0 }

  rate = if is_whole(strokes) { occasion.whole_rate } else { occasion.rate }
  rate * strokes.sum(stroke => stroke.map(takings) else 0)
}

// A stroke of C6 takes 1 coin, and one of G5 takes 2.
expect fee([24, none, 19], :market) == 6 and fee([24, none, 19], :wedding) == 3
expect fee([24, 19], :market) == 9 and fee([24, 19], :wedding) == 15
