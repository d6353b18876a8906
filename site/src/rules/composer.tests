const pentatonic: Scale = [-3, 0, 2, 4, 7]

fn composed(seed: Int) -> Tune {
  var rng = random.new(seed)
  compose(edit rng, pentatonic)
}

expect composed(1) == composed(1) and composed(1) != composed(2)

test "a tune keeps to its scale and ends on its keynote" (seed: Int) {
  tune = composed(seed)
  expect tune.notes.all(note => pentatonic.has(note.pitch - tune.keynote))
  expect tune.notes.last()?.pitch == tune.keynote
}

test "a tune's two halves begin alike" (seed: Int) {
  notes = composed(seed).notes
  half = notes.size / 2
  expect notes[..5] == notes[half..half + 5]
}

test "all the bars of a dance are equally long" (dance: Dance) {
  bars = rhythms(dance)
  expect bars.all(rhythm => rhythm.sum() == bars[0].sum())
}
