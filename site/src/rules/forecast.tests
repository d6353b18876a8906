test "the tune that's named loses the most coins, and is the first by title on a tie" {
  changes = [
    ("Wat's Jig", 90, 60), ("Ada's Reel", 20, 2), ("Kit's Jig", 50, 20), ("Sal's Jig", 40, 10),
    ("Eli's Jig", 8, 8),
  ].map(((title, before, after)) => FeeChange { title, before, after })
  expect forecast(changes)
    == Forecast { before: 208, after: 100, paying_less: 4, worst: changes[2] }
}
