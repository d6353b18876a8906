// The town's streets, from the nearest to the farthest, and what they pay to hear a bell.
import ./pitch { Pitch, bicycle_bell }

// `coins` is what the street gives for each note that reaches it.
pub table Street | title: Str      | coins: Int {
  yard           | "Tinker's Yard" | 1
  mill           | "Mill Lane"     | 1
  fish           | "Fish Row"      | 1
  market         | "Corn Market"   | 2
  weavers        | "Weavers' Walk" | 2
  orchard        | "Orchard Rise"  | 3
  silver         | "Silver Street" | 4
  abbey          | "Abbey Close"   | 5
  castle         | "Castle Hill"   | 7
}

// How many streets hear a bell. Each doubling of its weight carries it one street farther.
pub fn reach(bell: Pitch) -> Size {
  claim 1 <= result <= Street.all.size
  claim result == Street.all.count(street => bell <= street.first_bell())

  1 + (bicycle_bell - bell) / 3
}

// The smallest bell that can be heard in this street.
pub fn Street.first_bell(self) -> Pitch { bicycle_bell - 3 * Int(self) }

// What one stroke of a bell earns from all the streets that hear it.
pub fn takings(bell: Pitch) -> Int {
  claim result
    == Street.all.sum(street => if bell <= street.first_bell() { street.coins } else { 0 })
  claim result >= 1

  Street.all[..reach(bell)].sum(street => street.coins)
}

pub proof fn deeper_bells_carry_farther(deep: Pitch, high: Pitch) {
  claim if deep <= high { reach(deep) >= reach(high) }
}

expect [24, 22, 21, 1, 0].map(bell => reach(bell)) == [1, 1, 2, 8, 9]

expect [24, 21, 18, 15, 12, 9, 6, 3, 0].map(bell => takings(bell))
  == [1, 2, 3, 5, 7, 10, 14, 19, 26]

expect Street.all.all(street => reach(street.first_bell()) == Int(street) + 1)
