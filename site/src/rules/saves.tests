// The saved games that tests start from.
import json
import ./building { Building }
import ./pitch { BronzePitch, weight }
import ./requests { Request }
import ./town { PersonId, population }
import ./wedding { Wedding }

pub fn for_market(person: PersonId) -> Request { Request { person, occasion: :market } }

pub fn for_wedding(person: PersonId) -> Request { Request { person, occasion: :wedding } }

pub fn everyone_but(person: PersonId) -> List<Int> {
  List.filled_by(population, id => id).filter(id => id != person)
}

// A saved game in the town of seed 1. Nothing is checked, so it can be one that the game refuses.
pub data Save {
  day: Int = 1,
  coins: Int = 35,
  building: Building = :bicycle,
  hung: List<BronzePitch> = [],
  yard: Int = 0,
  streets_known: Int = 1,
  delighted: List<Int> = [],
  wedding: Wedding? = none,
  inviters: List<Int> = [],
  // Juno and Olive ask for market day, and Hugo for a wedding.
  requests: List<Request> = [for_market(1), for_wedding(3), for_market(0)],
}

// It's laid out unlike the game's own text, so a test can tell whether the page has saved over it.
pub fn Save.text(self) -> Text {
  """
    \{
      "seed": 1, "day": {@day}, "coins": {@coins}, "streets_known": {@streets_known},
      "tower": \{
        "building": "{@building.name}", "hung": {json.encode(@hung)},
        "yard": {@yard}, "bought": {@hung.sum(weight) + @yard}
      \},
      "delighted": {json.encode(@delighted)}, "inviters": {json.encode(@inviters)},
      "wedding": {json.encode(@wedding)}, "requests": {json.encode(@requests)}
    \}
    """
}

// The day of this person's booked wedding. Olive, whose lamp is lit, and Juno ask for market day.
pub fn booked_day(person: PersonId, day: Int = 5) -> Save {
  Save {
    day,
    streets_known: 2,
    delighted: [0],
    wedding: Wedding { person, day, is_booked: true },
    inviters: [person],
    requests: [for_wedding(person), for_market(0), for_market(1)],
  }
}
