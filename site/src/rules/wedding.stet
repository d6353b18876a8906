// A grand wedding, which is known ahead, and who invites the player to one.
import json { Json }
import ./requests { Request, requests_per_day }
import ./retuning { lightest_retuning }
import ./ringer { best_fit }
import ./tower { Tower }
import ./town { Person, PersonId, people_per_street }

pub const days_of_notice = 3
const purse_per_street = 300

type WeddingDay = Int where it > days_of_notice

// Until it's booked, it's only an invitation.
pub data Wedding { person: PersonId, day: WeddingDay, is_booked: Bool = false }

pub Wedding is Json

pub fn Wedding.purse(self) -> Int {
  claim result == 300 * (@person / 4 + 1)

  purse_per_street * (@person / people_per_street + 1)
}

pub fn Wedding.pledge(self) -> Int {
  claim 3 * result == @purse()

  @purse() / 3
}

pub fn Wedding.invited_on(self) -> Int { @day - days_of_notice }

pub fn Wedding.last_day_to_book(self) -> Int { @invited_on() + 1 }

pub fn Wedding.stands_on(self, day: Int) -> Bool {
  claim result == (@day - 3 <= day <= @day and (@is_booked or day <= @day - 2))

  @invited_on() <= day <= if @is_booked { @day } else { @last_day_to_book() }
}

pub fn Wedding.request(self) -> Request { Request { person: @person, occasion: :wedding } }

// On its day the wedding comes first, and two of the others who'd have asked come for market day.
pub fn Wedding.ahead_of(self, take usual: List<Request>) -> List<Request> {
  require usual.size == requests_per_day
  claim result.size == requests_per_day and result[0] == @request()
  claim every other in result[1..] { other.occasion == :market }

  _ = usual.remove(usual.find_where(it => it.person == @person) else (requests_per_day - 1))
  [@request()] + usual.map(it => Request { ..it, occasion: :market })
}

pub fn gaps(person: Person, tower: Tower) -> Int {
  person.tune.notes.size - best_fit(person.tune.notes, tower.bells()).notes_covered
}

pub fn qualifies(
  person: Person,
  tower: Tower,
  lit: Set<PersonId>,
  inviters: Set<PersonId>,
) -> Bool {
  not lit.has(person.id)
    and not inviters.has(person.id)
    and gaps(person, tower) > 0
    and lightest_retuning(person.tune.notes, tower) is not none
}

// `inviters` are those who have invited the player before.
pub fn next_inviter(
  people: [Person],
  tower: Tower,
  lit: Set<PersonId>,
  inviters: Set<PersonId>,
) -> Person? {
  claim (result is none)
    == (lit.is_empty() or every person in people { not qualifies(person, tower, lit, inviters) })
  claim if result is some(chosen) {
    people.has(chosen) and qualifies(chosen, tower, lit, inviters)
  }

  claim if result is some(chosen) {
    every other in people {
      if qualifies(other, tower, lit, inviters) {
        lead = gaps(chosen, tower) - gaps(other, tower)
        lead > 0 or lead == 0 and chosen.tune_title() <= other.tune_title()
      }
    }
  }

  if lit.is_empty() { return none }
  qualified = people.filter(person => qualifies(person, tower, lit, inviters))
  qualified.min_by(person => (-gaps(person, tower), person.tune_title()))
}
