// Who asks for their tune each morning.
import json { Json }
import random { Rng }
import ./fees { Occasion }
import ./pitch { Bells }
import ./ringer { best_fit }
import ./town { Person, PersonId }

pub const requests_per_day = 3

pub data Request { person: PersonId, occasion: Occasion }

pub Request is Json

// Word gets round. Someone whose tune could at last be rung whole comes first, so that the player
// never has to wait on luck. The rest are drawn at random.
pub fn deal(
  edit rng: Rng,
  people: [Person],
  bells: Bells,
  delighted: Set<PersonId>,
) -> List<Request> {
  var queue = rng.sample(people, people.size)
  eager = queue.find_where(
    person => not delighted.has(person.id)
      and best_fit(person.tune.notes, bells).notes_covered == person.tune.notes.size
  )
  if eager is some(position) { queue.swap(0, position) }
  queue.truncate(requests_per_day)

  wedding = rng.below(requests_per_day)
  List.filled_by(queue.size, i => Request {
    person: queue[i].id,
    occasion: if i == wedding { :wedding } else { :market },
  })
}
