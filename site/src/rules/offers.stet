// Today's requests, with how each would sound and what it would pay on the bells as they are.
import ./fees { fee, is_whole }
import ./game { Game }
import ./requests { Request }
import ./ringer { Ringing, rehearse }
import ./town { Person }

pub data Offer { request: Request, person: Person, ringing: Ringing, fee: Int, would_delight: Bool }

pub fn offers(game: Game, people: [Person]) -> List<Offer> {
  game.requests.map(request => {
    person = people[request.person]
    ringing = rehearse(person.tune.notes, game.tower.bells())
    would_delight = is_whole(ringing.strokes) and not game.delighted.has(person.id)
    Offer { request, person, ringing, fee: fee(ringing.strokes, request.occasion), would_delight }
  })
}

// Left alone, the ringer takes a request that would delight someone, or else the best fee.
pub fn ringers_choice(game: Game, people: [Person]) -> Request? {
  offers(game, people).max_by(offer => (offer.would_delight, offer.fee))?.request
}
