// Today's requests, with how each would sound and what it would pay on the bells as they are.
import ./fees { fee, is_whole }
import ./game { Game, Performance }
import ./requests { Request }
import ./ringer { Ringing, rehearse }
import ./town { Person }

pub data Offer { request: Request, person: Person, ringing: Ringing, fee: Int, would_delight: Bool }

pub fn offers(game: Game, people: [Person]) -> List<Offer> {
  claim result.map(offer => offer.request) == game.requests
  claim every offer in result {
    offer.ringing == rehearse(people[offer.request.person].tune.notes, game.tower.bells())
      and offer.fee == fee(offer.ringing.strokes, offer.request.occasion)
      and offer == offer_for(game, offer.request, offer.person, offer.ringing)
  }

  game.requests.map(request => {
    person = people[request.person]
    offer_for(game, request, person, rehearse(person.tune.notes, game.tower.bells()))
  })
}

// What a request comes to, if it ends with these strokes.
pub fn offer_for(game: Game, request: Request, person: Person, ringing: Ringing) -> Offer {
  would_delight = is_whole(ringing.strokes) and not game.delighted.has(request.person)
  Offer { request, person, ringing, fee: fee(ringing.strokes, request.occasion), would_delight }
}

// Left alone, the ringer takes a request that would delight someone, or else the best fee.
pub fn ringers_choice(game: Game, people: [Person]) -> Request? {
  claim result is some(request) and game.requests.has(request)

  offers(game, people).max_by(offer => (offer.would_delight, offer.fee))?.request
}

// Nothing calls this. It's here to prove that a request pays just what its card offered, unless the
// bells change.
pub fn pays_as_offered(take game: Game, position: Size, people: [Person]) -> Bool {
  require position < game.requests.size
  claim succeeds and result

  offer = offers(game, people)[position]
  coins_before = game.coins
  begun = game.begin(offer.request, people)
  game.settle(begun.rung_as(begun.ringing.finished_on(game.tower.bells())), people)
  game.coins == coins_before + offer.fee
}

// Nor this, which proves that a card promises a lamp exactly when its strokes would light one.
pub fn lights_as_promised(take game: Game, performance: Performance, people: [Person]) -> Bool {
  require performance.ringing.is_over()
  claim if succeeds { result }

  id = performance.request.person
  offer = offer_for(game, performance.request, people[id], performance.ringing)
  was_lit = game.delighted.has(id)
  game.settle(performance, people)
  offer.would_delight == (game.delighted.has(id) and not was_lit)
}
