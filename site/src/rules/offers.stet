// Today's requests, with how each would sound and what it would pay on the bells as they are.
import ./fees { fee, is_whole }
import ./game { Game, Performance }
import ./requests { Request }
import ./ringer { Ringing, rehearse }
import ./town { Person }

pub data Offer {
  request: Request,
  person: Person,
  ringing: Ringing,
  fee: Int,
  prize: Int,
  would_delight: Bool,
}

pub fn Offer.total(self) -> Int { @fee + @prize }

pub fn offers(game: Game, people: [Person]) -> List<Offer> {
  claim result.map(offer => offer.request) == game.requests
  claim every offer in result {
    offer.ringing == rehearse(people[offer.request.person].tune.notes, game.tower.bells())
      and offer.fee == fee(offer.ringing.strokes, offer.request.occasion)
      and offer == offer_for(game, offer.request, offer.person, offer.ringing)
  }

  game.requests.map(request => {
    person = people[request.person]
    offer_for(game, request, person, rehearse(person.tune.notes, game.tower.bells()))
  })
}

// What a request comes to, if it ends with these strokes.
pub fn offer_for(game: Game, request: Request, person: Person, ringing: Ringing) -> Offer {
  would_delight = is_whole(ringing.strokes) and not game.delighted.has(request.person)
  prize = game.prize(request, ringing.strokes)
  Offer {
    request,
    person,
    ringing,
    fee: fee(ringing.strokes, request.occasion),
    prize,
    would_delight,
  }
}

// Left alone, the ringer takes a request that would delight someone, or else the best fee. On
// a grand wedding's day it's that or nothing, since only the player may give up a pledge.
pub fn ringers_choice(game: Game, people: [Person]) -> Request? {
  claim if result is some(request) { game.requests.has(request) }
  claim if game.wedding is some(booked) and booked.day == game.day {
    has_gaps = rehearse(people[booked.person].tune.notes, game.tower.bells()).strokes.has(none)
    if has_gaps { result is none } else { result == booked.request() }
  } else {
    result is not none
  }

  if game.todays_wedding() is some(grand) {
    ringing = rehearse(people[grand.person].tune.notes, game.tower.bells())
    return if is_whole(ringing.strokes) { grand.request() } else { none }
  }

  offers(game, people).max_by(offer => (offer.would_delight, offer.fee))?.request
}

// Nothing calls this. It's here to prove that a request pays just what its card offered, unless the
// bells change.
pub fn pays_as_offered(take game: Game, position: Size, people: [Person]) -> Bool {
  require position < game.requests.size
  claim succeeds and result

  offer = offers(game, people)[position]
  coins_before = game.coins
  begun = game.begin(offer.request, people)
  game.settle(begun.rung_as(begun.ringing.finished_on(game.tower.bells())), people)
  game.coins == coins_before + offer.total()
}

// Nor this, which proves that a card promises a lamp exactly when its strokes would light one.
pub fn lights_as_promised(take game: Game, performance: Performance, people: [Person]) -> Bool {
  require performance.ringing.is_over()
  claim if succeeds { result }

  id = performance.request.person
  offer = offer_for(game, performance.request, people[id], performance.ringing)
  was_lit = game.delighted.has(id)
  game.settle(performance, people)
  offer.would_delight == (game.delighted.has(id) and not was_lit)
}
