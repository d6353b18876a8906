// The tune that's being rung, or that was rung last.
import ../rules/fees { Occasion, fee, is_whole }
import ../rules/game { Performance }
import ../rules/requests { Request }
import ../rules/ringer { Ringing }
import ../rules/town { Person }
import ./ropes
import ./saved

pub type Outcome = ringing | paid(coins: Int, is_first_whole: Bool) | overtaken

pub data Recital {
  person: Person,
  occasion: Occasion,
  ringing: Ringing,
  outcome: Outcome = :ringing,
}

pub var recital: Recital? = none

// Rings each note in its time, on the bells that are there at that moment.
fn ring_through(take playing: Recital) -> Recital {
  for note in copy playing.ringing.notes {
    if playing.ringing.ring_next(saved.bells) is some(bell) { ropes.pull(bell, is_paid: true) }
    @recital = playing
    await sleep(playing.person.tune.dance.tick * note.ticks)
  }

  playing
}

// Another tab may have rung the same day meanwhile, and then it has had the fee.
fn collect_fee(performance: Performance) -> Outcome {
  was_delighted = saved.game.delighted.has(performance.request.person)
  saved.settle(performance) catch :out_of_date { return :overtaken }
  strokes = performance.ringing.strokes
  :paid(fee(strokes, performance.request.occasion), is_whole(strokes) and not was_delighted)
}

pub action perform(request: Request) {
  skip if running

  begun = saved.game.begin(request, saved.people)
  person = saved.people[request.person]
  rung = await ring_through(Recital { person, occasion: request.occasion, ringing: begun.ringing })
  @recital = Recital {
    ..rung,
    outcome: collect_fee(Performance { ..begun, ringing: rung.ringing }),
  }
}
