// The tune that's being rung, or that was rung last.
import ../rules/beat { Beat }
import ../rules/game { Performance }
import ../rules/pitch { Bells, is_natural }
import ../rules/replay { Replay, repeated }
import ../rules/requests { Request }
import ../rules/ringer { Ringing }
import ../rules/town { Person, PersonId }
import ./earnings { Payment }
import ./metronome
import ./ropes
import ./saved

pub type Outcome =
  | ringing
  | paid(Payment)
  | overtaken
  | practiced
  | replaying(Replay)
  | replayed(original: Ringing)

pub data Recital { person: Person, ringing: Ringing, outcome: Outcome = :ringing }

// How the tune will have gone, if the bells stay as they are.
pub fn Recital.finished_on(self, bells: Bells) -> Ringing {
  if @outcome is :replaying(again) { again.finished_on(bells) } else { @ringing.finished_on(bells) }
}

// The request or the practice that can be heard again, which is none while a tune is ringing.
pub fn Recital.replayable(self) -> Ringing? {
  match @outcome {
    :ringing | :replaying(_) => none
    :paid(_) | :overtaken | :practiced => @ringing
    :replayed(original) => original
  }
}

pub var recital: Recital? = none

// The request that was taken last, as it was before its first note.
var taken: Performance? = none

// How this person's tune has gone so far, if it's being rung now as a request or a practice.
pub fn progress_of(id: PersonId) -> Ringing? {
  current = try @recital
  if current.person.id != id or current.outcome != :ringing { return none }
  current.ringing
}

// The same for one of today's requests. Another tab may have ended the day in the middle of the
// tune, and if the same person has asked again, that's a new request.
pub fn progress_of_request(request: Request) -> Ringing? {
  begun = try @taken
  if not perform.running or begun.request != request or not saved.game.is_day_of(begun) {
    return none
  }

  progress_of(request.person)
}

// Rings the next note, on the bells that are there at this moment.
fn strike(edit ringing: Ringing, is_paid: Bool) {
  require not ringing.is_over()
  spec wanted = old (ringing.notes[ringing.strokes.size].pitch + ringing.shift)
  spec is_owned = old saved.game.tower.owns(wanted)
  claim before ropes.pull(bell, _) { bell == wanted }
  claim ropes.pull.calls.size == if is_owned { 1 } else { 0 }
  claim ringing.strokes.size == old ringing.strokes.size + 1
  claim (ringing.strokes[old ringing.strokes.size] is not none) == is_owned

  if ringing.ring_next(saved.bells) is some(bell) { ropes.pull(bell, is_paid: is_paid) }
}

// Rings each note in its time. Requests and practice both come through here.
fn ring_through(person: Person, take ringing: Ringing, is_paid: Bool) -> Ringing {
  proved require ringing.notes == person.tune.notes and ringing.strokes.is_empty()
  claim never uses ropes.pull except [strike]
  claim never uses Ringing.ring_next except [strike]
  claim result.is_over() and result.notes == ringing.notes and result.shift == ringing.shift

  var beat = Beat()
  for note in person.tune.notes {
    strike(edit ringing, is_paid)
    @recital = Recital { person, ringing }
    await metronome.hold(edit beat, person.tune.dance.tick * note.ticks)
  }

  ringing
}

live next_pitch = @recital?.ringing.next_pitch()

// A bell's first stroke would be late, if its sound weren't worked out during the note before.
task prepare_next_bell {
  restart on @next_pitch

  if @next_pitch is some(pitch) { ropes.prepare(pitch) }
}

pub action perform(request: Request) {
  skip if running

  practice.stop()
  replay.stop()
  celebrate.stop()
  begun = saved.begin(request)
  person = saved.people[request.person]
  @taken = begun
  ringing = await ring_through(person, begun.ringing, is_paid: true)
  payment = earnings.collect(begun.rung_as(ringing))
  outcome: Outcome = if payment is some(paid) { :paid(paid) } else { :overtaken }
  @recital = Recital { person, ringing, outcome }
  if saved.game.won_on == begun.day { celebrate() }
}

pub action practice(person: Person) {
  restart if running

  replay.stop()
  celebrate.stop()
  ringing = await ring_through(person, saved.begin_practice(person), is_paid: false)
  @recital = Recital { person, ringing, outcome: :practiced }
}

// Rings a replay's next note, if it rang before and its bell is still there.
fn strike_again(edit again: Replay) {
  require not again.so_far.is_over()
  spec wanted = old repeated(again.original.strokes[again.so_far.strokes.size], saved.bells)
  claim before ropes.pull(bell, is_paid) { wanted == some(bell) and not is_paid }
  claim ropes.pull.calls.size == if wanted is none { 0 } else { 1 }
  claim again.so_far.strokes == old again.so_far.strokes + [wanted]
  claim again.original == old again.original

  if again.ring_next(saved.bells) is some(bell) { ropes.pull(bell) }
}

pub action replay() {
  skip if running

  // A replay changes nothing in the saved game.
  claim never uses Storage.set
  claim never uses saved.make_move
  claim never uses ropes.pull except [strike_again]

  last = @recital else return
  person = last.person
  var again = Replay(last.replayable() else return), beat = Beat()
  for note in person.tune.notes {
    strike_again(edit again)
    @recital = Recital { person, ringing: again.so_far, outcome: :replaying(again) }
    await metronome.hold(edit beat, person.tune.dance.tick * note.ticks)
  }

  @recital = Recital { person, ringing: again.so_far, outcome: :replayed(again.original) }
}

// Clears the sky for the good news, and rings down the scale as a church does for a festival.
action celebrate() {
  skip if running

  @recital = none
  var beat = Beat()
  for _ in 0..3 {
    await metronome.hold(edit beat, 600ms)
    for bell in saved.bells.filter(it => is_natural(it)).reversed() {
      ropes.pull(bell)
      await metronome.hold(edit beat, 220ms)
    }
  }
}

pub live is_ringing_tune = perform.running or practice.running or replay.running
pub live is_pealing = celebrate.running

// Nothing carries over into a new town, whichever tab moved there, or past a save that can't be
// read.
task clear_stage {
  restart on saved.town_seed, saved.is_unreadable

  perform.stop()
  practice.stop()
  replay.stop()
  celebrate.stop()
  @recital = none
}
