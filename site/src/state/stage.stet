// What this tab is ringing: a request, a practice, a replay or the winner's peal.
//
// One thing rings at a time. A request is rung to its end, and anything else is cut short by
// whatever begins next.
import ../rules/beat { Beat }
import ../rules/pitch { is_natural }
import ../rules/replay { Replay, repeated }
import ../rules/requests { Request }
import ../rules/ringer { Ringing }
import ../rules/town { Person }
import ./earnings
import ./metronome
import ./recital { Recital, Status }
import ./ropes
import ./saved

// The tune that's being rung, or that was rung last.
pub var recital: Recital? = none

// The peal has no recital. And a request whose fee stops with an error is over, though its recital
// never gets to say so.
live now_ringing: Recital? = if perform.running or ring_unpaid.running { @recital } else { none }

pub live is_ringing_tune = @now_ringing is not none
pub live is_pealing = ring_unpaid.running and @recital is none

// How one of today's requests has gone so far, if it's being rung. Another tab may have ended the
// day in the middle of the tune, and if the same person has asked again, that's a new request.
pub fn progress_of(request: Request) -> Ringing? {
  current = try @now_ringing
  :performing(begun) = current.status else return none
  if begun.request == request and saved.game.is_day_of(begun) { current.ringing } else { none }
}

pub action perform(request: Request) {
  skip if running

  ring_unpaid.stop()
  begun = saved.begin(request)
  person = saved.people[request.person]
  ringing = await ring_through(person, begun.ringing, :performing(begun))
  payment = earnings.collect(begun.rung_as(ringing))
  status: Status = if payment is some(paid) { :paid(paid) } else { :overtaken }
  @recital = Recital { person, ringing, status }
  if saved.game.won_on == begun.day { ring_unpaid(:peal) }
}

pub fn practice(person: Person) {
  if not perform.running { ring_unpaid(:practice(person)) }
}

pub fn replay() {
  // A replay changes nothing in the saved game.
  claim never uses Storage.set
  claim never uses saved.make_move

  last = @recital else return
  if last.replayable() is some(original) { ring_unpaid(:replay(last.person, original)) }
}

type Unpaid = practice(Person) | replay(Person, Ringing) | peal

action ring_unpaid(piece: Unpaid) {
  restart if running

  match piece {
    :practice(person) => await ring_practice(person)
    :replay(person, original) => await ring_replay(person, original)
    :peal => await ring_peal()
  }
}

// Nothing carries over into a new town, whichever tab moved there, or past a save that can't be
// read.
task clear_stage {
  restart on saved.town_seed, saved.is_unreadable

  perform.stop()
  ring_unpaid.stop()
  @recital = none
}

fn ring_practice(person: Person) {
  ringing = await ring_through(person, saved.begin_practice(person), :practicing)
  @recital = Recital { person, ringing, status: :practiced }
}

// Rings each note in its time. Requests and practice both come through here.
fn ring_through(person: Person, take ringing: Ringing, status: Status) -> Ringing {
  proved require ringing.notes == person.tune.notes and ringing.strokes.is_empty()
  claim never uses ropes.pull except [strike]
  claim never uses Ringing.ring_next except [strike]
  claim result.is_over() and result.notes == ringing.notes and result.shift == ringing.shift

  await metronome.beat_out(person.tune, () => {
    strike(edit ringing, is_paid: status is :performing(_))
    @recital = Recital { person, ringing, status }
  })

  ringing
}

// Rings the next note, on the bells that are there at this moment.
fn strike(edit ringing: Ringing, is_paid: Bool) {
  require not ringing.is_over()
  spec wanted = old (ringing.notes[ringing.strokes.size].pitch + ringing.shift)
  spec is_owned = old saved.game.tower.owns(wanted)
  claim before ropes.pull(bell, _) { bell == wanted }
  claim ropes.pull.calls.size == if is_owned { 1 } else { 0 }
  claim ringing.strokes.size == old ringing.strokes.size + 1
  claim (ringing.strokes[old ringing.strokes.size] is not none) == is_owned

  if ringing.ring_next(saved.bells) is some(bell) { ropes.pull(bell, is_paid: is_paid) }
}

fn ring_replay(person: Person, original: Ringing) {
  claim never uses ropes.pull except [strike_again]

  var again = Replay(original)
  await metronome.beat_out(person.tune, () => {
    strike_again(edit again)
    @recital = Recital { person, ringing: again.so_far, status: :replaying(again) }
  })

  @recital = Recital { person, ringing: again.so_far, status: :replayed(original) }
}

// Rings a replay's next note, if it rang before and its bell is still there.
fn strike_again(edit again: Replay) {
  require not again.so_far.is_over()
  spec wanted = old repeated(again.original.strokes[again.so_far.strokes.size], saved.bells)
  claim before ropes.pull(bell, is_paid) { wanted == some(bell) and not is_paid }
  claim ropes.pull.calls.size == if wanted is none { 0 } else { 1 }
  claim again.so_far.strokes == old again.so_far.strokes + [wanted]
  claim again.original == old again.original

  if again.ring_next(saved.bells) is some(bell) { ropes.pull(bell) }
}

// Clears the sky for the good news, and rings down the scale as a church does for a festival.
fn ring_peal() {
  @recital = none
  var beat = Beat()
  for _ in 0..3 {
    await metronome.hold(edit beat, 600ms)
    for bell in saved.bells.filter(it => is_natural(it)).reversed() {
      ropes.pull(bell)
      await metronome.hold(edit beat, 220ms)
    }
  }
}

live next_pitch = @recital?.ringing.next_pitch()

// A bell's first stroke would be late, if its sound weren't worked out during the note before.
task prepare_next_bell {
  restart on @next_pitch

  if @next_pitch is some(pitch) { ropes.prepare(pitch) }
}
