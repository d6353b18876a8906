// What this tab is ringing: a request, a practice, a replay or the winner's peal.
import ../rules/beat { Beat }
import ../rules/pitch { is_natural }
import ../rules/replay { Replay, repeated }
import ../rules/requests { Request }
import ../rules/ringer { Ringing }
import ../rules/town { Person }
import ./earnings
import ./metronome
import ./recital { Recital, Status }
import ./ropes
import ./saved

// The tune that's being rung, or that was rung last.
pub var recital: Recital? = none

pub live is_ringing_tune = perform.running or ring_practice.running or replay.running
pub live is_pealing = ring_peal.running

// How one of today's requests has gone so far, if it's being rung. Another tab may have ended the
// day in the middle of the tune, and if the same person has asked again, that's a new request.
pub fn progress_of(request: Request) -> Ringing? {
  // If its fee stops with an error, a request is over though its recital never gets to say so.
  if not perform.running { return none }
  current = try @recital
  :performing(begun) = current.status else return none
  if begun.request == request and saved.game.is_day_of(begun) { current.ringing } else { none }
}

// One thing rings at a time. A request is rung to its end, and these give way to a request or a
// practice. A replay or the peal only ever begins when nothing else is ringing.
fn cut_short() {
  ring_practice.stop()
  replay.stop()
  ring_peal.stop()
}

// Nothing carries over into a new town, whichever tab moved there, or past a save that can't be
// read.
task clear_stage {
  restart on saved.town_seed, saved.is_unreadable

  perform.stop()
  cut_short()
  @recital = none
}

pub action perform(request: Request) {
  skip if running

  cut_short()
  begun = saved.begin(request)
  person = saved.people[request.person]
  ringing = await ring_through(person, begun.ringing, :performing(begun))
  payment = earnings.collect(begun.rung_as(ringing))
  status: Status = if payment is some(paid) { :paid(paid) } else { :overtaken }
  @recital = Recital { person, ringing, status }
  if saved.game.won_on == begun.day { ring_peal() }
}

pub fn practice(person: Person) {
  if perform.running { return }
  cut_short()
  ring_practice(person)
}

action ring_practice(person: Person) {
  restart if running

  ringing = await ring_through(person, saved.begin_practice(person), :practicing)
  @recital = Recital { person, ringing, status: :practiced }
}

// Rings each note in its time. Requests and practice both come through here.
fn ring_through(person: Person, take ringing: Ringing, status: Status) -> Ringing {
  proved require ringing.notes == person.tune.notes and ringing.strokes.is_empty()
  claim never uses ropes.pull except [strike]
  claim never uses Ringing.ring_next except [strike]
  claim result.is_over() and result.notes == ringing.notes and result.shift == ringing.shift

  await metronome.beat_out(person.tune, () => {
    strike(edit ringing, is_paid: status is :performing(_))
    @recital = Recital { person, ringing, status }
  })

  ringing
}

// Rings the next note, on the bells that are there at this moment.
fn strike(edit ringing: Ringing, is_paid: Bool) {
  require not ringing.is_over()
  spec wanted = old (ringing.notes[ringing.strokes.size].pitch + ringing.shift)
  spec is_owned = old saved.game.tower.owns(wanted)
  claim before ropes.pull(bell, _) { bell == wanted }
  claim ropes.pull.calls.size == if is_owned { 1 } else { 0 }
  claim ringing.strokes.size == old ringing.strokes.size + 1
  claim (ringing.strokes[old ringing.strokes.size] is not none) == is_owned

  if ringing.ring_next(saved.bells) is some(bell) { ropes.pull(bell, is_paid: is_paid) }
}

pub action replay() {
  skip if running

  // A replay changes nothing in the saved game.
  claim never uses Storage.set
  claim never uses saved.make_move
  claim never uses ropes.pull except [strike_again]

  last = @recital else return
  person = last.person
  var again = Replay(last.replayable() else return)
  await metronome.beat_out(person.tune, () => {
    strike_again(edit again)
    @recital = Recital { person, ringing: again.so_far, status: :replaying(again) }
  })

  @recital = Recital { person, ringing: again.so_far, status: :replayed(again.original) }
}

// Rings a replay's next note, if it rang before and its bell is still there.
fn strike_again(edit again: Replay) {
  require not again.so_far.is_over()
  spec wanted = old repeated(again.original.strokes[again.so_far.strokes.size], saved.bells)
  claim before ropes.pull(bell, is_paid) { wanted == some(bell) and not is_paid }
  claim ropes.pull.calls.size == if wanted is none { 0 } else { 1 }
  claim again.so_far.strokes == old again.so_far.strokes + [wanted]
  claim again.original == old again.original

  if again.ring_next(saved.bells) is some(bell) { ropes.pull(bell) }
}

// Clears the sky for the good news, and rings down the scale as a church does for a festival.
action ring_peal() {
  skip if running

  @recital = none
  var beat = Beat()
  for _ in 0..3 {
    await metronome.hold(edit beat, 600ms)
    for bell in saved.bells.filter(it => is_natural(it)).reversed() {
      ropes.pull(bell)
      await metronome.hold(edit beat, 220ms)
    }
  }
}

live next_pitch = @recital?.ringing.next_pitch()

// A bell's first stroke would be late, if its sound weren't worked out during the note before.
task prepare_next_bell {
  restart on @next_pitch

  if @next_pitch is some(pitch) { ropes.prepare(pitch) }
}
