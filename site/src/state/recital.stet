// A tune in the sky: whose it is, the strokes that it has had, and why it's being rung or how it
// ended.
import ../rules/game { Performance }
import ../rules/pitch { Bells }
import ../rules/replay { Replay }
import ../rules/ringer { Ringing }
import ../rules/town { Person, PersonId }
import ./earnings { Payment }

// The first three are for a tune that's still ringing.
pub type Status =
  | performing(begun: Performance)
  | practicing
  | replaying(Replay)
  | paid(Payment)
  | overtaken
  | practiced
  | replayed(original: Ringing)

pub data Recital { person: Person, ringing: Ringing, status: Status }

// How the tune will have gone, if the bells stay as they are.
pub fn Recital.finished_on(self, bells: Bells) -> Ringing {
  if @status is :replaying(again) { again.finished_on(bells) } else { @ringing.finished_on(bells) }
}

// How this person's tune has gone so far, if this is a request or a practice of it.
pub fn Recital.progress_of(self, id: PersonId) -> Ringing? {
  if @person.id == id and @status is :performing(_) | :practicing { @ringing } else { none }
}

// The request or the practice that can be heard again, which is none while a tune is ringing.
pub fn Recital.replayable(self) -> Ringing? {
  match @status {
    :performing(_) | :practicing | :replaying(_) => none
    :paid(_) | :overtaken | :practiced => @ringing
    :replayed(original) => original
  }
}
