// Plays a sturdy stream's recording, to find what a pupil has by a moment, and by its end.
import sorted
import ../lesson { Lesson, Seconds }
import ../link { Allowance }
import ../message { ReadError }
import ../view { Mixed, WrongLesson }
import ./outages { Outages }
import ./pupil { Pupil }
import ./recording { Recording }
import ./witness { Witness }

pub data Hearing {
  now: Pupil,
  whole: Pupil,
  bytes_received: Size,  // The recording's slots that have ended, heard or not.
  is_cut_short: Bool,    // Its end is never heard.
}

// With no moment, `now` is the same as `whole`.
pub fn play(recording: Recording, moment: Seconds?, lesson: Lesson?, missed: Outages?) -> Hearing
    fails Mixed | ReadError | WrongLesson {
  // No recording can crash it or keep it going forever. The exception is a stroke of 2^48 points,
  // which wouldn't fit in memory.
  claim never panics except [sorted.SortedMap.count_one_more]
  claim terminates

  spans = if missed is some(times) { times.spans(allowance_of(recording)) } else { [] }
  last_slot = if moment is some(time) {
    link.slots_ended_by(time, allowance_of(recording))
  } else {
    Int.max_value()
  }

  var witness: Witness? = if lesson is some(known) {
    Witness(known, recording.allowance)
  } else {
    none
  }

  var whole = Pupil(), now: Pupil? = none
  has_ended = recording.listen(spans, (slots, news) => {
    if now is none and slots > last_slot { now = whole }
    if news is some(told) { whole.hear(told) } else { whole.miss() }
    if edit witness is some(teacher) {
      told = news else return teacher.miss()
      if not teacher.accepts(told, slots) { fail WrongLesson {} }
    }
  })

  Hearing {
    now: now else whole,
    whole,
    bytes_received: min(last_slot, recording.bytes.size),
    is_cut_short: not has_ended,
  }
}

// The end gives the allowance, so a recording that lacks it is cut short, like a plain stream that
// stops in its header.
fn allowance_of(recording: Recording) -> Allowance {
  recording.allowance else fail ReadError.cut_short
}
