// Plays a sturdy stream's recording, to find what a pupil has by a moment, and by its end.
import sorted
import ../lesson { Lesson, Seconds }
import ../link { Allowance }
import ../message { ReadError }
import ../view { Mixed, WrongLesson }
import ./census { Census }
import ./outages { Outages }
import ./pupil { Pupil }
import ./recording { Recording }
import ./timing
import ./witness { Witness }

pub data Hearing {
  now: Pupil,
  whole: Pupil,
  bytes_received: Size,  // The recording's slots that have ended, heard or not.
  is_cut_short: Bool,    // Its end is never heard.
}

// With no moment, `now` is the same as `whole`.
pub fn play(recording: Recording, moment: Seconds?, lesson: Lesson?, missed: Outages?) -> Hearing {
  // No recording can crash it or keep it going forever. The exception is 2^48 strokes or points,
  // which wouldn't fit in memory.
  claim never panics except [sorted.SortedMap.count_one_more]
  claim terminates

  allowance = if missed is some(times) {
    timing.allowance_for(recording, times)
  } else {
    recording.allowance
  }

  spans = if missed is some(times) { times.spans(needed(allowance)) } else { [] }
  last_slot = if (moment, allowance) is (some(time), some(rate)) {
    link.slots_ended_by(time, rate)
  } else {
    Int.max_value()
  }

  var witness: Witness? = if lesson is some(known) { Witness(known, allowance) } else { none }
  var whole = Pupil(), now: Pupil? = none, census = Census(), fits_lesson = true
  has_ended = recording.listen(spans, (slots, news) => {
    if now is none and slots > last_slot { now = whole }
    told = news else {
      whole.miss()
      if edit witness is some(teacher) { teacher.miss() }
      return
    }

    if told is :tally(tally) | :end(tally) and tally.allowance != allowance { fail Mixed {} }
    if whole.contradicts(told) or not census.accepts(told) { fail Mixed {} }

    whole.hear(told)
    if fits_lesson and edit witness is some(teacher) { fits_lesson = teacher.accepts(told, slots) }
  })

  // A mix comes before any other complaint, since it can make the right lesson look wrong.
  if not census.adds_up() { fail Mixed {} }
  if moment is not none { _ = needed(allowance) }
  if not fits_lesson { fail WrongLesson {} }

  Hearing {
    now: now else whole,
    whole,
    bytes_received: min(last_slot, recording.bytes.size),
    is_cut_short: not has_ended,
  }
}

// The end gives the allowance, so a recording that lacks it is cut short, like a plain stream that
// stops in its header.
fn needed(allowance: Allowance?) -> Allowance { allowance else fail ReadError.cut_short }
