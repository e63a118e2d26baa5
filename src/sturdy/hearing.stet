// Plays a sturdy stream's recording, to find what a pupil has by a moment, and by its end.
import sorted
import ../lesson { Lesson, Seconds, WrongLesson }
import ../link { Allowance }
import ../message { ReadError }
import ./fact { Fact }
import ./mix { MixDetector }
import ./outages { Outages }
import ./pupil { Pupil }
import ./recording { Recording, Span }
import ./timing
import ./witness { Witness }

pub data Hearing {
  now: Pupil,
  whole: Pupil,
  bytes_received: Size,  // The recording's slots that have ended, heard or not.
  is_cut_short: Bool,    // Its end is never heard.
}

// With no moment, `now` is the same as `whole`.
pub fn play(recording: Recording, moment: Seconds?, lesson: Lesson?, missed: Outages?) -> Hearing {
  // No recording can crash it or keep it going forever. The exception is 2^48 strokes or points,
  // which wouldn't fit in memory.
  claim never panics except [sorted.SortedMap.count_one_more]
  claim terminates

  allowance = timing.allowance_for(recording, missed)
  outages = missed_slots(missed, allowance)
  var listener = Listener {
    last_slot: slots_by(moment, allowance),
    detector: MixDetector(allowance),
    witness: if lesson is some(known) { Witness(known, allowance) } else { none },
  }

  has_ended = recording.listen(outages, (slots, news) => {
    listener.advance_to(slots)
    if news is some(told) { listener.hear(told, slots) } else { listener.miss() }
  })

  // A mix comes before the other complaints, since it can make the right lesson look wrong.
  Listener { last_slot, now, whole, detector, witness } = take listener
  detector.finish()
  if moment is not none and allowance is none { fail no_allowance }
  if witness is some(teacher) and teacher.is_contradicted { fail WrongLesson {} }

  Hearing {
    now: now else whole,
    whole,
    bytes_received: min(last_slot, recording.bytes.size),
    is_cut_short: not has_ended,
  }
}

// ## From times to slots

// Times can't be turned into slots without the allowance. The end gives it, so a recording that
// lacks it is cut short, like a plain stream that stops in its header.
const no_allowance = ReadError.cut_short

fn missed_slots(missed: Outages?, allowance: Allowance?) -> List<Span> {
  times = missed else return []
  times.spans(allowance else fail no_allowance)
}

// Returns how many slots have ended by a moment. With no moment or no allowance, they all have.
fn slots_by(moment: Seconds?, allowance: Allowance?) -> Int {
  (some(time), some(rate)) = (moment, allowance) else return Int.max_value()
  link.slots_ended_by(time, rate)
}

// ## Following the recording

// Passes each fact and each miss on to the pupil, and to the checks that go alongside.
type Listener {
  last_slot: Int,      // How many slots have ended by the moment that's asked about.
  now: Pupil? = none,  // The pupil at that moment, once it has gone by.
  whole: Pupil = Pupil(),
  detector: MixDetector,
  witness: Witness?,
}

// Keeps the board as it is, if the next news comes after the moment.
fn Listener.advance_to(edit self, slots: Int) {
  if @now is none and slots > @last_slot { @now = @whole }
}

fn Listener.miss(edit self) {
  @whole.miss()
  if edit @witness is some(teacher) { teacher.miss() }
}

// This and the detector's check are inline, since a recording can have ten million messages.
inline fn Listener.hear(edit self, told: Fact, slots: Int) {
  @detector.check(told, @whole)
  @whole.hear(told)
  if edit @witness is some(teacher) { teacher.hear(told, slots) }
}
