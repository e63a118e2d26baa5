// The rules of NOTES.md, as claims that run from a lesson to what a pupil sees. The program never
// calls these functions. They make the calls that the commands do, so as to claim how those end.
part proofs/rules

import ./encoder
import ./geometry { Distance, Point }
import ./lesson { Drawing, Event, Lesson, Seconds, board_after }
import ./link { Allowance }
import ./message { Message }
import ./outline
import ./playback
import ./sketch { Sketch, replay }
import ./transcript { Transcript }

// Rule 3. Once everything has arrived, the pupil has each surviving stroke and no others, with
// exactly the points that the teacher drew.
pub fn ends_exactly(lesson: Lesson, allowance: Allowance) -> Bool {
  claim succeeds and result

  encoded = encoder.encode(lesson, allowance)
  pupil = playback.play(encoded.stream, none)
  originals = lesson.strokes()
  if pupil.is_cut_short or pupil.board.strokes.size != originals.size { return false }

  for id, stroke in pupil.board.strokes {
    if stroke.is_erased == lesson.is_on_board[id] { return false }
    if stroke.is_erased { continue }

    proof has_every_point(stroke.by_index(), originals[id])
    if stroke.points() != originals[id].value { return false }
  }

  true
}

// Rules 2, 4 and 6. At any moment, the pupil has part of the teacher's board as it was after the
// events that have arrived, and the teacher made each of those before that moment.
pub fn is_never_wrong(lesson: Lesson, allowance: Allowance, moment: Seconds) -> ProofOnly<Bool> {
  claim succeeds and result

  encoded = encoder.encode(lesson, allowance)
  pupil = playback.play(encoded.stream, moment)
  spec arrived = encoded.sent.first(encoded.sent.count_at(moment))
  spec seen = arrived.messages.count(is_event)
  proof tells_so_far(encoded.sent, lesson.events, arrived.messages.size)
  proof is_never_early(arrived, lesson.events[..seen])
  proof_only(
    is_part_of(pupil.board.sketches(), board_after(lesson.events[..seen]))
      and every event in lesson.events[..seen] { event.time < moment }
  )
}

// True if a stream has a stroke or an erasure for each of the teacher's events, in the same order,
// and on time. After every message the pupil's board is part of the teacher's, and each refinement
// is of a furthest point.
pub spec fn tells(sent: Transcript, events: [Event]) -> Bool {
  decreases sent.messages.size

  last = sent.messages.last() else return events.is_empty()
  pupil = replay(sent.messages) else return false
  if not is_part_of(pupil, board_after(events)) { return false }

  earlier = sent.first(sent.messages.size - 1)
  if last is :refine(age, index, _) {
    before = replay(earlier.messages) else return false
    if not is_furthest(before, board_after(events), before.size - 1 - age, index) { return false }
  }

  if not is_event(last) { return tells(earlier, events) }

  event = events.last() else return false
  tells(earlier, events[..events.size - 1]) and is_on_time(earlier, event)
}

// True if the pupil has just the teacher's strokes and erasures, and each point that has arrived is
// the teacher's own, at its own index.
pub spec fn is_part_of(pupil: [Sketch], teacher: [Drawing]) -> Bool {
  pupil.size == teacher.size and every id, sketch in pupil {
    sketch.is_erased == teacher[id].is_erased and is_drawn_from(sketch.points, teacher[id].points)
  }
}

pub spec fn is_drawn_from(arrived: [Point?], original: [Point]) -> Bool {
  arrived.size == original.size
    and every index, point in arrived { point is none or point == original[index] }
}

// Rule 5. True if a point is missing from the pupil's board, and none is further from it.
pub spec fn is_furthest(pupil: [Sketch], teacher: [Drawing], id: Int, index: Int) -> Bool {
  worst = error_of(pupil, teacher, id, index) else return false
  every other in 0..pupil.size {
    every at in 0..pupil[other].points.size {
      if error_of(pupil, teacher, other, at) is some(error) { error <= worst } else { true }
    }
  }
}

// How far a missing point is from the line that stands in for it. It's none for any other point.
pub spec fn error_of(pupil: [Sketch], teacher: [Drawing], id: Int, index: Int) -> Distance? {
  arrived = (try pupil.get(id)).points
  original = (try teacher.get(id)).points
  if pupil[id].is_erased or not 0 <= index < arrived.size or arrived[index] is not none {
    return none
  }

  (from, to) = (sketch.last_before(arrived, index), sketch.first_after(arrived, index))
  if from < 0 or to >= original.size { return none }
  outline.error_at(original, from, index, to)
}

// True if no point of a surviving stroke is missing.
pub spec fn is_complete(pupil: [Sketch]) -> Bool {
  every sketch in pupil {
    sketch.is_erased or every point in sketch.points { point is not none }
  }
}

pub spec fn is_event(message: Message) -> Bool { message is :stroke(_, _) | :erase(_) }

// True if an event that's sent next starts in the first slot after the teacher made it, or else
// straight after the event before it. Refinements play no part in that.
pub spec fn is_on_time(earlier: Transcript, event: Event) -> Bool {
  due = (event.time.units * earlier.allowance).ceil_div(1000)
  earlier.slots() == max(due, rough_by(earlier))
}

// How many slots have ended when the last stroke or erasure is complete, or else the header.
pub spec fn rough_by(sent: Transcript) -> Int {
  decreases sent.messages.size

  last = sent.messages.last() else return sent.slots()
  if is_event(last) { sent.slots() } else { rough_by(sent.first(sent.messages.size - 1)) }
}
