// Turns a lesson into a stream, by deciding what the link carries next. Strokes and erasures go as
// soon as they can, and refinements only get slots that would otherwise be idle.
part proofs/encoder

import ./backlog { Backlog, Flaw }
import ./geometry { Mark, Point, Points }
import ./lesson { Drawing, Event, Lesson, StrokeId, board_after }
import ./link { Allowance, Slot }
import ./message { Message, Step }
import ./outline { Gap }
import ./rules
import ./sender { Sender }
import ./sketch { Sketch, replay }
import ./transcript { Transcript }

pub data Encoded {
  stream: List<u8>,
  rough_by: Int,                // How many slots it takes for every stroke and erasure to arrive.
  exact_by: Int,                // How many it takes for every refinement to arrive as well.
  sent: ProofOnly<Transcript>,  // The messages that the stream is made of.
}

type Encoder {
  sender: Sender,
  allowance: Allowance,
  originals: List<Frozen<Points>> = [],  // The strokes that have been sent, by id.

  // Every gap on the pupil's board. An erased stroke's gaps stay until they reach the front.
  backlog: Backlog,

  // The events that have been sent, and the board that a pupil has made of the stream so far.
  delivered: ProofOnly<List<Event>> = proof_only([]),
  pupil: ProofOnly<List<Sketch>> = proof_only([]),
}
  // The stream so far keeps the rules.
  claim @sender.sent.allowance == @allowance and rules.tells(@sender.sent, @delivered)
  claim every message in @sender.sent.messages { message is not :end }

  // What the encoder remembers is true of the teacher's board and of the pupil's.
  claim replay(@sender.sent.messages) == @pupil
    and rules.is_part_of(@pupil, board_after(@delivered))
  claim @originals == board_after(@delivered).map(drawing => drawing.points)
  claim @sender.is_on_board.size == @pupil.size
    and every id, stroke in @pupil { @sender.is_on_board[id] != stroke.is_erased }
  claim is_backlog_of(@backlog, @pupil, @originals)

pub fn encode(lesson: Lesson, allowance: Allowance) -> Encoded {
  claim never panics
  claim terminates

  // The stream keeps the rules after every message, and at the end nothing is missing.
  claim result.stream == result.sent.bytes() and result.sent.allowance == allowance
  claim rules.tells(result.sent, lesson.events)
  claim result.sent.is_playable()
  claim replay(result.sent.messages) is some(pupil) and rules.is_complete(pupil)
  claim result.rough_by == rules.rough_by(result.sent)

  var encoder = Encoder { sender: Sender(allowance), allowance, backlog: Backlog() }
  for done, event in lesson.events {
    invariant encoder.allowance == allowance and encoder.delivered == lesson.events[..done]
    invariant encoder.sender.slot == rules.rough_by(encoder.sender.sent)

    encoder.deliver(event)
  }

  rough_by = encoder.sender.slot
  encoder.refine(none)

  var sender = take encoder.sender
  exact_by = sender.slot
  sender.send(:end)

  Encoded { stream: sender.bytes, rough_by, exact_by, sent: sender.sent }
}

// Sends a stroke's rough shape or an erasure, as soon as it's due and the link is free.
fn Encoder.deliver(edit self, event: Event) {
  proved require @sender.slot == rules.rough_by(@sender.sent)
  proved require lesson.can_follow(@delivered, event)
  claim @sender.slot == rules.rough_by(@sender.sent)
  claim @delivered == old @delivered + [event] and @allowance == old @allowance

  // A new stroke arrives as its main points, and no others.
  claim if event.action is :draw(points) {
    @pupil.last() is some(stroke) and stroke.points == only_at(points, outline.main_points(points))
  }

  @fill_until(link.first_slot_from(event.time, @allowance))
  @delivered = proof_only(@delivered + [event])
  match event.action {
    :draw(points) => {
      id = @originals.size
      main_points = outline.main_points(points)
      @sender.send(rough_shape(points, main_points))
      @pupil =
        proof_only(@pupil + [Sketch { points: only_at(points, main_points), is_erased: false }])
      @originals.push(points)
      @backlog.add_gaps(id, points, main_points)
    }
    :erase(id) => {
      @sender.send(:erase(@sender.age_of(id)))
      @pupil =
        proof_only(@pupil.with_item_at(id, Sketch { points: @pupil[id].points, is_erased: true }))
    }
  }
}

// Spends the slots before `due` on refinements, and waits out any that are left over.
fn Encoder.fill_until(edit self, due: Slot) {
  // The link is free exactly when it would have been with no refinements at all.
  claim @sender.slot == max(old @sender.slot, due)
  claim only_polished(old self, self)

  @refine(due)
  @sender.wait_until(due)
}

// Sends refinements, worst first, until there are none or the next would run into slot `due`.
fn Encoder.refine(edit self, due: Slot?) {
  claim old @sender.slot <= @sender.slot
  claim if due is some(slot) { @sender.slot <= max(old @sender.slot, slot) }
  claim only_polished(old self, self)
  claim due is not none or rules.is_complete(@pupil)

  while @backlog.worst() is some(worst) {
    decreases @backlog.point_count()

    Flaw { id, gap } = worst
    if not @sender.is_on_board[id] {
      @backlog.remove_worst()
      continue
    }

    proof worst_is_furthest(@backlog, @pupil, board_after(@delivered), @originals, worst)
    next: Message = :refine(@sender.age_of(id), gap.furthest, correction(@originals[id], gap))
    if due is some(slot) and not @sender.has_room(next, slot) { return }

    @send_worst(worst, next)
  }
}

// Sends the refinement of the gap at the front of the backlog, which splits it in two.
fn Encoder.send_worst(edit self, worst: Flaw, next: Message) {
  proved require @backlog.flaws().first() == worst
  proved require rules.is_furthest(@pupil, board_after(@delivered), worst.id, worst.gap.furthest)
  proved require worst.id < @sender.is_on_board.size and @sender.is_on_board[worst.id]
  proved require next is :refine(age, index, offset)
    and age + worst.id + 1 == @originals.size
    and index == worst.gap.furthest
    and sketch.refined_point(@pupil[worst.id].points, index, offset) == @originals[worst.id][index]
  claim only_polished(old self, self)
  claim @sender.slot == old @sender.slot + message.message_bytes(next).size
  claim @backlog.point_count() < (old self).backlog.point_count()

  Flaw { id, gap } = worst
  @sender.send(next)
  spec points = @pupil[id].points.with_item_at(gap.furthest, some(@originals[id][gap.furthest]))
  @pupil = proof_only(@pupil.with_item_at(id, Sketch { points, is_erased: false }))
  @backlog.remove_worst()
  @backlog.add_gaps(id, @originals[id], [gap.from, gap.furthest, gap.to])
}

fn rough_shape(points: Points, main_points: [Size]) -> Message {
  proved require outline.spans(main_points, points.size)

  // The pupil gets each main point at its own index, and no others.
  claim result is :stroke(first, moves)
    and sketch.rough_points(first, moves) == only_at(points, main_points)

  start = geometry.offset(geometry.origin, points[0])
  var steps = List<Step>()
  for i in 1..main_points.size {
    invariant sketch.rough_points(start, steps)
      == only_at(points, main_points)[..main_points[i - 1] + 1]

    (from, to) = (main_points[i - 1], main_points[i])
    steps.push(Step { skipped: to - from - 1, offset: geometry.offset(points[from], points[to]) })
  }

  :stroke(start, steps)
}

// Returns the move from where the pupil would guess that a gap's furthest point is to where it is.
fn correction(points: Points, gap: Gap) -> geometry.Offset {
  proved require gap.to < points.size
  claim never panics

  // A pupil who has the gap's ends, and nothing between them, gets the teacher's own point.
  claim every arrived: List<Point?> {
    if rules.is_drawn_from(arrived, points) and sketch.is_gap(arrived, gap.from, gap.to) {
      sketch.refined_point(arrived, gap.furthest, result) == points[gap.furthest]
    }
  }

  before = Mark { index: gap.from, point: points[gap.from] }
  after = Mark { index: gap.to, point: points[gap.to] }
  geometry.offset(geometry.predict(before, after, gap.furthest), points[gap.furthest])
}
