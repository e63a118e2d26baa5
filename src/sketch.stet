// What each message does to the pupil's board, for claims to use. The decoder is proved to follow
// these definitions, and the encoder to choose messages that they turn into the teacher's points.
import ./geometry { Mark, Offset, Point }
import ./message { Message, Step }

// A stroke as the pupil has it, with none for each point that hasn't arrived.
pub spec data Sketch { points: List<Point?>, is_erased: Bool }

// The points that have arrived, which are the ones that are listed and drawn.
pub spec fn in_order(points: [Point?]) -> List<Point> {
  last = points.last() else return []
  in_order(points[..points.size - 1]) + if last is some(point) { [point] } else { [] }
}

// Returns none if the decoder refuses one of the messages.
pub spec fn replay(messages: [Message]) -> List<Sketch>? {
  last = messages.last() else return some([])
  after(try replay(messages[..messages.size - 1]), last)
}

// Returns none if the decoder refuses the message.
pub spec fn after(board: [Sketch], next: Message) -> List<Sketch>? {
  match next {
    :stroke(start, steps) => {
      board + [Sketch { points: try rough_points(start, steps), is_erased: false }]
    }
    :erase(age) => {
      id = board.size - 1 - age
      if id < 0 or board[id].is_erased { return none }
      board.with_item_at(id, Sketch { points: board[id].points, is_erased: true })
    }
    :refine(age, index, correction) => {
      id = board.size - 1 - age
      if id < 0 or board[id].is_erased { return none }
      point = try refined_point(board[id].points, index, correction)
      points = board[id].points.with_item_at(index, some(point))
      board.with_item_at(id, Sketch { points, is_erased: false })
    }
    :wait(_) | :end => board
  }
}

pub spec fn rough_points(start: Offset, steps: [Step]) -> List<Point?>? {
  claim if result is some(points) {
    0 < points.size <= 1 << 56 and points[0] is not none and points[points.size - 1] is not none
  }

  step = steps.last() else return some([some(try geometry.moved(geometry.origin, start))])
  before = try rough_points(start, steps[..steps.size - 1])
  pen = try geometry.moved(try before[before.size - 1], step.offset)
  if before.size + step.skipped + 1 > 1 << 56 { return none }
  before + missing(step.skipped) + [some(pen)]
}

pub spec fn missing(count: Int) -> List<Point?> {
  claim result.size == max(count, 0) and every point in result { point is none }

  if count <= 0 { [] } else { missing(count - 1) + [none] }
}

// A refinement corrects a guess that's made from the nearest points on either side.
pub spec fn refined_point(points: [Point?], index: Size, correction: Offset) -> Point? {
  if index >= points.size or points[index] is not none { return none }

  (from, to) = (last_before(points, index), first_after(points, index))
  if from < 0 or to >= points.size or to > 1 << 56 { return none }

  before = Mark { index: from, point: try points[from] }
  guess = geometry.predict(before, Mark { index: to, point: try points[to] }, index)
  geometry.moved(guess, correction)
}

// True if the points at `from` and `to` have arrived, and none between them has.
pub spec fn is_gap(points: [Point?], from: Int, to: Int) -> Bool {
  0 <= from < to < points.size
    and points[from] is not none
    and points[to] is not none
    and every index in from + 1..to { points[index] is none }
}

// Returns -1 if no point before `index` has arrived.
pub spec fn last_before(points: [Point?], index: Int) -> Int {
  require 0 <= index <= points.size
  claim -1 <= result < index and (result < 0 or points[result] is not none)
  claim every between in result + 1..index { points[between] is none }

  if index == 0 or points[index - 1] is not none {
    index - 1
  } else {
    last_before(points, index - 1)
  }
}

// Returns the stroke's size if no point after `index` has arrived.
pub spec fn first_after(points: [Point?], index: Int) -> Int {
  require 0 <= index < points.size
  claim index < result <= points.size and (result == points.size or points[result] is not none)
  claim every between in index + 1..result { points[between] is none }
  decreases points.size - index

  next = index + 1
  if next == points.size or points[next] is not none { next } else { first_after(points, next) }
}

pub proof fn start_is_accepted(messages: [Message], count: Int) {
  require replay(messages) is not none and 0 <= count <= messages.size
  claim replay(messages[..count]) is not none

  if count < messages.size { start_is_accepted(messages[..messages.size - 1], count) }
}
