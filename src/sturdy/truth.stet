// What a sturdy stream's facts say about the teacher's board, for claims to use. The transmitter is
// proved to send only true ones, and the pupil to make a right board of any that they hear.
import ../geometry { Mark, Point }
import ../lesson { Drawing }
import ./fact { Fact }

pub spec fn is_true(told: Fact, board: [Drawing]) -> Bool {
  match told {
    :idle => true
    :tally(tally) | :end(tally) => {
      tally.drawn == board.size and tally.surviving == board.count(drawing => not drawing.is_erased)
    }
    :gone(first, last) => last < board.size and every id in first..last + 1 { board[id].is_erased }
    :shape(id, shape) => {
      survives(board, id)
        and are_of(shape.marks, board[id].points)
        and (not shape.is_last
          or shape.marks[shape.marks.size - 1].index + 1 == board[id].points.size)
    }
    :points(id, marks) => survives(board, id) and are_of(marks, board[id].points)
  }
}

pub spec fn survives(board: [Drawing], id: Int) -> Bool {
  0 <= id < board.size and not board[id].is_erased
}

// True if each point is the teacher's own, at its own index.
pub spec fn are_of(marks: [Mark], points: [Point]) -> Bool {
  every mark in marks {
    mark.index < points.size and points[mark.index] == mark.point
  }
}

// True if a board can become another, by any number of strokes and erasures.
pub spec fn leads_to(before: [Drawing], after: [Drawing]) -> Bool {
  before.size <= after.size and every id, drawing in before {
    after[id].points == drawing.points and (after[id].is_erased or not drawing.is_erased)
  }
}

// True if a fact is true of the later board, and tells of every way in which it differs.
pub spec fn tells(told: Fact, before: [Drawing], after: [Drawing]) -> Bool {
  is_true(told, after) and leads_to(before, after) and every id in 0..after.size {
    if id >= before.size {
      told is :shape(drawn, shape) and drawn == id and shape.earlier == 0 and shape.is_last
    } else {
      after[id].is_erased == before[id].is_erased
        or told is :gone(first, last) and first <= id <= last
    }
  }
}
