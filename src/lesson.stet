// A lesson, as the strokes and erasures that are to be sent. lesson_file.stet reads one from text.
import ./geometry { Points }

pub type Thousandths = Decimal(3)

// Time since the lesson began. The limit, some 31 years, keeps counts of bytes within 64 bits.
pub type Seconds = Thousandths where 0 <= it <= 1_000_000_000

// A stroke's position in the order of sending, which counts those that an undo draws again. It
// starts at 0, though people count from 1.
pub type StrokeId = Size

// A stroke shares its points with each copy that an undo makes, however many there are.
pub type Action = draw(Frozen<Points>) | erase(StrokeId)
pub data Event { time: Seconds, action: Action }

// The events are in order of time, and each erasure is of a stroke that's on the board.
pub type Lesson {
  pub readonly events: List<Event> = [],
  pub readonly is_on_board: List<Bool> = [],  // For each stroke, after the last event.
  drawn_in: List<Size> = [],  // For each stroke, the index of the event that draws it.
}
  claim is_possible(@events)
  claim @is_on_board == board_after(@events).map(drawing => not drawing.is_erased)
  claim @drawn_in.size == @is_on_board.size and every id, at in @drawn_in {
    at < @events.size
      and @events[at].action is :draw(points)
      and points.value == board_after(@events)[id].points
  }

// A stream can't have been made from the lesson that it's shown with.
pub data WrongLesson {}

// A stroke on the teacher's board.
pub spec data Drawing { points: Points, is_erased: Bool }

pub spec fn board_after(events: [Event]) -> List<Drawing> {
  last = events.last() else return []
  board = board_after(events[..events.size - 1])
  match last.action {
    :draw(points) => board + [Drawing { points, is_erased: false }]
    :erase(id) => if id < board.size {
      board.with_item_at(id, Drawing { points: board[id].points, is_erased: true })
    } else {
      board
    }
  }
}

// True if each erasure is of a stroke that's on the board.
pub spec fn is_possible(events: [Event]) -> Bool {
  every i, event in events { can_follow(events[..i], event) }
}

pub spec fn can_follow(events: [Event], next: Event) -> Bool {
  board = board_after(events)
  if next.action is :erase(id) { id < board.size and not board[id].is_erased } else { true }
}

pub fn Lesson.new() -> Lesson {
  claim result.events.is_empty()

  Lesson {}
}

// Returns every stroke, by id, even those that are erased.
pub fn Lesson.strokes(self) -> List<Frozen<Points>> {
  claim result == board_after(@events).map(drawing => drawing.points)

  @events.filter_map(event => if event.action is :draw(points) { points } else { none })
}

pub fn Lesson.draw(edit self, time: Seconds, take points: Frozen<Points>) -> StrokeId {
  spec before = board_after(old @events)
  claim board_after(@events) == before + [Drawing { points: old points, is_erased: false }]
  claim result == before.size

  @drawn_in.push(@events.size)
  @events.push(Event { time, action: :draw(points) })
  @is_on_board.push(true)
  @is_on_board.size - 1
}

// Draws a new stroke with the same points as an earlier one.
pub fn Lesson.draw_again(edit self, time: Seconds, id: StrokeId) -> StrokeId {
  proved require id < @is_on_board.size
  spec before = board_after(old @events)
  claim board_after(@events) == before + [Drawing { points: before[id].points, is_erased: false }]
  claim result == before.size

  :draw(points) = @events[@drawn_in[id]].action else panic("that event drew the stroke")
  @draw(time, points)
}

pub fn Lesson.erase(edit self, time: Seconds, id: StrokeId) {
  proved require id < @is_on_board.size and @is_on_board[id]
  spec before = board_after(old @events)
  claim board_after(@events)
    == before.with_item_at(id, Drawing { points: before[id].points, is_erased: true })

  @events.push(Event { time, action: :erase(id) })
  @is_on_board[id] = false
}
