// Reads a lesson, which has a line for each thing that the teacher does:
//
//     0.5 stroke 10,20 11,22 14,23
//     3 erase 1
//     4 undo
import ./geometry { Point, Points }
import ./teacher { Teacher }

pub type Thousandths = Decimal(3)

// Time since the lesson began. The limit, some 31 years, keeps counts of bytes within 64 bits.
pub type Seconds = Thousandths where 0 <= it <= 1_000_000_000

// A stroke's position in the order of sending, which counts those that an undo draws again. It
// starts at 0, though people count from 1.
pub type StrokeId = Size

// A stroke shares its points with each copy that an undo makes, however many there are.
pub type Action = draw(Frozen<Points>) | erase(StrokeId)
pub data Event { time: Seconds, action: Action }

// The events are in order of time, and each erasure is of a stroke that's on the board.
pub type Lesson {
  pub readonly events: List<Event> = [],
  pub readonly is_on_board: List<Bool> = [],  // For each stroke, after the last event.
  drawn_in: List<Size> = [],  // For each stroke, the index of the event that draws it.
}
  claim is_possible(@events)
  claim @is_on_board == board_after(@events).map(drawing => not drawing.is_erased)
  claim @drawn_in.size == @is_on_board.size and every id, at in @drawn_in {
    at < @events.size
      and @events[at].action is :draw(points)
      and points.value == board_after(@events)[id].points
  }

// A stream can't have been made from the lesson that it's shown with.
pub data WrongLesson {}

// A stroke on the teacher's board.
pub spec data Drawing { points: Points, is_erased: Bool }

pub spec fn board_after(events: [Event]) -> List<Drawing> {
  last = events.last() else return []
  board = board_after(events[..events.size - 1])
  match last.action {
    :draw(points) => board + [Drawing { points, is_erased: false }]
    :erase(id) => if id < board.size {
      board.with_item_at(id, Drawing { points: board[id].points, is_erased: true })
    } else {
      board
    }
  }
}

// True if each erasure is of a stroke that's on the board.
pub spec fn is_possible(events: [Event]) -> Bool {
  every i, event in events { can_follow(events[..i], event) }
}

pub spec fn can_follow(events: [Event], next: Event) -> Bool {
  board = board_after(events)
  if next.action is :erase(id) { id < board.size and not board[id].is_erased } else { true }
}

pub fn Lesson.new() -> Lesson {
  claim result.events.is_empty()

  Lesson {}
}

// Returns every stroke, by id, even those that are erased.
pub fn Lesson.strokes(self) -> List<Frozen<Points>> {
  claim result == board_after(@events).map(drawing => drawing.points)

  @events.filter_map(event => if event.action is :draw(points) { points } else { none })
}

pub fn Lesson.draw(edit self, time: Seconds, take points: Frozen<Points>) -> StrokeId {
  spec before = board_after(old @events)
  claim board_after(@events) == before + [Drawing { points: old points, is_erased: false }]
  claim result == before.size

  @drawn_in.push(@events.size)
  @events.push(Event { time, action: :draw(points) })
  @is_on_board.push(true)
  @is_on_board.size - 1
}

// Draws a new stroke with the same points as an earlier one.
pub fn Lesson.draw_again(edit self, time: Seconds, id: StrokeId) -> StrokeId {
  proved require id < @is_on_board.size
  spec before = board_after(old @events)
  claim board_after(@events) == before + [Drawing { points: before[id].points, is_erased: false }]
  claim result == before.size

  :draw(points) = @events[@drawn_in[id]].action else panic("that event drew the stroke")
  @draw(time, points)
}

pub fn Lesson.erase(edit self, time: Seconds, id: StrokeId) {
  proved require id < @is_on_board.size and @is_on_board[id]
  spec before = board_after(old @events)
  claim board_after(@events)
    == before.with_item_at(id, Drawing { points: before[id].points, is_erased: true })

  @events.push(Event { time, action: :erase(id) })
  @is_on_board[id] = false
}

pub table Mistake | message: Str {
  not_utf8        | "the line isn't UTF-8"
  bad_time        | "expected a time from 0 to 1000000000 seconds, with at most 3 decimal places"
  out_of_order    | "the time is earlier than the one before it"
  bad_action      | "expected `stroke`, `erase` or `undo` after the time"
  no_points       | "a stroke needs at least one point"
  bad_point       | "expected a point such as 10,-20, made of two 32-bit integers"
  no_number       | "expected the numbers of the strokes to erase, which count from 1"
  not_drawn       | "can't erase a stroke that hasn't been drawn"
  already_erased  | "can't erase a stroke that's already erased"
  bad_count       | "expected at most one count after `undo`, which is a whole number from 1 up"
  nothing_to_undo | "there's nothing to undo that far back"
}

pub data InvalidLine { line_number: Int, mistake: Mistake }

const byte_order_mark = "\u{feff}"

pub fn parse(text: [u8]) -> Lesson {
  var teacher = Teacher()
  for index, line in lines_of(text) {
    read_line(edit teacher, line) catch mistake {
      fail InvalidLine { line_number: index + 1, mistake }
    }
  }

  teacher.finish()
}

// Returns true if a file's first line, apart from comments and blank lines, is a valid stroke. It's
// given the file's first bytes, and returns none if it needs more of them.
pub fn begins_with_stroke(start: [u8], is_whole_file: Bool) -> Bool? {
  lines = lines_of(start)
  var teacher = Teacher()
  for index, line in lines {
    // A huge file may have no line ending, but one control character shows that it's no lesson.
    if index == lines.size - 1 and not is_whole_file {
      (content, _comment) = line.cut('#')
      return if content.any(byte => byte < ' ' and not byte.is_space()) { false } else { none }
    }

    // There's nothing to erase or undo yet, so only a stroke leaves an event.
    read_line(edit teacher, line) catch _ { return false }
    if not teacher.lesson.events.is_empty() { return true }
  }

  false
}

// A line ends in LF, CR LF or CR.
fn lines_of(text: [u8]) -> List<[u8]> {
  var lines = List<[u8]>()
  for piece in (text.strip_prefix(byte_order_mark) else text).split('\n') {
    for line in (piece.strip_suffix("\r") else piece).split('\r') { lines.push(line) }
  }

  lines
}

fn read_line(edit teacher: Teacher, line: [u8]) {
  (content, _comment) = line.cut('#')
  words = (content.utf8() else fail Mistake.not_utf8).words().list()
  if words.is_empty() { return }

  time = parse_time(words[0]) else fail Mistake.bad_time

  // Every line leaves an event, even one that's an undo or has been undone.
  if teacher.lesson.events.last() is some(last) and time < last.time { fail Mistake.out_of_order }

  match words[1..] {
    ["stroke", ..] => teacher.draw(time, parse_points(words[2..]))
    ["erase", ..] => read_erase(edit teacher, time, words[2..])
    ["undo", ..] => {
      count = parse_count(words[2..]) else fail Mistake.bad_count
      for _ in 0..count { teacher.undo(time) }
    }
    else => fail Mistake.bad_action
  }
}

fn read_erase(edit teacher: Teacher, time: Seconds, words: [Str]) {
  if words.is_empty() { fail Mistake.no_number }

  teacher.start_erasing()
  for word in words {
    number = word.to_int() else fail Mistake.no_number
    if number < 1 { fail Mistake.no_number }
    teacher.erase(time, number - 1)
  }
}

fn parse_points(words: [Str]) -> Points {
  points = words.map(word => parse_point(word) else fail Mistake.bad_point)
  if points.is_empty() { fail Mistake.no_points }
  points
}

// A count that's too large for a Size is still a count, and is more than any lesson can undo.
fn parse_count(words: [Str]) -> Size? {
  if words.is_empty() { return 1 }

  [word] = words else return none
  count = try word.trim_prefix("+").bytes.parse_size_clamped()
  if count >= 1 { count } else { none }
}

pub fn parse_time(word: Str) -> Seconds? { Seconds.of(try Thousandths.read(word)) }

fn parse_point(word: Str) -> Point? {
  (x, some(y)) = word.cut(',') else return none
  Point { x: try i32.of(try x.to_int()), y: try i32.of(try y.to_int()) }
}
