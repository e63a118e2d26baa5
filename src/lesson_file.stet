// Reads a lesson, which has a line for each thing that the teacher does:
//
//     0.5 stroke 10,20 11,22 14,23
//     3 erase 1
//     4 undo
import ./geometry { Point, Points }
import ./lesson { Lesson, Seconds, Thousandths }
import ./mistake { Mistake }
import ./teacher { Teacher }

pub data InvalidLine { line_number: Int, mistake: Mistake }

const byte_order_mark = "\u{feff}"

pub fn parse(text: [u8]) -> Lesson {
  var teacher = Teacher()
  for index, line in lines_of(text) {
    read_line(edit teacher, line) catch mistake {
      fail InvalidLine { line_number: index + 1, mistake }
    }
  }

  teacher.finish()
}

// Returns true if a file's first line, apart from comments and blank lines, is a valid stroke. It's
// given the file's first bytes, and returns none if it needs more of them.
pub fn begins_with_stroke(start: [u8], is_whole_file: Bool) -> Bool? {
  lines = lines_of(start)
  var teacher = Teacher()
  for index, line in lines {
    // A huge file may have no line ending, but one control character shows that it's no lesson.
    if index == lines.size - 1 and not is_whole_file {
      (content, _comment) = line.cut('#')
      return if content.any(byte => byte < ' ' and not byte.is_space()) { false } else { none }
    }

    // There's nothing to erase or undo yet, so only a stroke leaves an event.
    read_line(edit teacher, line) catch _ { return false }
    if not teacher.lesson.events.is_empty() { return true }
  }

  false
}

// A line ends in LF, CR LF or CR.
fn lines_of(text: [u8]) -> List<[u8]> {
  var lines = List<[u8]>()
  for piece in (text.strip_prefix(byte_order_mark) else text).split('\n') {
    for line in (piece.strip_suffix("\r") else piece).split('\r') { lines.push(line) }
  }

  lines
}

fn read_line(edit teacher: Teacher, line: [u8]) {
  (content, _comment) = line.cut('#')
  words = (content.utf8() else fail Mistake.not_utf8).words().list()
  if words.is_empty() { return }

  time = parse_time(words[0]) else fail Mistake.bad_time

  // Every line leaves an event, even one that's an undo or has been undone.
  if teacher.lesson.events.last() is some(last) and time < last.time { fail Mistake.out_of_order }

  match words[1..] {
    ["stroke", ..] => teacher.draw(time, parse_points(words[2..]))
    ["erase", ..] => read_erase(edit teacher, time, words[2..])
    ["undo", ..] => {
      count = parse_count(words[2..]) else fail Mistake.bad_count
      for _ in 0..count { teacher.undo(time) }
    }
    else => fail Mistake.bad_action
  }
}

fn read_erase(edit teacher: Teacher, time: Seconds, words: [Str]) {
  if words.is_empty() { fail Mistake.no_number }

  teacher.start_erasing()
  for word in words {
    number = word.to_int() else fail Mistake.no_number
    if number < 1 { fail Mistake.no_number }
    teacher.erase(time, number - 1)
  }
}

fn parse_points(words: [Str]) -> Points {
  points = words.map(word => parse_point(word) else fail Mistake.bad_point)
  if points.is_empty() { fail Mistake.no_points }
  points
}

// A count that's too large for a Size is still a count, and is more than any lesson can undo.
fn parse_count(words: [Str]) -> Size? {
  if words.is_empty() { return 1 }

  [word] = words else return none
  count = try word.trim_prefix("+").bytes.parse_size_clamped()
  if count >= 1 { count } else { none }
}

pub fn parse_time(word: Str) -> Seconds? { Seconds.of(try Thousandths.read(word)) }

fn parse_point(word: Str) -> Point? {
  (x, some(y)) = word.cut(',') else return none
  Point { x: try i32.of(try x.to_int()), y: try i32.of(try y.to_int()) }
}
