import ./lesson { Event }
import ./model { spelled }

test "reads strokes and erasures, around comments and blank lines" {
  lesson = parse("\u{feff}# Sums\r\n0.5 stroke 1,2\t-3,4 # a dash\r\n\n2 stroke 5,6\n2 erase 2 1")
  expect lesson.events == [
    Event { time: 0.5, action: :draw(Frozen.of([Point { x: 1, y: 2 }, Point { x: -3, y: 4 }])) },
    Event { time: 2, action: :draw(Frozen.of([Point { x: 5, y: 6 }])) },
    Event { time: 2, action: :erase(1) },
    Event { time: 2, action: :erase(0) },
  ]
}

test "a comment doesn't swallow the lines after it when they end in CR" {
  expect parse("# Sums\r0 stroke 1,1\r1 stroke 2,2\r").events.size == 2
}

table Ending | bytes: Str {
  lf         | "\n"
  cr_lf      | "\r\n"
  cr         | "\r"
}

// Each line has a stroke, a comment or both.
data Line { stroke: Points?, comment: List<u8>?, ending: Ending }

test "every line is read and counted, whatever its comment and however it ends" (
  lines: List<Line>,
) {
  var text = List<u8>(), events = List<Event>()
  for line in lines {
    if line.stroke is some(points) {
      text.extend("1 stroke " + spelled(points))
      events.push(Event { time: 1, action: :draw(Frozen.of(points)) })
    }

    if line.comment is not none or line.stroke is none {
      text.push('#')
      text.extend((line.comment else []).filter(byte => byte != '\r' and byte != '\n'))
    }

    text.extend(line.ending.bytes)
  }

  expect parse(text).events == events
  expect parse(concat([text, "1 wipe"])) fails InvalidLine {
    line_number: lines.size + 1,
    mistake: :bad_action,
  }
}

test "accepts an empty lesson, and the ends of every range" {
  expect parse("").events.is_empty()
  expect parse("1000000000 stroke -2147483648,2147483647").events.size == 1
}

// Returns what's wrong with a line that follows the drawing of stroke 1 at 5 s.
fn mistake_in(line: [u8]) -> Mistake? {
  _ = parse(concat(["5 stroke 0,0\n", line])) catch e {
    if e.line_number != 2 { panic("the first line is valid") }
    return e.mistake
  }

  none
}

test mistake_in {
  "5 erase 1"                   => none
  [0xff]                        => :not_utf8
  "soon stroke 1,1"             => :bad_time
  "-1 stroke 1,1"               => :bad_time
  "6.0001 stroke 1,1"           => :bad_time
  "1000000000.001 stroke 1,1"   => :bad_time
  "4.999 stroke 1,1"            => :out_of_order
  "6"                           => :bad_action
  "6 draw 1,1"                  => :bad_action
  "6 stroke"                    => :no_points
  "6 stroke 1"                  => :bad_point
  "6 stroke 1,2,3"              => :bad_point
  "6 stroke 1.5,2"              => :bad_point
  "6 stroke 2147483648,0"       => :bad_point
  "6 erase"                     => :no_number
  "6 erase 0"                   => :no_number
  "6 erase all"                 => :no_number
  "6 erase 2"                   => :not_drawn
  "6 erase 1 1"                 => :already_erased
  "5 undo # a slip"             => none
  "4.999 undo"                  => :out_of_order
  "6.0001 undo"                 => :bad_time
  "undo"                        => :bad_time
  "6 undo 1# a slip"            => none
  "6 undo +01"                  => none
  "6 undo 2"                    => :nothing_to_undo
  "6 undo 99999999999999999999" => :nothing_to_undo
  "6 undo 0"                    => :bad_count
  "6 undo -1"                   => :bad_count
  "6 undo ++1"                  => :bad_count
  "6 undo 1.0"                  => :bad_count
  "6 undo all"                  => :bad_count
  "6 undo 1 1"                  => :bad_count
  "6 undo 2 lines"              => :bad_count
}
