import random
import ./encoder
import ./lag { Lag }
import ./lesson { Event }
import ./lesson_file { InvalidLine }
import ./link
import ./model { Walk, spelled }
import ./sturdy/broadcast
import ./sturdy/outages { Outage, Outages }
import ./view { View }

// The lines follow three dots, which are drawn by 3 s.
fn events_of(lines: [Str]) -> List<Event> {
  lesson_file.parse("1 stroke 1,1\n2 stroke 2,2\n3 stroke 3,3\n" + lines.join("\n")).events
}

test "undoing a stroke erases it, and a second undo goes further back" {
  expect events_of(["4 undo", "", "# and again", "5 undo"]) == events_of(["4 erase 3", "5 erase 2"])
}

test "an undone stroke's number isn't used again" {
  expect events_of(["4 undo", "5 stroke 4,4", "6 erase 4"])
    == events_of(["4 erase 3", "5 stroke 4,4", "6 erase 4"])
  expect events_of(["4 undo", "5 stroke 4,4", "6 erase 3"]) fails InvalidLine {
    line_number: 6,
    mistake: :already_erased,
  }
}

test "undoing an erasure draws all of that line's strokes again, in order, and no others" {
  expect events_of(["4 erase 2", "4 erase 3 1", "5 undo"])
    == events_of(["4 erase 2 3 1", "5 stroke 1,1", "5 stroke 3,3"])
}

test "a stroke that's brought back keeps its number in the lesson, and takes no other" {
  expect events_of(["4 erase 1", "5 undo", "6 stroke 4,4", "7 erase 4", "8 erase 1"])
    == events_of(["4 erase 1", "5 stroke 1,1", "6 stroke 4,4", "7 erase 5", "8 erase 4"])
  expect events_of(["4 erase 1", "5 undo", "6 erase 4"]) fails InvalidLine {
    line_number: 6,
    mistake: :not_drawn,
  }
}

test "undoing a stroke that was brought back erases its copy" {
  expect events_of(["4 erase 3", "5 undo", "6 undo"])
    == events_of(["4 erase 3", "5 stroke 3,3", "6 erase 4"])
}

test "an undo doesn't turn the clock back" {
  expect events_of(["5 undo", "4 stroke 4,4"]) fails InvalidLine {
    line_number: 5,
    mistake: :out_of_order,
  }
}

test "there's no redo, and nothing to undo before the first line" {
  expect events_of(["4 undo", "4 undo", "4 undo", "4 undo"]) fails InvalidLine {
    line_number: 7,
    mistake: :nothing_to_undo,
  }

  expect lesson_file.parse("0 undo") fails InvalidLine { line_number: 1, mistake: :nothing_to_undo }
}

test "a count is the same as that many undos" {
  count = each(1..=6)
  lines = "4 erase 1 2\n5 stroke 4,4\n6 erase 4"
  expect events_of([lines, "7 undo {count}"]) == events_of([lines, "7 undo\n".repeat(count)])
}

// ## Against a board that keeps a copy of itself from before each line

data Model {
  text: Text = "",
  strokes: List<Points> = [],
  shown: List<Int> = [],  // By their numbers, from 1.
  earlier: List<List<Int>> = [],
  pictures: List<List<Text>> = [],  // After each line. Line N is at N seconds.
}

fn Model.draw(edit self, edit rng: random.Rng) -> Text {
  walk = Walk { seed: u16(rng.below(1 << 16)), size: 1 + rng.below(8), stride: :handwriting }
  @earlier.push(@shown)
  @strokes.push(walk.points())
  @shown.push(@strokes.size)
  "stroke {spelled(walk.points())}"
}

fn Model.erase(edit self, edit rng: random.Rng) -> Text {
  @earlier.push(@shown)
  var line = "erase"
  for _ in 0..=rng.below(@shown.size) { line.add(" {@shown.remove(rng.below(@shown.size))}") }
  line
}

fn Model.undo(edit self, edit rng: random.Rng) -> Text {
  count = if rng.below(4) == 0 { 1 + rng.below(@earlier.size) } else { 1 }
  @shown = @earlier[@earlier.size - count]
  @earlier.truncate(@earlier.size - count)
  if count == 1 { "undo" } else { "undo {count}" }
}

fn Model.add_line(edit self, edit rng: random.Rng) {
  line = match rng.below(4) {
    0 if not @earlier.is_empty() => @undo(edit rng)
    1 if not @shown.is_empty() => @erase(edit rng)
    else => @draw(edit rng)
  }

  @pictures.push(@shown.map(number => spelled(@strokes[number - 1])).sorted())
  @text.add("{@pictures.size} {line}\n")
}

const line_count = 40

fn generated(seed: u16) -> Model {
  var rng = random.new(seed), board = Model {}
  for _ in 0..line_count { board.add_line(edit rng) }
  board
}

fn expect_picture(seen: View, picture: List<Text>) {
  expect seen.strokes.map(stroke => spelled(stroke.points)).sorted() == picture
  expect seen.lag == Lag { strokes: 0, erasures: 0 }
  expect not seen.is_catching_up and not seen.is_cut_short
}

test "on a fast link, the pupil's board looks like the teacher's after every line" (seed: u16) {
  board = generated(seed)
  known = lesson_file.parse(board.text)
  stream = encoder.encode(known, 10_000).stream
  for index, picture in board.pictures {
    expect_picture(view.at(stream, lesson_file.parse_time("{index + 1}.999"), known), picture)
  }
}

test "on a slow link, the pupil's board ends like the teacher's, even after an outage" (
  seed: u16,
  rate: u8,
  start: u8,
) {
  board = generated(seed)
  (known, picture) = (lesson_file.parse(board.text), board.pictures[line_count - 1])
  allowance = 1 + Int(rate)
  expect_picture(view.at(encoder.encode(known, allowance).stream, none, known), picture)

  sent = broadcast.encode(known, allowance, 25)
  outage = Outage {
    from: link.time_after(sent.exact_by * start / 300, allowance),
    to: link.time_after(sent.exact_by, allowance),
  }

  expect_picture(view.at(sent.stream, none, known), picture)
  expect_picture(view.at(sent.stream, none, known, Outages { all: [outage] }), picture)
}

test "undoing every line that's left clears the board, and one more is refused" (seed: u16) {
  board = generated(seed)
  left = board.earlier.size
  expect left == 0 or not lesson_file.parse("{board.text}99 undo {left}").is_on_board.has(true)
  expect lesson_file.parse("{board.text}99 undo {left + 1}") fails InvalidLine {
    line_number: line_count + 1,
    mistake: :nothing_to_undo,
  }
}
