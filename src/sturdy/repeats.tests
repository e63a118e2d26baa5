import ../geometry { Point }
import ./frame

// Draws a stroke of `size` points, of which just the first `main - 1` and the last are main ones.
fn draw(edit out: Transmitter, size: Size, main: Size) {
  points = List.filled_by(size, i => Point { x: i32(i), y: 0 })
  out.draw(points, List.filled_by(main, i => if i == main - 1 { size - 1 } else { i }))
}

fn dots(count: Size) -> Transmitter {
  var out = Transmitter(20)
  for _ in 0..count { draw(edit out, 1, 1) }
  out
}

// Describes what has been sent from a slot on.
fn sent_from(out: Transmitter, start: Size) -> Text {
  var lines = List<Text>(), slot = start
  while frame.read(out.bytes, slot) is some(found) {
    slot += found.size
    lines.push(match found.fact {
      :idle | :end(_) => "other"
      :tally(tally) => "{tally.surviving} of {tally.drawn}"
      :gone(first, last) => "gone {first}-{last}"
      :shape(id, shape) => if shape.earlier == 0 and shape.is_last {
        "shape {id}"
      } else {
        "shape {id} {shape.earlier}+{shape.marks.size}"
      }
      :points(id, marks) => "points {id} {marks[0].index}+{marks.size}"
    })
  }

  expect slot == out.bytes.size
  lines.join(", ")
}

fn rest_of(round: Round, edit out: Transmitter) -> Text {
  var going = copy round
  start = out.bytes.size
  while not going.is_over { expect going.step(edit out, none) }
  sent_from(out, start)
}

test "a round has each survivor's shape, each run of erased strokes, and tallies" {
  var out = dots(14)
  for id in [0, 1, 5, 12, 13] { out.erase(id) }
  expect rest_of(Round(out), edit out)
    == "gone 0-1, shape 2, shape 3, shape 4, gone 5-5, shape 6, "
      + "shape 7, shape 8, shape 9, shape 10, 9 of 14, shape 11, gone 12-13, 9 of 14"

  var empty = dots(0)
  expect rest_of(Round(empty), edit empty) == "0 of 0"
}

test "a round follows the board as it changes, but doesn't chase new strokes" {
  var out = dots(3), round = Round(out)
  expect round.step(edit out, none)
  out.erase(1)
  draw(edit out, 1, 1)
  expect rest_of(round, edit out) == "gone 1-1, shape 2, 3 of 4"
}

test "a shape that doesn't fit goes in parts, unless it's erased first" {
  var out = dots(0)
  draw(edit out, 9, 9)
  draw(edit out, 3, 3)

  var round = Round(out)
  start = out.bytes.size
  expect not round.step(edit out, start + 9) and out.bytes.size == start
  expect round.step(edit out, start + 15) and sent_from(out, start) == "shape 0 0+3"
  if each(false, true) {
    out.erase(0)
    expect rest_of(round, edit out) == "gone 0-0, shape 1, 1 of 2"
  } else {
    expect rest_of(round, edit out) == "shape 0 3+6, shape 1, 2 of 2"
  }
}

test "a review has the surviving strokes' finer points in turn, as many as fit" {
  var out = dots(1)
  for size in [22, 9, 9, 3] { draw(edit out, size, 2) }
  out.erase(2)

  var review = Review(out), start = out.bytes.size
  expect not review.step(edit out, start + 7)
  expect review.step(edit out, start + 11)
  for _ in 0..2 { expect review.step(edit out, none) }
  expect review.step(edit out, out.bytes.size + 8)
  expect sent_from(out, start) == "points 1 1+2, points 1 3+16, points 1 19+2, points 3 1+1"

  out.erase(3)
  draw(edit out, 9, 2)
  start = out.bytes.size
  while not review.is_over(out) { expect review.step(edit out, none) }
  expect sent_from(out, start) == "points 4 1+1"
}
