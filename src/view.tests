import ./braille
import ./encoder
import ./geometry { Point }
import ./lesson_file
import ./listing
import ./svg

// At 1 byte a second, the strokes have arrived by 10 s and 16 s. The first is erased by 21 s, when
// it has had one refinement.
const text = """
  0 stroke 0,0 100,2 200,0 300,9 400,0
  0 stroke 0,0 200,8 400,0
  20 erase 1
  """

fn sample_stream() -> List<u8> { encoder.encode(lesson_file.parse(text), 1).stream }

fn errors(moment: Seconds?, known: Lesson?) -> List<Text> {
  at(sample_stream(), moment, known).strokes.map(stroke => {
    "{stroke.id}: {stroke.error}{if stroke.is_lower_bound { " or more" } else { "" }}"
  })
}

test "with the lesson, each error is the true one" {
  known = lesson_file.parse(text)
  expect errors(9.999, known).is_empty()
  expect errors(16, known) == ["0: 9.00", "1: 8.00"]
  expect errors(20, known) == ["0: 6.00", "1: 8.00"]
  expect errors(21, known) == ["1: 8.00"]
  expect errors(none, known) == ["1: 0.00"]
}

test "without it, a stroke that the stream never finishes only has a lower bound" {
  expect errors(16, none) == ["0: 9.00 or more", "1: 8.00"]
  expect errors(20, none) == ["0: 0.00 or more", "1: 8.00"]
}

fn lag_at(moment: Seconds?) -> Lag? { at(sample_stream(), moment, lesson_file.parse(text)).lag }

test lag_at {
  0      => Lag { strokes: 2, erasures: 0 }
  10     => Lag { strokes: 1, erasures: 0 }
  19.999 => Lag { strokes: 0, erasures: 0 }
  20     => Lag { strokes: 0, erasures: 1 }
  21     => Lag { strokes: 0, erasures: 0 }
}

test "the caption owns up to one unknown error among known ones, and to a late erasure alone" {
  expect listing.caption(at(sample_stream(), 20, none))
    == ["At 20.000 s, after 20 bytes: 2 strokes, 5/8 points, error at least 8.00"]
  expect listing.caption(at(sample_stream(), 20, lesson_file.parse(text))) == [
    "At 20.000 s, after 20 bytes: 2 strokes, 5/8 points, error 8.00",
    "Still to arrive: 0 strokes and 1 erasure",
  ]
}

test "a stream that's cut short is measured against all of its lesson" {
  view = at(sample_stream()[..12], none, lesson_file.parse(text))
  expect view.is_cut_short and view.lag == Lag { strokes: 1, erasures: 1 }
  expect view.strokes.map(stroke => stroke.error) == [9]
}

test "the frame is the same at every moment" {
  expect at(sample_stream(), each(0, 16, 99), none).frame
    == Bounds { low: Point { x: 0, y: 0 }, high: Point { x: 400, y: 9 } }
}

test "another lesson is refused" {
  other = each(
    "",
    text + "\n30 stroke 1,1",
    text.replace("200,8", "200,7"),
    text.replace("200,8 ", ""),
    text.replace("erase 1", "erase 2"),
    text.replace("0 stroke", "19 stroke"),
  )
  expect at(sample_stream(), 16, lesson_file.parse(other)) fails WrongLesson {}
}

test "even a stream that's cut short can't have an erasure that its lesson lacks" {
  other = lesson_file.parse(text.replace("20 erase 1", ""))
  expect at(sample_stream()[..21], none, other) fails WrongLesson {}
}

test "a lesson that ends with the same board is refused if it got there another way" {
  sent = "0 stroke 1,1\n1 stroke 2,2\n10 erase 1\n20 erase 2"
  other = each(
    "0 stroke 1,1\n1 stroke 2,2\n10 erase 2\n20 erase 1",
    "0 stroke 1,1\n0.5 erase 1\n1 stroke 2,2\n20 erase 2",
    "0 stroke 1,1\n1 stroke 2,2\n50 erase 1\n60 erase 2",
    "0 stroke 1,1\n8 stroke 2,2\n10 erase 1\n20 erase 2",
  )
  stream = encoder.encode(lesson_file.parse(sent), 10).stream
  expect at(stream, 15, lesson_file.parse(other)) fails WrongLesson {}
}

test "a pupil may have an erasure at the moment that it's made, and no sooner" {
  expect at(sample_stream(), none, lesson_file.parse(text.replace("20 erase", "21 erase"))) succeeds
  expect at(
    sample_stream(),
    none,
    lesson_file.parse(text.replace("20 erase", "21.001 erase")),
  ) fails WrongLesson {}
}

// Returns true if the stream was shown, and false if it was refused.
fn is_shown(stream: [u8], moment: Seconds?, known: Lesson?) -> Bool {
  seen = at(stream, moment, known) catch _ { return false }
  caption = listing.caption(seen)[0]
  for output in [listing.list(seen), braille.draw(seen, 10), svg.draw(seen)] {
    expect output.contains(caption)
  }

  true
}

test "a stream with any one byte changed is shown or refused, whatever the moment" {
  var stream = sample_stream()
  position = each(0..stream.size)
  for byte in 0..256 {
    stream[position] = u8(byte)
    is_valid = is_shown(stream, none, none)
    expect is_shown(stream, 16, none) == is_valid
    expect not is_shown(stream, 16, lesson_file.parse(text)) or is_valid
  }
}
