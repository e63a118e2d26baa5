import ./braille
import ./encoder
import ./geometry { Point }
import ./lesson_file
import ./listing
import ./svg

// At 1 byte a second, the strokes have arrived by 10 s and 16 s. The first is erased by 21 s, when
// it has had one refinement.
pub const text = """
  0 stroke 0,0 100,2 200,0 300,9 400,0
  0 stroke 0,0 200,8 400,0
  20 erase 1
  """

pub fn sample_stream() -> List<u8> { encoder.encode(lesson_file.parse(text), 1).stream }

fn errors(moment: Seconds?, known: Lesson?) -> List<Text> {
  at(sample_stream(), moment, known).strokes.map(stroke => {
    "{stroke.id}: {stroke.error}{if stroke.is_lower_bound { " or more" } else { "" }}"
  })
}

test "with the lesson, each error is the true one" {
  known = lesson_file.parse(text)
  expect errors(9.999, known).is_empty()
  expect errors(16, known) == ["0: 9.00", "1: 8.00"]
  expect errors(20, known) == ["0: 6.00", "1: 8.00"]
  expect errors(21, known) == ["1: 8.00"]
  expect errors(none, known) == ["1: 0.00"]
}

test "without the lesson, a stroke that the stream never finishes only has a lower bound" {
  expect errors(16, none) == ["0: 9.00 or more", "1: 8.00"]
  expect errors(20, none) == ["0: 0.00 or more", "1: 8.00"]
}

fn lag_at(moment: Seconds?) -> Lag? { at(sample_stream(), moment, lesson_file.parse(text)).lag }

test lag_at {
  0      => Lag { strokes: 2, erasures: 0 }
  10     => Lag { strokes: 1, erasures: 0 }
  19.999 => Lag { strokes: 0, erasures: 0 }
  20     => Lag { strokes: 0, erasures: 1 }
  21     => Lag { strokes: 0, erasures: 0 }
}

test "the caption owns up to one unknown error among known ones, and to a late erasure alone" {
  expect listing.caption(at(sample_stream(), 20, none))
    == ["At 20.000 s, after 20 bytes: 2 strokes, 5/8 points, error at least 8.00"]
  expect listing.caption(at(sample_stream(), 20, lesson_file.parse(text))) == [
    "At 20.000 s, after 20 bytes: 2 strokes, 5/8 points, error 8.00",
    "Still to arrive: 0 strokes and 1 erasure",
  ]
}

test "a stream that's cut short is measured against all of its lesson" {
  view = at(sample_stream()[..12], none, lesson_file.parse(text))
  expect view.is_cut_short and view.lag == Lag { strokes: 1, erasures: 1 }
  expect view.strokes.map(stroke => stroke.error) == [9]
}

test "the frame is the same at every moment" {
  expect at(sample_stream(), each(0, 16, 99), none).frame
    == Bounds { low: Point { x: 0, y: 0 }, high: Point { x: 400, y: 9 } }
}

// Returns true if the stream was shown, and false if it was refused.
fn is_shown(stream: [u8], moment: Seconds?, known: Lesson?) -> Bool {
  seen = at(stream, moment, known) catch _ { return false }
  caption = listing.caption(seen)[0]
  for output in [listing.list(seen), braille.draw(seen, 10), svg.draw(seen)] {
    expect output.contains(caption)
  }

  true
}

test "a stream with any one byte changed is shown or refused, whatever the moment" {
  var stream = sample_stream()
  position = each(0..stream.size)
  for byte in 0..256 {
    stream[position] = u8(byte)
    is_valid = is_shown(stream, none, none)
    expect is_shown(stream, 16, none) == is_valid
    expect not is_shown(stream, 16, lesson_file.parse(text)) or is_valid
  }
}
