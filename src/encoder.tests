import ./lesson { Seconds }
import ./lesson_file
import ./model { spelled }
import ./playback

fn encode_text(text: Str, allowance: Allowance) -> List<u8> {
  encode(lesson_file.parse(text), allowance).stream
}

// Returns each stroke that a pupil sees, as its points.
fn seen(stream: [u8], time: Seconds?) -> List<Text> {
  visible = playback.play(stream, time).board.strokes.filter(stroke => not stroke.is_erased)
  visible.map(stroke => spelled(stroke.points()))
}

test "a stream, worked by hand" {
  expect encode_text("", 10) == concat(["WB1", [10, 0]])
  expect encode_text("1 stroke 0,0 2,0\n2 erase 1", 10)
    == concat(["WB1", [10], [24], [5, 36, 0, 52], [24], [2], [0]])
}

test "a pupil who has fallen behind still sees a stroke that was erased meanwhile" {
  stream = encode_text("0 stroke 1,1\n0 stroke 2,2\n0 erase 1", 1)
  expect seen(stream, 5.999).is_empty()
  expect seen(stream, 6) == ["1,1"]
  expect seen(stream, 8) == ["1,1", "2,2"]
  expect seen(stream, 9) == ["2,2"]
}

test "a quiet minute doesn't pay for a burst" {
  stream = encode_text("60 stroke 1,1\n60 stroke 2,2\n60 stroke 3,3", 2)
  expect seen(stream, 60.999).is_empty()
  expect seen(stream, 61).size == 1 and seen(stream, 62).size == 2 and seen(stream, 63).size == 3
}

// Its rough shape is its two ends, which take 6 bytes. Each refinement takes 3 or 4.
const wobble = "0,0 100,2 200,0 300,9 400,0"

test "spare bytes go to the furthest point, whichever stroke it's in" {
  stream = encode_text("0 stroke {wobble}\n0 stroke 0,0 200,8 400,0", 1)
  expect seen(stream, 16) == ["0,0 400,0", "0,0 400,0"]
  expect seen(stream, 20) == ["0,0 300,9 400,0", "0,0 400,0"]
  expect seen(stream, 24) == ["0,0 300,9 400,0", "0,0 200,8 400,0"]
  expect seen(stream, 28) == ["0,0 200,0 300,9 400,0", "0,0 200,8 400,0"]
  expect seen(stream, 31) == [wobble, "0,0 200,8 400,0"]
}

test "a refinement isn't started if it would hold up a stroke" {
  expect seen(encode_text("0 stroke {wobble}\n13 stroke 1,1", 1), 15) == ["0,0 400,0", "1,1"]
  expect seen(encode_text("0 stroke {wobble}\n14 stroke 1,1", 1), 16) == ["0,0 300,9 400,0", "1,1"]
}

test "nothing more is sent about an erased stroke" {
  encoded = encode(lesson_file.parse("0 stroke {wobble}\n10 erase 1"), 1)
  expect encoded.rough_by == 11 and encoded.exact_by == 11 and encoded.stream.size == 12
}

test "repeated points, straight runs and the board's corners all come back exactly" {
  points = each(
    "5,5 5,5 5,5 5,5",
    "0,0 1,0 7,0 3,0 8,0 9,0",
    "-2147483648,-2147483648 2147483647,2147483647 -2147483648,-2147483647 2147483647,2147483647",
  )
  time = each("0", "1000000000")
  expect seen(encode_text("{time} stroke {points}", each(1, 1_000_000_000)), none) == [points]
}

test "any strokes come back exactly" (strokes: List<Points>, allowance: Allowance) {
  lines = strokes.map(points => spelled(points))
  text = lines.map(line => "0 stroke {line}").join("\n")
  expect seen(encode_text(text, allowance), none) == lines
}
