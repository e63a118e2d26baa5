import ./lesson { Seconds }
import ./playback

fn encode_text(text: Str, allowance: Allowance) -> List<u8> {
  encode(lesson.parse(text), allowance)
}

// Returns each stroke that a pupil sees, as its points.
fn seen(stream: [u8], time: Seconds?) -> List<Text> {
  visible = playback.play(stream, time).board.strokes.filter(stroke => not stroke.is_erased)
  visible.map(stroke => stroke.points().map(point => point.text()).join(" "))
}

test "a stream, worked by hand" {
  expect encode_text("", 10) == concat(["WB1", [10, 0]])
  expect encode_text("1 stroke 0,0 2,0\n2 erase 1", 10)
    == concat(["WB1", [10], [24], [5, 36, 0, 52], [24], [2], [0]])
}

test "a pupil who has fallen behind still sees a stroke that was erased meanwhile" {
  stream = encode_text("0 stroke 1,1\n0 stroke 2,2\n0 erase 1", 1)
  expect seen(stream, 5.999).is_empty()
  expect seen(stream, 6) == ["1,1"]
  expect seen(stream, 8) == ["1,1", "2,2"]
  expect seen(stream, 9) == ["2,2"]
}

test "a quiet minute doesn't pay for a burst" {
  stream = encode_text("60 stroke 1,1\n60 stroke 2,2\n60 stroke 3,3", 2)
  expect seen(stream, 60.999).is_empty()
  expect seen(stream, 61).size == 1 and seen(stream, 62).size == 2 and seen(stream, 63).size == 3
}
