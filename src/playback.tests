// At 10 bytes a second: the header, a wait until 1 s, a stroke of two points that has arrived by
// 1.4 s, its middle point by 1.7 s, its erasure by 1.8 s, and the end.
import ./model { spelled }

const stream: List<u8> = ['W', 'B', '1', 10, 24, 5, 36, 1, 52, 3, 1, 37, 2, 0]

fn seen(bytes: [u8], until: Seconds?) -> (Text, Int) {
  playback = play(bytes, until)
  visible = playback.board.strokes.filter(stroke => not stroke.is_erased)
  points = visible.flat_map(stroke => stroke.points())
  (spelled(points), playback.bytes_received)
}

test "a message is seen when its last byte has arrived, and no sooner" {
  expect seen(stream, 0) == ("", 0)
  expect seen(stream, 0.4) == ("", 4)
  expect seen(stream, 1.399) == ("", 5)
  expect seen(stream, 1.4) == ("0,0 2,0", 9)
  expect seen(stream, 1.699) == ("0,0 2,0", 9)
  expect seen(stream, 1.7) == ("0,0 1,1 2,0", 12)
  expect seen(stream, 1.8) == ("", 13)
  expect seen(stream, none) == ("", 14)
}

test "a stream that's cut short still shows its whole messages" {
  expect not play(stream, none).is_cut_short
  for size in 4..stream.size { expect play(stream[..size], none).is_cut_short }
  expect seen(stream[..11], none) == ("0,0 2,0", 9)
}

test "no damage makes playing panic" (position: u8, new_byte: u8, tail: List<u8>) {
  damaged = stream[..Int(position) % stream.size] + [new_byte] + tail
  playback = play(damaged, none) catch _ { return }
  expect playback.bytes_received <= damaged.size
}
