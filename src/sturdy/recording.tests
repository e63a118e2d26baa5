import ./fact { Tally }

const empty_board = Tally { drawn: 0, surviving: 0, allowance: 20 }

// A tally up to slot 8, two idle slots, an erasure from 10 to 17, and the end by 25.
fn sample() -> List<u8> {
  var stream = List<u8>()
  frame.put(edit stream, :tally(empty_board))
  stream.grow_by(2, frame.filler)
  frame.put(edit stream, :gone(0, 0))
  frame.put(edit stream, :end(empty_board))
  stream
}

fn heard(bytes: [u8], outages: [(Slot, Slot)] = []) -> Text {
  recording = open(bytes) else return "nothing sound"
  var log = List<Text>()
  has_ended = recording.listen(outages.map(((start, end)) => Span { start, end }), (slot, told) => {
    log.push(if told is none { "missed {slot}" } else { "{slot}" })
  })

  if not has_ended { log.push("cut short") }
  log.join(", ")
}

fn overwritten(start: Size, end: Size, byte: u8) -> List<u8> {
  var stream = sample()
  for slot in start..end { stream[slot] = byte }
  stream
}

test "a sound recording has no holes, and what follows its end is ignored" {
  expect heard(sample()) == "8, 17, 25"
  expect heard(sample() + sample()) == "8, 17, 25"
}

test "a damaged message is left out, and so is known to be missed" {
  expect heard(overwritten(0, 1, 0)) == "missed 1, 17, 25"
  expect heard(overwritten(9, 10, 0)) == "8, missed 9, 17, 25"
  expect heard(overwritten(16, 17, 0)) == "8, missed 9, 25"
  expect heard(sample()[..24]) == "8, 17, missed 18, cut short"
  expect heard(overwritten(0, 25, 0)) == "nothing sound" and heard([]) == "nothing sound"
}

test "a link that's stuck on the filler doesn't pass for an idle one" {
  expect heard(overwritten(10, 17, frame.filler)) == "8, missed 9, 25"
}

test "an outage loses just the messages that it touches" {
  expect heard(sample(), [(7, 8)]) == "missed 8, 17, 25"
  expect heard(sample(), [(8, 10)]) == "8, missed 9, 17, 25"
  expect heard(sample(), [(12, 13), (8, 9)]) == "8, missed 9, 25"
  expect heard(sample(), [(0, 11), (1, 2)]) == "missed 1, missed 9, 25"
  expect heard(sample(), [(24, 99)]) == "8, 17, missed 25, missed 26, cut short"
  expect heard(sample(), [(25, 99)]) == "8, 17, 25"
}

test "the allowance comes from any tally" {
  expect open(sample()[..8])?.allowance == 20 and open(overwritten(0, 17, 0))?.allowance == 20
  expect open(overwritten(0, 8, 0)[..17]) is some(recording) and recording.allowance is none
}

test "a tally that's spelled inside another message gives no allowance" {
  var spelled_count = 0
  for drawn in 0..2 {
    for allowance in 1..128 {
      // A rough shape of four steps has them from slot 4. Few tallies read as such steps.
      var inner = List.filled(4, u8(0))
      frame.put(edit inner, :tally(Tally { drawn, surviving: 0, allowance }))
      shape = fact.read(concat([[4, 4, 36], inner[4..]])) else continue

      stream = frame.stream_of([shape])
      if frame.tally_at(stream, 4) is none { continue }
      expect open(stream) is some(recording)
        and recording.allowance is none
        and recording.statements().is_empty()
      spelled_count += 1
    }
  }

  expect spelled_count > 0
}

test "a stroke that there hasn't been time to send is noise" {
  var stream = List<u8>()
  frame.put(edit stream, :gone(0, 1 << 40))
  expect heard(stream) == "nothing sound"
}
