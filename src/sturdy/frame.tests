import random
import ../geometry { Mark, Point }
import ../link { Allowance }
import ../message { Step }
import ./fact { Marks, Shape, Tally }

// Sixteen points that leap between the board's corners, with `skipped` others between each two.
fn widest(skipped: Size) -> Marks {
  List.filled_by(16, i => {
    corner = if i % 2 == 0 { i32.min_value() } else { i32.max_value() }
    Mark { index: i * (skipped + 1), point: Point { x: corner, y: corner } }
  })
}

const dot = Mark { index: 0, point: geometry.origin }

fn samples() -> List<Fact> {
  [
    :idle,
    :tally(Tally { drawn: 3, surviving: 2, allowance: 500 }),
    :gone(4, 4),
    :shape(0, Shape { marks: [dot] }),
    :points(7, widest(0)[..2]),
  ]
}

pub fn stream_of(facts: [Fact]) -> List<u8> {
  var stream = List<u8>()
  for told in facts { put(edit stream, told) }
  stream
}

// Tries every slot, even those inside a sound frame.
fn found_in(stream: [u8]) -> List<Fact> {
  var found = List<Fact>()
  for slot in 0..stream.size {
    if read(stream, slot) is some(frame) { found.push(frame.fact) }
  }

  found
}

test "frames are found in their own slots, and nowhere else" {
  stream = stream_of(samples())
  expect found_in(stream) == samples()
  expect found_in([filler] + stream).is_empty() and found_in(stream[1..]).is_empty()
  expect found_in(stream[..stream.size - 1]) == samples()[..4]
  expect stream_of([:idle]).size == min_size
}

test "any one changed byte spoils its own frame, and no other" {
  facts = samples()
  spoiled = each(0..facts.size)
  others = facts[..spoiled] + facts[spoiled + 1..]
  for slot in stream_of(facts[..spoiled]).size..stream_of(facts[..spoiled + 1]).size {
    for flips in 1..256 {
      var stream = stream_of(facts)
      stream[slot] ^= u8(flips)
      expect found_in(stream) == others
    }
  }
}

test "a changed size doesn't pass, even if the check happens to agree" {
  var stream = stream_of([:gone(4, 4)])[..3] + [0]
  stream[0] += 1
  stream.put_le32(check(0, stream))
  expect read(stream, 0) is none
}

test "noise and a stuck link have no frames" {
  var rng = random.new(1)
  expect found_in(List.filled_by(200_000, _ => u8(rng.below(256)))).is_empty()
  for byte in 0..256 { expect found_in(List.filled(300, u8(byte))).is_empty() }
}

test "the longest rough shape fits" {
  longest: Fact = :shape(100_000_000, Shape { marks: widest((1 << 35) - 1) })
  expect found_in(stream_of([longest])) == [longest]
}

test "an event takes at most 8 bytes more than in a plain stream, for 10,000 strokes" {
  id = each(0, 15, 16, 2047, 2048, 9999)
  expect stream_of([:gone(id, id)]).size <= message.encode(:erase(0)).size + 8

  marks = widest(each(0, 200))[..each(1, 2, 16)]
  steps = List.filled_by(marks.size - 1, i => Step {
    skipped: marks[i + 1].index - marks[i].index - 1,
    offset: geometry.offset(marks[i].point, marks[i + 1].point),
  })

  plain = message.encode(:stroke(geometry.offset(geometry.origin, marks[0].point), steps))
  expect stream_of([:shape(id, Shape { marks })]).size <= plain.size + 8
}

test "the quick look for a tally finds each tally and end, and no other fact" (
  drawn: u32,
  surviving: Size,
  allowance: Allowance,
) {
  tally = Tally { drawn, surviving, allowance }
  for told in [Fact.tally(tally), :end(tally)] { expect tally_at(stream_of([told]), 0) == tally }
  for told in samples() {
    expect (tally_at(stream_of([told]), 0) is none) == (told is not :tally(_))
  }
}
