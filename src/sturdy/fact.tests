import ../model { Walk }

fn bytes_of(fact: Fact) -> List<u8> {
  var out = List<u8>()
  put(edit out, fact)
  out
}

fn mark(index: Size, x: i32, y: i32) -> Mark { Mark { index, point: Point { x, y } } }

test bytes_of {
  :idle                                      => [0]
  :tally(Tally { drawn: 3, surviving: 2, allowance: 20 }) => [25, 2, 20]
  :end(Tally { drawn: 3, surviving: 2, allowance: 20 }) => [26, 2, 20]
  :gone(2, 7)                                => [19, 5]
  :shape(1, Shape { marks: [mark(0, 0, 0), mark(4, 1, 1)] }) => [12, 1, 36, 3, 45]
  :shape(1, Shape { marks: [mark(4, 1, 1)], earlier: 1 }) => [13, 3, 4, 0, 45]
  :points(1, [mark(2, 0, 1)])                => [14, 2, 37]
  :points(1, [mark(2, 0, 1), mark(3, 0, 2)]) => [15, 2, 1, 37, 0, 37]
}

test "a fact reads back, but not with a byte more or any fewer" (
  id: u32,
  count: u32,
  allowance: Allowance,
  walk: Walk,
  is_last: Bool,
) {
  points = Walk { ..walk, size: (walk.size - 1) % 16 + 1 }.points()
  from_start: Marks =
    List.filled_by(points.size, i => mark(i * (1 + Int(count)), points[i].x, points[i].y))
  later: Marks = from_start.map(each => Mark { ..each, index: each.index + 1 + id })
  tally = Tally { drawn: id, surviving: count, allowance }
  facts: List<Fact> = [
    :idle,
    :tally(tally),
    :end(tally),
    :gone(id, Int(id) + count),
    :shape(id, Shape { marks: from_start, is_last }),
    :shape(id, Shape { marks: later, earlier: Int(count) + 1, is_last }),
    :points(id, later),
    :points(id, [later[0]]),
  ]
  for fact in facts {
    bytes = bytes_of(fact)
    expect read(bytes) == fact
    expect read(bytes + [0]) is none
    for size in 0..bytes.size { expect read(bytes[..size]) is none }
  }
}

test "bytes that make no sense aren't a fact" {
  expect read([8]) is none                                // Idle has no number.
  expect read([1, 0, 0]) is none                          // No link has an allowance of 0.
  expect read([5, 0, 1, 0, 36]) is none                   // A shape starts at index 0.
  expect read([6, 1, 255, 255, 255, 255, 31, 0]) is none  // The point is off the board.

  // Its last index is 2^56, so its size is one too many.
  expect read(concat([[4, 1, 36], List.filled(7, u8(255)), [127, 36]])) is none
}

test "whatever is read can be written again" (bytes: List<u8>) {
  if read(bytes) is some(fact) { expect read(bytes_of(fact)) == fact }
}
