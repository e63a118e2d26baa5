import ./model { spelled }

const still = Offset { x: 0, y: 0 }

// From 10,10 to 50,10, with three points to come.
const dash: Message =
  :stroke(Offset { x: 10, y: 10 }, [Step { skipped: 3, offset: Offset { x: 40, y: 0 } }])

fn board_after(messages: [Message]) -> Board {
  var board = Board()
  for next in messages { board.apply(next) }
  board
}

test "a refinement corrects a guess made from its neighbors" {
  board = board_after([dash, dash, :refine(1, 2, Offset { x: 0, y: 8 }), :refine(1, 1, still)])
  expect spelled(board.strokes[0].points()) == "10,10 20,14 30,18 50,10"
  expect board.strokes[0].marks().map(mark => mark.index) == [0, 1, 2, 4]
  expect board.strokes[0].full_size == 5
  expect board.strokes[1].points().size == 2
}

test "an erasure takes away just its own stroke" {
  expect board_after([dash, dash, dash, :erase(2)]).strokes.map(stroke => stroke.is_erased)
    == [true, false, false]
}

test "a message about an unsent or erased stroke is refused" {
  expect board_after([:refine(0, 1, still)]) fails :unsent_stroke
  expect board_after([dash, :erase(1)]) fails :unsent_stroke
  expect board_after([dash, :erase(0), :refine(0, 1, still)]) fails :erased_stroke
  expect board_after([dash, :erase(0), :erase(0)]) fails :erased_stroke
}

test "a refinement can't move a point, or add one past the end" {
  expect board_after([dash, :refine(0, each(0, 4, 5), still)]) fails :bad_index
  expect board_after([dash, :refine(0, 2, still), :refine(0, 2, still)]) fails :bad_index
}

test "a point or an index that's out of range is refused" {
  far = Offset { x: 1 << 31, y: 0 }
  expect board_after([:stroke(far, [])]) fails :off_the_board
  expect board_after([:stroke(still, [Step { skipped: 0, offset: far }])]) fails :off_the_board
  expect board_after([dash, :refine(0, 1, far)]) fails :off_the_board
  expect board_after([:stroke(still, [Step { skipped: 1 << 56, offset: still }])]) fails :bad_index
}

test "no messages make the board panic" (messages: List<Message>) {
  var board = board_after([dash])
  for next in messages {
    board.apply(next) catch _ {}
  }

  expect board.strokes[0].marks().first() == Mark { index: 0, point: Point { x: 10, y: 10 } }
}
