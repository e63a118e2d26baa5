fn marks_at(indexes: [Size]) -> Marks {
  indexes.map(index => Mark { index, point: Point { x: i32(index), y: 0 } })
}

fn stroke(id: StrokeId) -> Fact { :shape(id, Shape { marks: marks_at([0, 8]) }) }

fn tally(surviving: Size, drawn: Size) -> Fact { :tally(Tally { drawn, surviving, allowance: 20 }) }

// Describes the board of a pupil who joins late, and then hears these facts.
fn board_after(facts: [Fact]) -> Text {
  var pupil = Pupil(), words = List<Text>()
  pupil.miss()
  for told in facts { pupil.hear(told) }
  for id, ink in pupil.inks {
    if ink.is_shown() {
      words.push("{id}:{ink.marks().map(mark => "{mark.index}").join(",")}")
    }
  }

  words.push(if pupil.is_sure { "sure" } else { "unsure" })
  words.join(" ")
}

test "a point shows once its stroke does, whichever other points were missed" {
  point: Fact = :points(2, marks_at([3]))
  expect board_after([point]) == "unsure"
  expect board_after([point, stroke(2)]) == "2:0,3,8 unsure"
  expect board_after([stroke(2), point, point, stroke(2)]) == "2:0,3,8 unsure"
}

test "a shape in parts shows once none is missing" {
  start: Fact = :shape(0, Shape { marks: marks_at([0, 2]), is_last: false })
  middle: Fact = :shape(0, Shape { marks: marks_at([2, 5]), earlier: 1, is_last: false })
  finish: Fact = :shape(0, Shape { marks: marks_at([8]), earlier: 3 })
  expect board_after([start, finish, tally(1, 1)]) == "unsure"
  expect board_after([middle, finish, tally(1, 1)]) == "unsure"
  expect board_after([start, middle, finish, tally(1, 1)]) == "0:0,2,5,8 sure"
}

test "a shape shows once its parts cover it, however they're split and ordered" (
  size: u8,
  parts: List<(u8, u8)>,
) {
  main: List<Size> = List.filled_by(size % 16 + 1, rank => 3 * rank)
  var pupil = Pupil(), is_heard = List.filled(main.size, false)
  for (a, b) in parts {
    (start, end) = (min(a % main.size, b % main.size), max(a % main.size, b % main.size) + 1)
    marks = marks_at(main[start..end])
    pupil.hear(:shape(0, Shape { marks, earlier: start, is_last: end == main.size }))
    for rank in start..end { is_heard[rank] = true }

    expect pupil.inks[0].is_shown() == not is_heard.has(false)
    expect is_heard.has(false) or pupil.inks[0].marks() == marks_at(main)
  }
}

test "an erased stroke never returns, even if it had never been seen" {
  expect board_after([stroke(0), :gone(0, 1), stroke(0), stroke(1), stroke(2)]) == "2:0,8 unsure"
}

test "runs of erased strokes may overlap in any way" (runs: List<(u8, u8)>) {
  var pupil = Pupil(), is_erased = List.filled(8, false)
  for id in 0..8 { pupil.hear(stroke(id)) }
  for (a, b) in runs {
    (first, last) = (Int(min(a % 8, b % 8)), Int(max(a % 8, b % 8)))
    pupil.hear(:gone(first, last))
    for id in first..=last { is_erased[id] = true }

    pupil.hear(tally(is_erased.count(each => not each), 8))
    expect pupil.is_sure and pupil.inks.map(ink => ink.is_erased()) == is_erased
  }
}

test "a pupil is only sure when a tally accounts for every stroke" {
  expect board_after([tally(0, 0)]) == "sure"
  expect board_after([stroke(0)]) == "0:0,8 unsure"
  expect board_after([stroke(0), tally(2, 2)]) == "0:0,8 unsure"

  // The missed stroke and the missed erasure don't cancel out.
  expect board_after([stroke(0), tally(1, 2)]) == "0:0,8 unsure"
  expect board_after([:gone(0, 0), stroke(1), tally(1, 2)]) == "1:0,8 sure"
}
