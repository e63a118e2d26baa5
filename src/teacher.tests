import ./lesson { Event, InvalidLine }

// The lines follow three dots, which are drawn by 3 s.
fn events_of(lines: [Str]) -> List<Event> {
  lesson.parse("1 stroke 1,1\n2 stroke 2,2\n3 stroke 3,3\n" + lines.join("\n")).events
}

test "undoing a stroke erases it, and a second undo goes further back" {
  expect events_of(["4 undo", "", "# and again", "5 undo"]) == events_of(["4 erase 3", "5 erase 2"])
}

test "an undone stroke's number isn't used again" {
  expect events_of(["4 undo", "5 stroke 4,4", "6 erase 4"])
    == events_of(["4 erase 3", "5 stroke 4,4", "6 erase 4"])
  expect events_of(["4 undo", "5 stroke 4,4", "6 erase 3"]) fails InvalidLine {
    line_number: 6,
    mistake: :already_erased,
  }
}

test "undoing an erasure draws all of that line's strokes again, in order, and no others" {
  expect events_of(["4 erase 2", "4 erase 3 1", "5 undo"])
    == events_of(["4 erase 2 3 1", "5 stroke 1,1", "5 stroke 3,3"])
}

test "a stroke that's brought back keeps its number in the lesson, and takes no other" {
  expect events_of(["4 erase 1", "5 undo", "6 stroke 4,4", "7 erase 4", "8 erase 1"])
    == events_of(["4 erase 1", "5 stroke 1,1", "6 stroke 4,4", "7 erase 5", "8 erase 4"])
  expect events_of(["4 erase 1", "5 undo", "6 erase 4"]) fails InvalidLine {
    line_number: 6,
    mistake: :not_drawn,
  }
}

test "undoing a stroke that was brought back erases its copy" {
  expect events_of(["4 erase 3", "5 undo", "6 undo"])
    == events_of(["4 erase 3", "5 stroke 3,3", "6 erase 4"])
}

test "an undo doesn't turn the clock back" {
  expect events_of(["5 undo", "4 stroke 4,4"]) fails InvalidLine {
    line_number: 5,
    mistake: :out_of_order,
  }
}

test "there's no redo, and nothing to undo before the first line" {
  expect events_of(["4 undo", "4 undo", "4 undo", "4 undo"]) fails InvalidLine {
    line_number: 7,
    mistake: :nothing_to_undo,
  }

  expect lesson.parse("0 undo") fails InvalidLine { line_number: 1, mistake: :nothing_to_undo }
}

test "a count is the same as that many undos" {
  count = each(1..=6)
  lines = "4 erase 1 2\n5 stroke 4,4\n6 erase 4"
  expect events_of([lines, "7 undo {count}"]) == events_of([lines, "7 undo\n".repeat(count)])
}
