import ./encoder
import ./geometry { Points }
import ./lesson_file
import ./model { spelled }

fn picture(text: Str, columns: Columns) -> List<Text> {
  stream = encoder.encode(lesson_file.parse(text), 100).stream
  lines = draw(view.at(stream, none, none), columns).lines()
  lines[..lines.size - 1].map(line => copy line)
}

test "strokes are joined up, and scaled to fit" {
  expect picture("0 stroke -190,0 0,0 0,70\n0 stroke -190,70", 10) == ["⠉⠉⠉⠉⠉⠉⠉⠉⠉⢹", "⡀        ⢸"]
  expect picture("0 stroke 0,0 11,11", 10) == ["⠑⢄", "  ⠑⢄", "    ⠑⢄"]
}

test "an empty board, a lone dot and an erased stroke" {
  expect picture("", 10).is_empty()
  expect picture("0 stroke 5,5", 10) == ["⠁"]
  expect picture("0 stroke 0,0 0,9\n1 erase 1", 10) == ["", "", ""]
}

test "any stroke fits the picture" (points: Points, columns: Columns) {
  lines = picture("0 stroke " + spelled(points), columns)
  expect lines.size <= columns / 3 and lines.all(line => line.char_count() <= columns)
  expect lines.any(line => not line.is_empty())
}
