// Draws a view in a terminal. Each Braille character holds 2 by 4 dots, which are about square.
import ./geometry { Bounds, Fit, Point }
import ./listing
import ./view { View }

pub type Columns = Int where 10 <= it <= 1000, "has to be from 10 to 1000"

type Canvas { columns: Size, cells: List<u8> }

// The bit of each dot in a character, by row and then by column.
const dot_bits: [[u8; 2]; 4] = [[0x01, 0x08], [0x02, 0x10], [0x04, 0x20], [0x40, 0x80]]
const blank_braille: u32 = 0x2800

// Returns a picture of at most `columns` characters by a third as many lines, and then the caption.
pub fn draw(view: View, columns: Columns) -> Text {
  picture = if view.frame is some(frame) { picture_lines(view, frame, columns) } else { [] }
  (picture + listing.caption(view)).map(line => "{line}\n").join("")
}

fn picture_lines(view: View, frame: Bounds, columns: Columns) -> List<Text> {
  fit = Fit(frame, 2 * columns - 1, 4 * (columns / 3) - 1)
  rows = to_dot(frame.high, fit).1 / 4 + 1
  var canvas = Canvas { columns, cells: List.filled(rows * columns, u8(0)) }
  for stroke in view.strokes {
    var pen = to_dot(stroke.points[0], fit)
    for point in stroke.points {
      next = to_dot(point, fit)
      canvas.line(pen, next)
      pen = next
    }
  }

  canvas.cells.chunks(columns).map(row_text)
}

fn to_dot(point: Point, fit: Fit) -> (Int, Int) {
  (x, y) = fit.place(point)
  (nearest(x), nearest(y))
}

fn nearest(dots: F64) -> Int { dots.round().to_int() else panic("a dot is on the canvas") }

fn Canvas.line(edit self, from: (Int, Int), to: (Int, Int)) {
  (across, down) = (to.0 - from.0, to.1 - from.1)
  steps = max(max(across.abs(), down.abs()), 1)
  for step in 0..=steps {
    x = from.0 + nearest(F64(across * step) / F64(steps))
    y = from.1 + nearest(F64(down * step) / F64(steps))
    @cells[y / 4 * @columns + x / 2] |= dot_bits[y % 4][x % 2]
  }
}

fn row_text(cells: [u8]) -> Text {
  var text = ""
  for cell in cells {
    dots = Char.of(blank_braille + cell) else panic("every pattern is a character")
    text.push_char(if cell == 0 { ' ' } else { dots })
  }

  text.trim_end()
}
