// Draws a view as an SVG picture, with its caption underneath.
import markup
import ./geometry { Bounds, Fit, Point }
import ./listing
import ./view { View }

// These are in pixels.
const board_width = 900
const board_height = 600
const margin = 30
const line_height = 22

pub fn draw(view: View) -> Text {
  frame = view.frame else Bounds { low: geometry.origin, high: geometry.origin }
  fit = Fit(frame, board_width, board_height)
  bottom = fit.place(frame.high).1.ceil().to_int() else panic("the board fits the picture")

  strokes: List<Html> = view.strokes.map(stroke => path(stroke.points, fit))
  var caption = List<Html>()
  for i, line in listing.caption(view) {
    caption.push("<text y='{bottom + (i + 2) * line_height}'>{line}</text>\n")
  }

  width = board_width + 2 * margin
  height = bottom + (max(caption.size, 2) + 1) * line_height + 2 * margin
  picture: Html = """
    <svg xmlns="http://www.w3.org/2000/svg" width="{width}" height="{height}" viewBox="{-margin} {-margin} {width} {height}">
    <rect x="{-margin}" y="{-margin}" width="{width}" height="{height}" fill="white"/>
    <g fill="none" stroke="#1b3a6b" stroke-width="3" stroke-linecap="round" stroke-linejoin="round">
    {strokes}</g>
    <g font-family="sans-serif" font-size="15" fill="#555">
    {caption}</g>
    </svg>
    """
  "{picture.text()}\n"
}

// The line starts with a move of no length, so that a stroke of one point shows as a dot.
fn path(points: [Point], fit: Fit) -> Html {
  places = points.map(point => {
    (x, y) = fit.place(point)
    "{x.to_fixed(1)},{y.to_fixed(1)}"
  })

  "<path d='M{places[0]} L{places.join(" ")}'/>\n"
}
