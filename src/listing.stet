// A view in words and numbers.
import ./geometry { Distance }
import ./measure { VisibleStroke }
import ./view { View }

// Returns the caption, and then a line for each stroke.
pub fn list(view: View) -> Text {
  (caption(view) + view.strokes.map(stroke_line)).map(line => "{line}\n").join("")
}

// Returns up to three lines about the whole board.
pub fn caption(view: View) -> List<Text> {
  moment = if view.moment is some(time) { "At {time} s" } else { "At the end" }
  bytes = if view.bytes_received == 1 { "1 byte" } else { "{view.bytes_received} bytes" }
  strokes = view.strokes.size.with_noun("stroke", "strokes")
  points = view.strokes.sum(stroke => stroke.points.size)
  full_size = view.strokes.sum(stroke => i128(stroke.full_size))
  error = error_text(
    view.strokes.map(stroke => stroke.error).max() else 0,
    view.strokes.any(stroke => stroke.is_lower_bound),
  )

  var lines: List<Text> = [
    "{moment}, after {bytes}: {strokes}, {points}/{full_size} points, {error}",
  ]
  if view.is_catching_up { lines.push("Catching up") }
  if view.lag is some(lag) and (lag.strokes > 0 or lag.erasures > 0) {
    late_strokes = lag.strokes.with_noun("stroke", "strokes")
    lines.push(
      "Still to arrive: {late_strokes} and {lag.erasures.with_noun("erasure", "erasures")}"
    )
  }

  lines
}

fn stroke_line(stroke: VisibleStroke) -> Text {
  error = error_text(stroke.error, stroke.is_lower_bound)
  points = stroke.points.map(point => point.text()).join(" ")
  "stroke {stroke.id + 1} ({stroke.points.size}/{stroke.full_size} points, {error}): {points}"
}

fn error_text(error: Distance, is_lower_bound: Bool) -> Text {
  if is_lower_bound { "error at least {error}" } else { "error {error}" }
}
