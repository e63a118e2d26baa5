// Measures the strokes on a pupil's board, whichever kind of stream brought them.
import ./board { Stroke }
import ./geometry { Distance, Mark, Point, Points }
import ./lesson { Lesson, StrokeId }
import ./sturdy/pupil { Ink }

pub data VisibleStroke {
  id: StrokeId,
  points: List<Point>,
  full_size: Size,
  error: Distance,

  // Some of the teacher's points are unknown, so the true error may be larger. That happens without
  // the lesson, if the stroke is erased or the stream is cut short before they arrive.
  is_lower_bound: Bool,
}

// Returns the strokes that are shown `now`. Their errors are measured against `lesson`, or without
// one, against what the `whole` stream delivers. Both lists are by id.
pub fn visible_strokes<S: Received>(now: [S], whole: [S], lesson: Lesson?) -> List<VisibleStroke> {
  originals = lesson?.strokes()
  var strokes = List<VisibleStroke>()
  for id, stroke in now {
    OnBoard { points, marks, full_size } = stroke.on_board() else continue
    original = originals.map(all => every_mark(all[id])) else whole[id].delivered()
    strokes.push(VisibleStroke {
      id,
      points,
      full_size,
      error: error_of(marks, original),
      is_lower_bound: original.size < full_size,
    })
  }

  strokes
}

// Returns the furthest that any point of `original` is from the line that stands in for it in
// `shown`. Both are in order of index, and have the same ends.
fn error_of(shown: [Mark], original: [Mark]) -> Distance {
  var error: Distance = 0, next = 0
  for mark in original {
    if mark.index == shown[next].index {
      next += 1
    } else {
      error = max(
        error,
        geometry.distance_to_segment(mark.point, shown[next - 1].point, shown[next].point),
      )
    }
  }

  error
}

fn every_mark(points: Points) -> List<Mark> {
  List.filled_by(points.size, index => Mark { index, point: points[index] })
}

// ## The two kinds of stroke

// What a pupil has received of one stroke.
pub trait Received {
  on_board(self) -> OnBoard?     // It's none if the stroke isn't shown.
  delivered(self) -> List<Mark>  // Even an erased stroke has these.
}

// The marks are the same points, with their indexes.
pub data OnBoard { points: List<Point>, marks: List<Mark>, full_size: Size }

pub Stroke is Received {
  fn on_board(self) -> OnBoard? {
    if @is_erased { return none }

    OnBoard { points: @points(), marks: @marks(), full_size: @full_size }
  }

  fn delivered(self) -> List<Mark> { @marks() }
}

pub Ink is Received {
  fn on_board(self) -> OnBoard? {
    if not @is_shown() { return none }

    marks = @marks()
    OnBoard { points: marks.map(mark => mark.point), marks, full_size: @full_size() }
  }

  fn delivered(self) -> List<Mark> { @marks() }
}
