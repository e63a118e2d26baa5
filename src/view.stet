// What a pupil sees at one moment, and how far that is from what the teacher drew.
import ./board { Board }
import ./geometry { Bounds, Distance, Mark, Point }
import ./lesson { Lesson, Seconds, StrokeId }
import ./playback { Playback }

pub data View {
  moment: Seconds?,  // None once the whole stream has arrived.
  strokes: List<VisibleStroke>,
  bytes_received: Size,
  lag: Lag?,       // Only the lesson can tell this.
  frame: Bounds?,  // Around the whole stream's strokes, so that different moments line up.
  is_cut_short: Bool,
}

pub data VisibleStroke {
  id: StrokeId,
  points: List<Point>,
  full_size: Size,
  error: Distance,

  // Some of the teacher's points are unknown, so the true error may be larger. That happens without
  // the lesson, if the stroke is erased or the stream is cut short before they're sent.
  is_lower_bound: Bool,
}

// What the teacher has done, and the pupil hasn't seen yet.
pub data Lag { strokes: Int, erasures: Int }

pub data WrongLesson {}

// Errors are measured against `lesson`, or without one, against all that the stream ever delivers.
pub fn at(stream: [u8], moment: Seconds?, lesson: Lesson?) -> View {
  whole = playback.play(stream, none)
  now = playback.play(stream, moment)
  originals = if lesson is some(known) {
    lesson_marks(known, whole)
  } else {
    whole.board.strokes.map(stroke => stroke.marks())
  }

  var strokes = List<VisibleStroke>()
  for id, stroke in now.board.strokes {
    if stroke.is_erased { continue }
    strokes.push(VisibleStroke {
      id,
      points: stroke.points(),
      full_size: stroke.full_size,
      error: error_of(stroke.marks(), originals[id]),
      is_lower_bound: originals[id].size < stroke.full_size,
    })
  }

  View {
    moment,
    strokes,
    bytes_received: now.bytes_received,
    lag: lesson.map(known => lag(known, now.board, moment)),
    frame: geometry.bounds(whole.board.strokes.flat_map(stroke => stroke.points())),
    is_cut_short: whole.is_cut_short,
  }
}

// Returns the furthest that any point of `original` is from the line that stands in for it in
// `shown`. Both are in order of index, and have the same ends.
fn error_of(shown: [Mark], original: [Mark]) -> Distance {
  var error: Distance = 0, next = 0
  for mark in original {
    if mark.index == shown[next].index {
      next += 1
    } else {
      error = max(
        error,
        geometry.distance_to_segment(mark.point, shown[next - 1].point, shown[next].point),
      )
    }
  }

  error
}

// Returns every point of each of the lesson's strokes, or fails if the stream has something else.
fn lesson_marks(lesson: Lesson, whole: Playback) -> List<List<Mark>> {
  originals = lesson.strokes()
  sent = whole.board.strokes
  if sent.size > originals.size { fail WrongLesson {} }
  if not whole.is_cut_short and sent.map(stroke => not stroke.is_erased) != lesson.is_on_board {
    fail WrongLesson {}
  }

  for id, stroke in sent {
    if stroke.is_erased and lesson.is_on_board[id] { fail WrongLesson {} }
    if stroke.full_size != originals[id].size { fail WrongLesson {} }
    if stroke.marks().any(mark => mark.point != originals[id][mark.index]) { fail WrongLesson {} }
  }

  originals.map(points => List.filled_by(points.size, index => Mark {
    index,
    point: points[index],
  }))
}

fn lag(lesson: Lesson, board: Board, moment: Seconds?) -> Lag {
  var drawn = 0, erasures = 0
  for event in lesson.events {
    if moment is some(time) and event.time > time { break }
    match event.action {
      :draw(_) => drawn += 1
      :erase(id) => if id >= board.strokes.size or not board.strokes[id].is_erased { erasures += 1 }
    }
  }

  // A pupil can only be ahead of a lesson whose times have been changed.
  if drawn < board.strokes.size { fail WrongLesson {} }
  Lag { strokes: drawn - board.strokes.size, erasures }
}
