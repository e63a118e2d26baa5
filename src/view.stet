// What a pupil sees at one moment, and how far that is from what the teacher drew.
import ./geometry { Bounds, Distance, Mark, Point, Points }
import ./lesson { Lesson, Seconds, StrokeId, WrongLesson }
import ./plain_witness
import ./playback { Playback }
import ./stream
import ./sturdy/hearing
import ./sturdy/outages { Outages }
import ./sturdy/pupil { Pupil }
import ./sturdy/recording { Recording }

pub data View {
  moment: Seconds?,  // None once the whole stream has arrived.
  strokes: List<VisibleStroke>,
  bytes_received: Size,
  lag: Lag?,       // Only the lesson can tell this.
  frame: Bounds?,  // Around the whole stream's strokes, so that different moments line up.
  is_cut_short: Bool,

  // The pupil has missed some of a sturdy stream, and isn't yet sure which strokes are on the
  // board.
  is_catching_up: Bool = false,
}

pub data VisibleStroke {
  id: StrokeId,
  points: List<Point>,
  full_size: Size,
  error: Distance,

  // Some of the teacher's points are unknown, so the true error may be larger. That happens without
  // the lesson, if the stroke is erased or the stream is cut short before they arrive.
  is_lower_bound: Bool,
}

// What the teacher has done, and the pupil hasn't seen yet.
pub data Lag { strokes: Int, erasures: Int }

// Errors are measured against `lesson`, or without one, against all that the stream ever delivers.
pub fn at(bytes: [u8], moment: Seconds?, lesson: Lesson?, missed: Outages? = none) -> View {
  match stream.recognize(bytes, needs_sturdy: missed is not none) {
    :plain(whole) => of_plain(bytes, whole, moment, lesson)
    :sturdy(recording) => of_sturdy(recording, moment, lesson, missed)
  }
}

// Returns the furthest that any point of `original` is from the line that stands in for it in
// `shown`. Both are in order of index, and have the same ends.
fn error_of(shown: [Mark], original: [Mark]) -> Distance {
  var error: Distance = 0, next = 0
  for mark in original {
    if mark.index == shown[next].index {
      next += 1
    } else {
      error = max(
        error,
        geometry.distance_to_segment(mark.point, shown[next - 1].point, shown[next].point),
      )
    }
  }

  error
}

fn every_mark(points: Points) -> List<Mark> {
  List.filled_by(points.size, index => Mark { index, point: points[index] })
}

// ## A plain stream

fn of_plain(bytes: [u8], whole: Playback, moment: Seconds?, lesson: Lesson?) -> View {
  now = playback.play(bytes, moment)
  if lesson is some(known) and not plain_witness.could_tell(whole, known) { fail WrongLesson {} }

  originals = lesson?.strokes()
  var strokes = List<VisibleStroke>()
  for id, stroke in now.board.strokes {
    if stroke.is_erased { continue }

    original = originals.map(all => every_mark(all[id])) else whole.board.strokes[id].marks()
    strokes.push(VisibleStroke {
      id,
      points: stroke.points(),
      full_size: stroke.full_size,
      error: error_of(stroke.marks(), original),
      is_lower_bound: original.size < stroke.full_size,
    })
  }

  View {
    moment,
    strokes,
    bytes_received: now.bytes_received,
    lag: lesson.map(known => lag(known, now, moment)),
    frame: geometry.bounds(whole.board.strokes.flat_map(stroke => stroke.points())),
    is_cut_short: whole.is_cut_short,
  }
}

// The stream has to tell the lesson, so that what has arrived is the first of its events.
fn lag(lesson: Lesson, now: Playback, moment: Seconds?) -> Lag {
  var late = Lag { strokes: 0, erasures: 0 }
  for event in lesson.events[now.arrivals.size..] {
    if moment is some(time) and event.time > time { break }
    match event.action {
      :draw(_) => late.strokes += 1
      :erase(_) => late.erasures += 1
    }
  }

  late
}

// ## A sturdy stream

fn of_sturdy(sturdy: Recording, moment: Seconds?, lesson: Lesson?, missed: Outages?) -> View {
  heard = hearing.play(sturdy, moment, lesson, missed)
  originals = lesson?.strokes()
  var strokes = List<VisibleStroke>()
  for id, ink in heard.now.inks {
    if not ink.is_shown() { continue }

    full_size = ink.full_size()
    marks = ink.marks()
    original = originals.map(all => every_mark(all[id])) else heard.whole.inks[id].marks()
    strokes.push(VisibleStroke {
      id,
      points: marks.map(mark => mark.point),
      full_size,
      error: error_of(marks, original),
      is_lower_bound: original.size < full_size,
    })
  }

  View {
    moment,
    strokes,
    bytes_received: heard.bytes_received,
    lag: lesson.map(known => difference(known, heard.now, moment)),
    frame: geometry.bounds(heard.whole.inks.flat_map(ink => ink.marks().map(mark => mark.point))),
    is_cut_short: heard.is_cut_short,
    is_catching_up: not heard.now.is_sure,
  }
}

// Compares the two boards, since a pupil who missed both a stroke and its erasure waits for
// neither.
fn difference(lesson: Lesson, pupil: Pupil, moment: Seconds?) -> Lag {
  var is_on_board = List<Bool>()
  for event in lesson.events {
    if moment is some(time) and event.time > time { break }
    match event.action {
      :draw(_) => is_on_board.push(true)
      :erase(id) => is_on_board[id] = false
    }
  }

  var late = Lag { strokes: 0, erasures: 0 }
  for id, teacher_has in is_on_board {
    pupil_has = pupil.inks.get(id) is some(ink) and ink.is_shown()
    if teacher_has and not pupil_has { late.strokes += 1 }
    if pupil_has and not teacher_has { late.erasures += 1 }
  }

  late
}
