// Counts what's still to arrive at a moment, which takes the lesson.
import ./lesson { Lesson, Seconds }
import ./playback { Playback }
import ./sturdy/pupil { Pupil }

// What the teacher has done, and the pupil hasn't seen yet.
pub data Lag { strokes: Int, erasures: Int }

// The stream has to tell the lesson, so that what has arrived is the first of its events.
pub fn of_plain(lesson: Lesson, now: Playback, moment: Seconds?) -> Lag {
  var late = Lag { strokes: 0, erasures: 0 }
  for event in lesson.events[now.arrivals.size..] {
    if moment is some(time) and event.time > time { break }
    match event.action {
      :draw(_) => late.strokes += 1
      :erase(_) => late.erasures += 1
    }
  }

  late
}

// Compares the two boards, since a pupil who missed both a stroke and its erasure waits for
// neither.
pub fn of_sturdy(lesson: Lesson, pupil: Pupil, moment: Seconds?) -> Lag {
  var is_on_board = List<Bool>()
  for event in lesson.events {
    if moment is some(time) and event.time > time { break }
    match event.action {
      :draw(_) => is_on_board.push(true)
      :erase(id) => is_on_board[id] = false
    }
  }

  var late = Lag { strokes: 0, erasures: 0 }
  for id, teacher_has in is_on_board {
    pupil_has = pupil.inks.get(id) is some(ink) and ink.is_shown()
    if teacher_has and not pupil_has { late.strokes += 1 }
    if pupil_has and not teacher_has { late.erasures += 1 }
  }

  late
}
