// Turns the lines of a lesson into the strokes and erasures that are sent.
import ./geometry { Points }
import ./lesson { Lesson, Mistake, Seconds, StrokeId }

// How the teacher names a stroke: by its place among the `stroke` lines. It starts at 0 here.
type Number = Int where it >= 0

pub type Teacher {
  pub readonly lesson: Lesson = Lesson(),
  ids: List<StrokeId> = [],  // By number.
}

pub fn Teacher.new() -> Teacher { Teacher {} }

pub fn Teacher.finish(take self) -> Lesson { take @lesson }

pub fn Teacher.draw(edit self, time: Seconds, take points: Points) {
  @ids.push(@lesson.draw(time, points))
}

pub fn Teacher.erase(edit self, time: Seconds, number: Number) {
  id = @ids.get(number) else fail Mistake.not_drawn
  if not @lesson.is_on_board[id] { fail Mistake.already_erased }

  @lesson.erase(time, id)
}
