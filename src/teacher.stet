// Turns the lines of a lesson into the strokes and erasures that are sent.
//
// An erased stroke never returns to a pupil's board. So undoing an erasure draws a new stroke with
// the same points, and the teacher's number for the old one passes to it.
import ./geometry { Points }
import ./lesson { Lesson, Mistake, Seconds, StrokeId }

// How the teacher names a stroke: by its place among the `stroke` lines. It starts at 0 here.
type Number = Int where it >= 0

type Line = stroke(Number) | erase(List<Number>)

pub type Teacher {
  pub readonly lesson: Lesson = Lesson(),
  ids: List<StrokeId> = [],  // For each number, the latest stroke that was sent for it.
  lines: List<Line> = [],    // Those that haven't been taken back.
}

pub fn Teacher.new() -> Teacher { Teacher {} }

pub fn Teacher.finish(take self) -> Lesson { take @lesson }

pub fn Teacher.draw(edit self, time: Seconds, take points: Points) {
  @lines.push(:stroke(@ids.size))
  @ids.push(@lesson.draw(time, Frozen.of(points)))
}

// Begins an `erase` line. Each of its strokes then takes a call of `erase`.
pub fn Teacher.start_erasing(edit self) { @lines.push(:erase([])) }

pub fn Teacher.erase(edit self, time: Seconds, number: Number) {
  id = @ids.get(number) else fail Mistake.not_drawn
  if not @lesson.is_on_board[id] { fail Mistake.already_erased }

  :erase(numbers) = edit @lines[@lines.size - 1] else panic("an `erase` line has begun")
  numbers.push(number)
  @lesson.erase(time, id)
}

// Takes back the latest line that's left.
pub fn Teacher.undo(edit self, time: Seconds) {
  line = @lines.pop() else fail Mistake.nothing_to_undo
  match line {
    :stroke(number) => @lesson.erase(time, @ids[number])
    :erase(numbers) => for number in numbers.sorted() {
      @ids[number] = @lesson.draw_again(time, @ids[number])
    }
  }
}
