// Turns the lines of a lesson into the strokes and erasures that are sent.
//
// An erased stroke never returns to a pupil's board. So undoing an erasure draws a new stroke with
// the same points, and the teacher's number for the old one passes to it.
import ./geometry { Points }
import ./lesson { Drawing, Lesson, Seconds, StrokeId, board_after }
import ./mistake { Mistake }

// How the teacher names a stroke: by its place among the `stroke` lines. It starts at 0 here.
type Number = Int where it >= 0

type Line = stroke(Number) | erase(List<Number>)

pub type Teacher {
  pub readonly lesson: Lesson = Lesson(),
  ids: List<StrokeId> = [],  // For each number, the latest stroke that was sent for it.
  lines: List<Line> = [],  // Those that haven't been taken back.
  drawn: ProofOnly<List<Points>> = proof_only([]),  // By number.
}
  // Rule 3. What's sent leaves just the strokes that the remaining lines would have left.
  claim stand_for(@ids, @drawn, board_after(@lesson.events))
  claim every number, id in @ids {
    id < @lesson.is_on_board.size and @lesson.is_on_board[id] == shows(@lines, number)
  }
  claim every i, line in @lines { can_follow(@lines[..i], line, @ids.size) }

// True if these lines, with no undo among them, leave a stroke on the teacher's board.
spec fn shows(lines: [Line], number: Int) -> Bool {
  last = lines.last() else return false
  was_shown = shows(lines[..lines.size - 1], number)
  match last {
    :stroke(drawn) => was_shown or number == drawn
    :erase(numbers) => was_shown and every erased in numbers { erased != number }
  }
}

// True if a line changes each stroke that it names, once.
spec fn can_follow(lines: [Line], next: Line, stroke_count: Int) -> Bool {
  match next {
    :stroke(number) => number < stroke_count and not shows(lines, number)
    :erase(numbers) => every number in numbers {
      number < stroke_count
        and shows(lines, number)
        and numbers.count(other => other == number) == 1
    }
  }
}

// True if each of the teacher's strokes has a sent one of its own, with the same points, and all
// the other sent ones are erased.
spec fn stand_for(ids: [StrokeId], drawn: [Points], sent: [Drawing]) -> Bool {
  ids.size == drawn.size
    and (every number, id in ids { id < sent.size and sent[id].points == drawn[number] })
    and (every number, id in ids {
      every other in 0..number { ids[other] != id }
    })
    and every id, drawing in sent { drawing.is_erased or ids.any(used => used == id) }
}

pub fn Teacher.new() -> Teacher { Teacher {} }

pub fn Teacher.finish(take self) -> Lesson { take @lesson }

pub fn Teacher.draw(edit self, time: Seconds, take points: Points) {
  claim @lines == old @lines + [:stroke(old @ids.size)] and @drawn == old @drawn + [old points]

  @drawn = proof_only(@drawn + [points])
  @lines.push(:stroke(@ids.size))
  @ids.push(@lesson.draw(time, Frozen.of(points)))
}

// Begins an `erase` line. Each of its strokes then takes a call of `erase`.
pub fn Teacher.start_erasing(edit self) { @lines.push(:erase([])) }

pub fn Teacher.erase(edit self, time: Seconds, number: Number) {
  proved require @lines.last() is some(:erase(_))
  claim succeeds == (number < old @ids.size and shows(old @lines, number))
  claim @drawn == old @drawn
  claim if succeeds and (old @lines).last() is some(:erase(others)) {
    @lines == (old @lines).with_item_at(old @lines.size - 1, :erase(others + [number]))
  }

  id = @ids.get(number) else fail Mistake.not_drawn
  if not @lesson.is_on_board[id] { fail Mistake.already_erased }

  :erase(numbers) = edit @lines[@lines.size - 1] else panic("an `erase` line has begun")
  numbers.push(number)
  @lesson.erase(time, id)
}

// Takes back the latest line that's left.
pub fn Teacher.undo(edit self, time: Seconds) {
  claim never panics
  claim fails == (old @lines).is_empty()
  claim @drawn == old @drawn
  claim if succeeds { @lines == (old @lines)[..old @lines.size - 1] }

  line = @lines.pop() else fail Mistake.nothing_to_undo
  match line {
    :stroke(number) => @lesson.erase(time, @ids[number])
    :erase(numbers) => {
      in_order = numbers.sorted()
      for done, number in in_order {
        invariant stand_for(@ids, @drawn, board_after(@lesson.events))
        invariant every other, id in @ids {
          @lesson.is_on_board[id] == (shows(old @lines, other) or in_order[..done].has(other))
        }

        prove not in_order[..done].has(number)
        @ids[number] = @lesson.draw_again(time, @ids[number])
      }
    }
  }
}
