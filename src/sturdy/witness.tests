import ../classroom {
  Edit, Milliseconds, Script, SlowRate, Timed, deeds_of, edited, lesson_text, shortened,
}
import ../geometry { Mark, Point }
import ../lesson { WrongLesson }
import ../lesson_file
import ../view
import ./fact { Shape, Tally }
import ./watch { Run, Told, watch }

// Stroke n is the one point n,n.
const text = "0 stroke 0,0\n1 stroke 1,1\n5 erase 1\n5 erase 2\n9 stroke 2,2"

fn dot(id: StrokeId, x: i32) -> Marks { [Mark { index: 0, point: Point { x, y: x } }] }

fn stroke(id: StrokeId) -> Fact { :shape(id, Shape { marks: dot(id, i32(id)) }) }

fn counts(surviving: Size, drawn: Size) -> Tally { Tally { drawn, surviving, allowance: 10 } }

// The facts all arrive at `slots`, and none stands for a miss.
fn fits(heard: [Fact?], slots: Int = 90) -> Bool {
  known = lesson_file.parse(text)
  var witness = Witness(known, 10)
  for news in heard {
    if news is some(told) { witness.hear(told, slots) } else { witness.miss() }
  }

  not witness.is_contradicted
}

test "with nothing missed, every event has to come, in its order" {
  expect fits([stroke(0), stroke(1), :gone(0, 0), :gone(1, 1), stroke(2), :end(counts(1, 3))])
  expect not fits([stroke(0), stroke(1), :gone(1, 1)])
  expect not fits([stroke(1)])
  expect not fits([:points(0, dot(0, 0))])
  expect not fits([stroke(0), stroke(1), :tally(counts(1, 2))])
  expect not fits([stroke(0), stroke(1), :end(counts(2, 2))])
}

test "after a miss, any number of events may have gone by, until a tally says how many" {
  expect fits([none, stroke(2)]) and fits([none, :gone(0, 1)]) and fits([none, :end(counts(1, 3))])
  expect fits([none, :tally(counts(1, 2)), :gone(1, 1), stroke(2)])
  expect not fits([none, :tally(counts(1, 2)), stroke(2)])
}

test "what's heard after a miss can still contradict the lesson" {
  expect not fits([none, stroke(3)])
  expect not fits([none, :gone(0, 2)])
  expect not fits([none, :tally(counts(2, 3))])
  expect not fits([none, stroke(2), none, stroke(0)])
  expect not fits([none, :points(1, dot(1, 7))])
  expect not fits([none, :shape(1, Shape { marks: dot(1, 1), is_last: false })])
}

test "nothing may be heard before it was made" {
  expect fits([none, :gone(0, 0)], 50) and not fits([none, :gone(0, 0)], 49)
  expect fits([none, :tally(counts(1, 3))], 90) and not fits([none, :tally(counts(1, 3))], 89)
}

// ## Generated lessons

// Times aren't otherwise checked, so the stream of a lesson that's only earlier could be telling
// it.
test "a pupil who hears everything refuses any lesson with other events, or later ones" (
  script: Script,
  rate: SlowRate,
  amount: Milliseconds,
) {
  run = watch(deeds_of(shortened(script)), rate, 50)
  events = run.told.filter(told => told.is_event)
  for change in Edit.all {
    for at in 0..run.deeds.size {
      others = edited(run.deeds, change, at, amount)
      other = lesson_file.parse(lesson_text(others)) catch _ { continue }
      var could_tell = others.size == events.size
      for i, timed in others {
        could_tell = could_tell
          and 1000 * events[i].end >= timed.ms * rate
          and agrees(run, timed, run.deeds[i], events[i])
      }

      if could_tell {
        expect view.at(run.stream, 0, other) succeeds
      } else {
        expect view.at(run.stream, 0, other) fails WrongLesson {}
      }
    }
  }
}

// A stroke may differ in the points that were never sent, because it was erased first.
fn agrees(run: Run, other: Timed, real: Timed, event: Told) -> Bool {
  (:draw(points), :shape(id, _)) = (other.deed, event.fact) else return other.deed == real.deed
  stroke = run.strokes[id]
  points.size == stroke.points.size
    and List
      .filled_by(
        points.size,
        index => stroke.arrivals[index] is none or points[index] == stroke.points[index],
      )
      .all(is_same => is_same)
}
