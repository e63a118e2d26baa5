// Tells if a plain stream was made from a lesson. sturdy/witness.stet does that for a sturdy one.
import ./board { Stroke }
import ./geometry { Points }
import ./lesson { Lesson }
import ./link
import ./playback { Playback }

// Returns true if the stream brings the lesson's strokes and erasures in their order, and none
// before its time. One that's cut short only has to bring the first of them.
pub fn could_tell(whole: Playback, lesson: Lesson) -> Bool {
  if not whole.is_cut_short and whole.arrivals.size < lesson.events.size { return false }

  for i, arrival in whole.arrivals {
    event = lesson.events.get(i) else return false
    is_same = match arrival.change {
      :draw(id) => event.action is :draw(points) and is_drawn_from(whole.board.strokes[id], points)
      :erase(id) => event.action == :erase(id)
    }

    if not is_same or arrival.slot < link.first_slot_from(event.time, whole.allowance) {
      return false
    }
  }

  true
}

fn is_drawn_from(stroke: Stroke, original: Points) -> Bool {
  stroke.full_size == original.size
    and stroke.marks().all(mark => mark.point == original[mark.index])
}
