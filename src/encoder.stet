// Turns a lesson into a stream, by deciding what the link carries next.
import ./geometry { Points }
import ./lesson { Action, Event, Lesson }
import ./link { Allowance, Slot }
import ./message { Message, Step }
import ./outline
import ./sender { Sender }

type Encoder { sender: Sender }

pub fn encode(lesson: Lesson, allowance: Allowance) -> List<u8> {
  var encoder = Encoder { sender: Sender(allowance) }
  for event in lesson.events {
    encoder.deliver(event.action, link.first_slot_from(event.time, allowance))
  }

  encoder.sender.send(:end)
  encoder.sender.bytes
}

// Sends a stroke's rough shape or an erasure, which the teacher made just before slot `due`.
fn Encoder.deliver(edit self, action: Action, due: Slot) {
  @sender.wait_until(due)
  match action {
    :draw(points) => @sender.send(rough_shape(points, outline.main_points(points)))
    :erase(id) => @sender.send(:erase(@sender.age_of(id)))
  }
}

fn rough_shape(points: Points, main_points: [Size]) -> Message {
  var steps = List<Step>()
  for i in 1..main_points.size {
    (from, to) = (main_points[i - 1], main_points[i])
    steps.push(Step { skipped: to - from - 1, offset: geometry.offset(points[from], points[to]) })
  }

  :stroke(geometry.offset(geometry.origin, points[0]), steps)
}
