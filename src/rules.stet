// The rules of NOTES.md, as claims that run from a lesson to what a pupil sees.
import ./lesson { Event }
import ./message { Message }
import ./transcript { Transcript }

// True if a stream has a stroke or an erasure for each of the teacher's events, in the same order.
pub spec fn tells(sent: Transcript, events: [Event]) -> Bool {
  decreases sent.messages.size

  last = sent.messages.last() else return events.is_empty()
  earlier = sent.first(sent.messages.size - 1)
  if not is_event(last) { return tells(earlier, events) }

  event = events.last() else return false
  tells(earlier, events[..events.size - 1]) and is_on_time(earlier, event)
}

pub spec fn is_event(message: Message) -> Bool { message is :stroke(_, _) | :erase(_) }

// True if an event that's sent next starts in the first slot after the teacher made it, or else
// straight after the event before it. Refinements play no part in that.
pub spec fn is_on_time(earlier: Transcript, event: Event) -> Bool {
  due = (event.time.units * earlier.allowance).ceil_div(1000)
  earlier.slots() == max(due, rough_by(earlier))
}

// How many slots have ended when the last stroke or erasure is complete, or else the header.
pub spec fn rough_by(sent: Transcript) -> Int {
  decreases sent.messages.size

  last = sent.messages.last() else return sent.slots()
  if is_event(last) { sent.slots() } else { rough_by(sent.first(sent.messages.size - 1)) }
}
