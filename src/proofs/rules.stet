// The inductions that the rules are proved with.
part of rules

proof fn has_every_point(arrived: [Point?], original: [Point]) {
  require is_drawn_from(arrived, original) and every point in arrived { point is not none }
  claim sketch.in_order(arrived) == original

  if arrived.size > 0 {
    has_every_point(arrived[..arrived.size - 1], original[..original.size - 1])
  }
}

// Each start of a stream tells a start of its lesson.
proof fn tells_so_far(sent: Transcript, events: [Event], count: Int) {
  require tells(sent, events) and 0 <= count <= sent.messages.size

  spec seen = sent.messages[..count].count(is_event)
  claim seen <= events.size and tells(sent.first(count), events[..seen])
  claim count < sent.messages.size or seen == events.size

  decreases sent.messages.size

  if sent.messages.last() is some(last) {
    spec earlier = sent.first(sent.messages.size - 1)
    spec told = if is_event(last) { events[..events.size - 1] } else { events }
    tells_so_far(earlier, told, min(count, earlier.messages.size))
  }
}

proof fn is_never_early(sent: Transcript, events: [Event]) {
  require tells(sent, events)
  claim every event in events { event.time.units * sent.allowance < 1000 * sent.slots() }
  decreases sent.messages.size

  if sent.messages.last() is some(last) {
    spec told = if is_event(last) { events[..events.size - 1] } else { events }
    is_never_early(sent.first(sent.messages.size - 1), told)
  }
}
