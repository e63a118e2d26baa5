// The pupil's end of a bad link, which finds the sound messages in a recording and the holes
// between them. A recording has a byte for each slot, and any of them may be wrong.
must only panic explicitly

import ../link { Allowance, Slot }
import ./fact { Fact }
import ./frame { Frame }

pub type Recording {
  pub readonly bytes: [u8],
  pub readonly allowance: Allowance?,  // It's none if every tally is lost.
}

// The slots from `start` up to `end`.
pub data Span { start: Slot, end: Slot }

// A tally or an end, which states an allowance.
pub data Statement { slots: Span, allowance: Allowance, is_end: Bool }

// Returns none if there's nothing sound in it.
pub fn open(bytes: [u8]) -> Recording? {
  claim never panics
  claim terminates

  (first_sound, _) = try next_frame(bytes, 0)
  Recording { bytes, allowance: next_statement(bytes, first_sound)?.allowance }
}

// Returns them all, in order, even those after an end.
pub fn Recording.statements(self) -> List<Statement> {
  var found = List<Statement>(), slot: Size = 0
  while next_statement(@bytes, slot) is some(stated) {
    slot = stated.slots.end
    found.push(stated)
  }

  found
}

// Returns false only if all the statements give one allowance. It's just a shortcut: going through
// them checks every frame on the way, which would double the time that a noisy recording takes. It
// can't take their place, since it also finds a tally that's spelled inside another message.
pub fn Recording.may_have_two_allowances(self) -> Bool {
  for slot in 0..@bytes.size {
    if frame.tally_at(@bytes, slot) is some(tally) and tally.allowance != @allowance { return true }
  }

  false
}

// Passes on each fact that's heard, and none wherever something is missed, in order. Each comes
// with how many slots have ended by then. Nothing is heard in the `outages`. It returns true if the
// end is.
pub fn Recording.listen<E>(self, outages: [Span], hear: fn(Int, Fact?) fails E) -> Bool {
  var slot: Size = 0, ahead = outages.sorted_by(outage => -outage.start)
  while next_frame(@bytes, slot) is some((start, frame)) {
    end = start + frame.size

    // There's no telling where in a lost frame the damage is, so all of it counts as missed.
    if not is_idle(@bytes[slot..start]) { hear(slot + 1, none) }
    if first_missed(edit ahead, slot, end) is some(missed) { hear(missed + 1, none) }
    if first_missed(edit ahead, start, end) is none {
      hear(end, frame.fact)
      if frame.fact is :end(_) { return true }
    }

    slot = end
  }

  hear(slot + 1, none)
  false
}

// Returns the first tally or end from a slot on.
fn next_statement(bytes: [u8], from: Size) -> Statement? {
  claim if result is some(stated) { from < stated.slots.end <= bytes.size }

  var slot = from
  while next_frame(bytes, slot) is some((start, frame)) {
    slot = start + frame.size
    if frame.fact.stated_tally() is some(tally) {
      slots = Span { start, end: slot }
      return Statement { slots, allowance: tally.allowance, is_end: frame.fact is :end(_) }
    }
  }

  none
}

// Returns the first sound frame from a slot on, and where it starts.
fn next_frame(bytes: [u8], from: Size) -> (Size, Frame)? {
  claim if result is some((start, found)) { from <= start and start + found.size <= bytes.size }

  for start in from..bytes.size {
    found = frame.read(bytes, start) else continue

    // Each stroke took a frame, so a larger count is noise, and mustn't be given memory.
    if found.fact.strokes_drawn() <= (start + found.size) / frame.min_size { return (start, found) }
  }

  none
}

fn is_idle(between_frames: [u8]) -> Bool {
  between_frames.size < frame.min_size and between_frames.all(byte => byte == frame.filler)
}

// Returns the first slot from `start` up to `end` that's in an outage. The one that starts soonest
// is last in `ahead`, and is dropped once it's over.
fn first_missed(edit ahead: List<Span>, start: Size, end: Size) -> Slot? {
  while ahead.last() is some(outage) and outage.end <= start { _ = ahead.pop() }

  missed = max((try ahead.last()).start, start)
  if missed < end { missed } else { none }
}
