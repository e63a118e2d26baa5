// How a fact goes over a bad link, so that a pupil can find it anywhere and tell if it's damaged.
//
// A frame is a byte that gives its whole size, a fact, and a CRC-32 of both, with its low byte
// first. The CRC starts from the number of the frame's first slot, so bytes that turn up in the
// wrong slots are only noise. It catches any one changed byte but the size, and that has to agree
// with where the fact ends.
must only panic explicitly

import crc
import ./fact { Fact, Tally }

const check_size = 4
pub const min_size = 1 + 1 + check_size
pub const max_size = 250

// This goes in idle slots that are too few for a frame, and so can't be hiding a lost one.
pub const filler: u8 = 255

pub data Frame { fact: Fact, size: Int } where min_size <= size <= max_size

// Adds a frame to a stream, which has a byte for each slot so far.
pub fn put(edit stream: List<u8>, told: Fact) {
  slot = stream.size
  stream.push(0)
  fact.put(edit stream, told)

  size = stream.size - slot + check_size
  if size > max_size { panic("16 points fit, unless their stroke has over 2^35") }
  stream[slot] = u8(size)
  stream.put_le32(check(slot, stream[slot..]))
}

// Returns none unless a sound frame starts in that slot.
pub fn read(stream: [u8], slot: Size) -> Frame? {
  claim if result is some(frame) { slot + frame.size <= stream.size }

  size = Int(try stream.get(slot))
  if not min_size <= size <= max_size { return none }

  check_at = slot + size - check_size
  stated = try stream.le32(check_at)
  if stated != check(slot, stream[slot..check_at]) { return none }
  Frame { fact: try fact.read(stream[slot + 1..check_at]), size }
}

// Returns the tally of a sound tally or end that starts in that slot. It's much quicker than
// `read`, since two bytes rule out most slots.
pub inline fn tally_at(stream: [u8], slot: Size) -> Tally? {
  if slot + 1 >= stream.size { return none }
  if not fact.may_be_tally(stream[slot + 1], Int(stream[slot]) - 1 - check_size) { return none }
  (try read(stream, slot)).fact.stated_tally()
}

// Changing any one byte of a sound frame, after its size, makes it unsound.
pub proof fn shows_change(stream: [u8], slot: Size, at: Size, byte: u8) {
  require read(stream, slot) is some(frame) and slot < at < slot + frame.size and byte != stream[at]
  claim read(stream.with_item_at(at, byte), slot) is none

  spec check_at = slot + stream[slot] - check_size
  if at < check_at {
    crc.crc32_shows_change(u32.wrap(slot), stream[slot..check_at], at - slot, byte)
  }
}

fn check(slot: Size, bytes: [u8]) -> u32 { crc.crc32(u32.wrap(slot), bytes) }
