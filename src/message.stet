// The messages of a stream, and their bytes.
//
// Every number is a LEB128 varint. A message begins with `4 * n + kind`:
//
//     kind  message  n                         followed by
//     0     end      0
//     0     wait     slots, its own included
//     1     stroke   main points, less one     an offset, then n times a count skipped and an offset
//     2     erase    age
//     3     refine   age                       an index and an offset
//
// An offset with both parts from -4 to 3 is the one byte `8 * (x + 4) + (y + 4)`. Any other is
// `64 + zigzag(x)` and then `zigzag(y)`.
must only panic explicitly

import cursor { Cursor }
import leb128
import ./geometry { Delta, Offset }

pub type Message =
  | end
  | wait(slots: Pause)
  | stroke(start: Offset, steps: List<Step>)
  | erase(age: Age)
  | refine(age: Age, index: Size, correction: Offset)

pub type Pause = Int where 1 <= it < 1 << 62

// Names a stroke by how many have been sent since. Most messages are about a recent stroke, so this
// is shorter than its id.
pub type Age = Size

// The move from one main point to the next, past some points that are left for later.
pub data Step { skipped: Size, offset: Offset }

pub table ReadError | message: Str {
  cut_short         | "the stream is cut short"
  number_too_large  | "a number in the stream is too large"
}

// Every message reads back as it was written, whatever follows it.
pub proof fn reads_back(message: Message, stream: [u8]) {
  require stream.starts_with(encode(message))
  claim first_message(stream) == message
}

fn first_message(stream: [u8]) -> Message {
  var input = cursor.new(stream)
  read(edit input)
}

// ## A message

pub spec fn message_bytes(message: Message) -> List<u8> {
  match message {
    :end => leb128.encoding(0)
    :wait(slots) => leb128.encoding(4 * slots)
    :stroke(start, steps) => {
      leb128.encoding(4 * steps.size + 1) + offset_bytes(start) + steps.flat_map(step_bytes)
    }
    :erase(age) => leb128.encoding(4 * age + 2)
    :refine(age, index, correction) => {
      leb128.encoding(4 * age + 3) + leb128.encoding(index) + offset_bytes(correction)
    }
  }
}

pub fn encode(message: Message) -> List<u8> {
  claim result == message_bytes(message)

  var out = List<u8>()
  match message {
    :end => put_head(edit out, 0, 0)
    :wait(slots) => put_head(edit out, 0, slots)
    :stroke(start, steps) => {
      put_head(edit out, 1, steps.size)
      put_offset(edit out, start)
      put_steps(edit out, steps)
    }
    :erase(age) => put_head(edit out, 2, age)
    :refine(age, index, correction) => {
      put_head(edit out, 3, age)
      leb128.put(edit out, u64(index))
      put_offset(edit out, correction)
    }
  }

  out
}

pub fn read(edit input: Cursor) -> Message {
  claim if succeeds { input.rest.size < old input.rest.size }
  claim every message: Message {
    if (old input.rest).starts_with(message_bytes(message)) {
      succeeds and result == message and old input.rest == message_bytes(message) + input.rest
    }
  }

  head = read_number(edit input)
  n = Int(head / 4)
  match head % 4 {
    0 => if n == 0 { :end } else { :wait(n) }
    1 => {
      start = read_offset(edit input)
      :stroke(start, read_steps(edit input, n))
    }
    2 => :erase(Age.of(n) else fail ReadError.number_too_large)
    else => {
      age = Age.of(n) else fail ReadError.number_too_large
      index = read_size(edit input)
      :refine(age, index, read_offset(edit input))
    }
  }
}

fn put_head(edit out: List<u8>, kind: u8, n: Int) {
  require kind < 4 and 0 <= n < 1 << 62

  leb128.put(edit out, 4 * u64(n) + kind)
}

// ## A stroke's steps

spec fn step_bytes(step: Step) -> List<u8> {
  leb128.encoding(step.skipped) + offset_bytes(step.offset)
}

fn put_steps(edit out: List<u8>, steps: [Step]) {
  claim out == old out + steps.flat_map(step_bytes)

  for step in steps {
    leb128.put(edit out, u64(step.skipped))
    put_offset(edit out, step.offset)
  }
}

fn read_steps(edit input: Cursor, count: Int) -> List<Step> {
  claim every steps: List<Step> {
    if steps.size == count and (old input.rest).starts_with(steps.flat_map(step_bytes)) {
      succeeds and result == steps and old input.rest == steps.flat_map(step_bytes) + input.rest
    }
  }

  var found = List<Step>()
  for i in 0..count {
    invariant every steps: List<Step> {
      if steps.size == count and (old input.rest).starts_with(steps.flat_map(step_bytes)) {
        found == steps[..i] and old input.rest == steps[..i].flat_map(step_bytes) + input.rest
      }
    }

    found.push(read_step(edit input))
  }

  found
}

fn read_step(edit input: Cursor) -> Step {
  claim every step: Step {
    if (old input.rest).starts_with(step_bytes(step)) {
      succeeds and result == step and old input.rest == step_bytes(step) + input.rest
    }
  }

  skipped = read_size(edit input)
  Step { skipped, offset: read_offset(edit input) }
}

// ## An offset

pub spec fn offset_bytes(offset: Offset) -> List<u8> {
  if -4 <= offset.x <= 3 and -4 <= offset.y <= 3 {
    leb128.encoding(8 * (offset.x + 4) + (offset.y + 4))
  } else {
    leb128.encoding(64 + leb128.zigzag(offset.x)) + leb128.encoding(leb128.zigzag(offset.y))
  }
}

pub fn put_offset(edit out: List<u8>, offset: Offset) {
  claim out == old out + offset_bytes(offset)

  if -4 <= offset.x <= 3 and -4 <= offset.y <= 3 {
    leb128.put(edit out, u64(8 * (offset.x + 4) + (offset.y + 4)))
  } else {
    leb128.put(edit out, 64 + leb128.zigzag(offset.x))
    leb128.put(edit out, leb128.zigzag(offset.y))
  }
}

pub fn read_offset(edit input: Cursor) -> Offset {
  claim every offset: Offset {
    if (old input.rest).starts_with(offset_bytes(offset)) {
      succeeds and result == offset and old input.rest == offset_bytes(offset) + input.rest
    }
  }

  code = read_number(edit input)
  if code < 64 { return Offset { x: Int(code) / 8 - 4, y: Int(code) % 8 - 4 } }

  Offset { x: to_delta(code - 64), y: to_delta(read_number(edit input)) }
}

fn to_delta(zigzag: u64) -> Delta {
  claim every delta: Delta {
    if zigzag == leb128.zigzag(delta) { succeeds and result == delta }
  }

  Delta.of(leb128.from_zigzag(zigzag)) else fail ReadError.number_too_large
}

// ## A number

pub fn read_size(edit input: Cursor) -> Size {
  Size.of(read_number(edit input)) else fail ReadError.number_too_large
}

fn read_number(edit input: Cursor) -> u64 {
  claim every n: u64 {
    if (old input.rest).starts_with(leb128.encoding(n)) {
      succeeds and result == n and old input.rest == leb128.encoding(n) + input.rest
    }
  }

  input.varint() catch e {
    match e.kind {
      :truncated => fail ReadError.cut_short
      :too_large => fail ReadError.number_too_large
    }
  }
}
