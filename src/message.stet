// The messages of a stream, and their bytes.
//
// Every number is a LEB128 varint. A message begins with `4 * n + kind`:
//
//     kind  message  n                         followed by
//     0     end      0
//     0     wait     slots, its own included
//     1     stroke   main points, less one     an offset, then n times a count skipped and an offset
//     2     erase    age
//     3     refine   age                       an index and an offset
//
// An offset with both parts from -4 to 3 is the one byte `8 * (x + 4) + (y + 4)`. Any other is
// `64 + zigzag(x)` and then `zigzag(y)`.
must only panic explicitly

import cursor { Cursor }
import leb128
import ./geometry { Delta, Offset }

pub type Message =
  | end
  | wait(slots: Pause)
  | stroke(start: Offset, steps: List<Step>)
  | erase(age: Age)
  | refine(age: Age, index: Size, correction: Offset)

pub type Pause = Int where 1 <= it < 1 << 62

// Names a stroke by how many have been sent since. Most messages are about a recent stroke, so this
// is shorter than its id.
pub type Age = Size

// The move from one main point to the next, past some points that are left for later.
pub data Step { skipped: Size, offset: Offset }

pub table ReadError | message: Str {
  cut_short         | "the stream is cut short"
  number_too_large  | "a number in the stream is too large"
}

pub fn encode(message: Message) -> List<u8> {
  var out = List<u8>()
  match message {
    :end => put_head(edit out, 0, 0)
    :wait(slots) => put_head(edit out, 0, slots)
    :stroke(start, steps) => {
      put_head(edit out, 1, steps.size)
      put_offset(edit out, start)
      for step in steps {
        leb128.put(edit out, u64(step.skipped))
        put_offset(edit out, step.offset)
      }
    }
    :erase(age) => put_head(edit out, 2, age)
    :refine(age, index, correction) => {
      put_head(edit out, 3, age)
      leb128.put(edit out, u64(index))
      put_offset(edit out, correction)
    }
  }

  out
}

pub fn read(edit input: Cursor) -> Message {
  head = read_number(edit input)
  n = Int(head / 4)
  match head % 4 {
    0 => if n == 0 { :end } else { :wait(n) }
    1 => {
      start = read_offset(edit input)
      var steps = List<Step>()
      for _ in 0..n {
        skipped = read_size(edit input)
        steps.push(Step { skipped, offset: read_offset(edit input) })
      }

      :stroke(start, steps)
    }
    2 => :erase(Age.of(n) else fail ReadError.number_too_large)
    else => {
      age = Age.of(n) else fail ReadError.number_too_large
      index = read_size(edit input)
      :refine(age, index, read_offset(edit input))
    }
  }
}

fn put_head(edit out: List<u8>, kind: u8, n: Int) {
  require kind < 4 and 0 <= n < 1 << 62

  leb128.put(edit out, 4 * u64(n) + kind)
}

fn put_offset(edit out: List<u8>, offset: Offset) {
  if -4 <= offset.x <= 3 and -4 <= offset.y <= 3 {
    leb128.put(edit out, u64(8 * (offset.x + 4) + (offset.y + 4)))
  } else {
    leb128.put(edit out, 64 + leb128.zigzag(offset.x))
    leb128.put(edit out, leb128.zigzag(offset.y))
  }
}

fn read_offset(edit input: Cursor) -> Offset {
  code = read_number(edit input)
  if code < 64 { return Offset { x: Int(code) / 8 - 4, y: Int(code) % 8 - 4 } }

  Offset { x: to_delta(code - 64), y: to_delta(read_number(edit input)) }
}

fn to_delta(zigzag: u64) -> Delta {
  Delta.of(leb128.from_zigzag(zigzag)) else fail ReadError.number_too_large
}

pub fn read_size(edit input: Cursor) -> Size {
  Size.of(read_number(edit input)) else fail ReadError.number_too_large
}

fn read_number(edit input: Cursor) -> u64 {
  input.varint() catch e {
    match e.kind {
      :truncated => fail ReadError.cut_short
      :too_large => fail ReadError.number_too_large
    }
  }
}
