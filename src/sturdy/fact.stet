// The messages of a sturdy stream. Each is a fact about the board as it has been sent so far, and
// means the same to a pupil whatever else they've heard.
//
// Numbers and offsets are written as in a plain stream. A fact begins with `8 * n + kind`:
//
//     kind  fact                 n                   followed by
//     0     idle                 0
//     1     tally                strokes drawn       strokes surviving, and the allowance
//     2     end                  strokes drawn       the same
//     3     gone                 the first stroke    how many more
//     4     a whole rough shape  its stroke          a trail, from index 0
//     5     part of one          its stroke          2 * earlier + is_last, an index and a trail
//     6     one finer point      its stroke          an index and an offset
//     7     several              its stroke          an index and a trail
//
// A trail is a count of steps, an offset, and then a count skipped and an offset for each step. A
// fact's first offset is from 0,0.
must only panic explicitly

import cursor { Cursor }
import leb128
import ../geometry { Mark, Point }
import ../lesson { StrokeId }
import ../link { Allowance }
import ../message { put_offset, read_offset, read_size }

pub type Fact =
  | idle
  | tally(Tally)
  | end(Tally)
  | gone(first: StrokeId, last: StrokeId)  // These are erased, and so are any between them.
  | shape(id: StrokeId, Shape)
  | points(id: StrokeId, Marks)

// It gives the allowance too, since a pupil may have missed the start.
pub data Tally { drawn: Size, surviving: Size, allowance: Allowance }

// Some of a stroke's main points, which come straight after `earlier` others.
pub data Shape { marks: Marks, earlier: Size = 0, is_last: Bool = true }
  where can_be_shape(marks, earlier)

// A shape starts at its stroke's first point, and that stroke's size has to be a Size.
fn can_be_shape(marks: Marks, earlier: Size) -> Bool {
  (earlier > 0 or marks[0].index == 0) and marks[marks.size - 1].index < 1 << 56
}

pub fn Shape.last_index(self) -> Size { @marks[@marks.size - 1].index }

// Points of one stroke, in the order that the pen visited them.
pub type Marks = List<Mark> where it.size > 0

// Returns how many strokes must have been drawn, at least, for it to be true.
pub fn Fact.strokes_drawn(self) -> Int {
  match self {
    :idle => 0
    :tally(tally) | :end(tally) => tally.drawn
    :gone(_, id) | :shape(id, _) | :points(id, _) => id + 1
  }
}

pub fn Fact.stated_tally(self) -> Tally? {
  if self is :tally(tally) | :end(tally) { tally } else { none }
}

// A kind's number in the format is its position here.
type Kind = idle | tally | end | gone | whole_shape | shape_part | one_point | several_points

const kind_count = Kind.all.size

fn kind_of(head: Size) -> Kind { Kind.all[head % kind_count] }

// ## Writing

pub fn put(edit out: List<u8>, fact: Fact) {
  match fact {
    :idle => put_head(edit out, :idle, 0)
    :tally(tally) => put_tally(edit out, :tally, tally)
    :end(tally) => put_tally(edit out, :end, tally)
    :gone(first, last) => {
      put_head(edit out, :gone, first)
      put_size(edit out, Size.of(last - first) else panic("a run has a stroke"))
    }
    :shape(id, shape) => {
      if shape.earlier == 0 and shape.is_last {
        put_head(edit out, :whole_shape, id)
      } else {
        put_head(edit out, :shape_part, id)
        leb128.put(edit out, u64(2 * shape.earlier + Int(shape.is_last)))
        put_size(edit out, shape.marks[0].index)
      }

      put_trail(edit out, shape.marks)
    }
    :points(id, marks) => {
      put_head(edit out, if marks.size == 1 { :one_point } else { :several_points }, id)
      put_size(edit out, marks[0].index)
      if marks.size == 1 {
        put_offset(edit out, geometry.offset(geometry.origin, marks[0].point))
      } else {
        put_trail(edit out, marks)
      }
    }
  }
}

fn put_head(edit out: List<u8>, kind: Kind, n: Size) {
  leb128.put(edit out, u64(kind_count * n + Int(kind)))
}

fn put_size(edit out: List<u8>, n: Size) { leb128.put(edit out, u64(n)) }

fn put_tally(edit out: List<u8>, kind: Kind, tally: Tally) {
  put_head(edit out, kind, tally.drawn)
  put_size(edit out, tally.surviving)
  put_size(edit out, tally.allowance)
}

fn put_trail(edit out: List<u8>, marks: Marks) {
  put_size(edit out, marks.size - 1)
  put_offset(edit out, geometry.offset(geometry.origin, marks[0].point))
  for i in 1..marks.size {
    skipped = Size.of(marks[i].index - marks[i - 1].index - 1) else panic("marks are in order")
    put_size(edit out, skipped)
    put_offset(edit out, geometry.offset(marks[i - 1].point, marks[i].point))
  }
}

// ## Reading

// Returns none unless the bytes are just one fact. No fact is the start of another.
pub fn read(bytes: [u8]) -> Fact? {
  var input = cursor.new(bytes)
  fact = read_from(edit input) catch _ { return none }
  if input.is_at_end() { fact } else { none }
}

fn read_from(edit input: Cursor) -> Fact? {
  head = read_size(edit input)
  n = head / kind_count
  match kind_of(head) {
    :idle => if n == 0 { :idle } else { none }
    :tally => :tally(try read_tally(edit input, n))
    :end => :end(try read_tally(edit input, n))
    :gone => :gone(n, try StrokeId.of(n + read_size(edit input)))
    :whole_shape => :shape(n, try read_shape(edit input, 0, 0, true))
    :shape_part => {
      place = read_size(edit input)
      index = read_size(edit input)
      :shape(n, try read_shape(edit input, index, place / 2, place % 2 == 1))
    }
    :one_point => {
      index = read_size(edit input)
      :points(n, [Mark { index, point: try read_point(edit input, geometry.origin) }])
    }
    :several_points => {
      index = read_size(edit input)
      :points(n, try read_trail(edit input, index))
    }
  }
}

fn read_tally(edit input: Cursor, drawn: Size) -> Tally? {
  surviving = read_size(edit input)
  Tally { drawn, surviving, allowance: try Allowance.of(read_size(edit input)) }
}

// The head, and the two that `read_tally` reads.
const numbers_in_tally = 3

// Returns false if a fact of that size, which begins with that byte, can't be a tally or an end.
pub fn may_be_tally(first_byte: u8, size: Int) -> Bool {
  numbers_in_tally <= size <= numbers_in_tally * leb128.max_size
    and kind_of(first_byte) is :tally | :end
}

fn read_shape(edit input: Cursor, first_index: Size, earlier: Size, is_last: Bool) -> Shape? {
  marks = try read_trail(edit input, first_index)
  if can_be_shape(marks, earlier) { Shape { marks, earlier, is_last } } else { none }
}

fn read_trail(edit input: Cursor, first_index: Size) -> Marks? {
  steps = read_size(edit input)
  var pen = Mark { index: first_index, point: try read_point(edit input, geometry.origin) }
  var marks: List<Mark> = [pen]
  for _ in 0..steps {
    index = try Size.of(pen.index + read_size(edit input) + 1)
    pen = Mark { index, point: try read_point(edit input, pen.point) }
    marks.push(pen)
  }

  marks
}

fn read_point(edit input: Cursor, from: Point) -> Point? {
  geometry.moved(from, read_offset(edit input))
}
