// The pupil's board, which is built from the messages that have arrived and from nothing else.
must only panic explicitly

import sorted { Entry, SortedMap }
import ./geometry { Mark, Offset, Point }
import ./lesson { StrokeId }
import ./message { Age, Message, Step }
import ./sketch { Sketch, rough_points }

pub type Stroke {
  pub readonly full_size: Size,  // How many points the teacher's stroke has.
  pub readonly is_erased: Bool = false,
  arrived: SortedMap<Size, Point>,  // By their indexes in the teacher's stroke.
}
  claim @arrived.is_valid() and @arrived.has(0)
  claim every entry in @arrived.entries() { entry.key < @full_size }

// Erased strokes are kept, so that a stroke's id is its position.
pub type Board { pub readonly strokes: List<Stroke> = [] }

pub table BoardError | message: Str {
  unsent_stroke      | "the stream refers to a stroke that it hasn't sent"
  erased_stroke      | "the stream refers to a stroke that it has erased"
  bad_index          | "the stream adds a point where its stroke has no gap"
  off_the_board      | "the stream has a point that's out of range"
}

// The stroke's point at each index, or none if that hasn't arrived.
pub spec fn Stroke.by_index(self) -> List<Point?> {
  claim result.size == @full_size
  claim every index in 0..@full_size { result[index] == @arrived.value_of(index) }

  range_list(0, @full_size).map(index => @arrived.value_of(index))
}

pub spec fn Board.sketches(self) -> List<Sketch> {
  @strokes.map(stroke => Sketch { points: stroke.by_index(), is_erased: stroke.is_erased })
}

// Returns the points that have arrived, in the order that the pen visited them.
pub fn Stroke.marks(self) -> List<Mark> {
  @arrived.iter().map((index, point) => Mark { index, point })
}

pub fn Stroke.points(self) -> List<Point> {
  claim result == sketch.in_order(@by_index())

  proof @arrived.is_ascending_when_valid()
  proof lists_in_order(@arrived.entries(), @by_index())
  @arrived.values()
}

// A map lists its values in the order of their keys.
proof fn lists_in_order(entries: [Entry<Size, Point>], points: [Point?]) {
  require every j in 0..entries.size {
    every i in 0..j { entries[i].key < entries[j].key }
  }

  require every entry in entries { entry.key < points.size and points[entry.key] == entry.value }
  require every index, point in points {
    point is none or any entry in entries { entry.key == index }
  }

  claim entries.map(entry => entry.value) == sketch.in_order(points)
  decreases points.size

  if points.last() is some(last) {
    spec kept = if last is none { entries.size } else { entries.size - 1 }
    lists_in_order(entries[..kept], points[..points.size - 1])
  }
}

pub fn Board.new() -> Board { Board {} }

pub fn Board.apply(edit self, next: Message) {
  // A message has just the effect that it's defined to have, and is only refused if it has none.
  claim succeeds == (sketch.after((old self).sketches(), next) is not none)
  claim if succeeds { sketch.after((old self).sketches(), next) == @sketches() }

  // Only a stroke's own message adds it to the board.
  claim @strokes.size == old @strokes.size + if succeeds and next is :stroke(_, _) { 1 } else { 0 }

  // Nothing brings back an erased stroke, and only its own erasure takes a stroke away.
  claim every id, before in old @strokes {
    @strokes[id].is_erased
      == (before.is_erased or (succeeds and next is :erase(age) and id + age + 1 == @strokes.size))
  }

  // A refinement is refused unless its stroke has arrived and hasn't been erased.
  claim if succeeds and next is :refine(age, _, _) {
    age < old @strokes.size and not (old @strokes)[old @strokes.size - 1 - age].is_erased
  }

  match next {
    :stroke(start, steps) => @strokes.push(rough_stroke(start, steps))
    :erase(age) => {
      id = @visible_id(age)
      @strokes[id].is_erased = true
    }
    :refine(age, index, correction) => {
      id = @visible_id(age)
      @strokes[id].refine(index, correction)
    }
    :wait(_) | :end => {}
  }
}

fn Board.visible_id(self, age: Age) -> StrokeId {
  if age >= @strokes.size { fail BoardError.unsent_stroke }

  id = @strokes.size - 1 - age
  if @strokes[id].is_erased { fail BoardError.erased_stroke }
  id
}

fn rough_stroke(start: Offset, steps: [Step]) -> Stroke {
  claim succeeds == (rough_points(start, steps) is not none)
  claim if succeeds {
    rough_points(start, steps) == result.by_index() and not result.is_erased
  }

  var arrived = SortedMap.new<Size, Point>(), size: Size = 1
  var pen = geometry.moved(geometry.origin, start) else fail BoardError.off_the_board
  _ = arrived.put(0, pen)
  for done, step in steps {
    invariant arrived.is_valid() and every entry in arrived.entries() { entry.key < size }
    invariant rough_points(start, steps[..done]) is some(points)
      and points.size == size
      and points[size - 1] == pen
      and every index in 0..size { points[index] == arrived.value_of(index) }

    pen = geometry.moved(pen, step.offset) else fail BoardError.off_the_board
    size = Size.of(size + step.skipped + 1) else fail BoardError.bad_index
    _ = arrived.put(size - 1, pen)
  }

  Stroke { full_size: size, arrived }
}

// A refinement can only add a point between two others. It can't move one or lengthen the stroke.
fn Stroke.refine(edit self, index: Size, correction: Offset) {
  spec added = sketch.refined_point((old self).by_index(), index, correction)
  claim succeeds == (added is not none) and @is_erased == old @is_erased
  claim if succeeds {
    @by_index() == (old self).by_index().with_item_at(index, added)
  }

  before = @arrived.iter().at_most(index).descending().next() else panic("index 0 has arrived")
  after = @arrived.iter().greater_than(index).next() else fail BoardError.bad_index
  if before.key == index { fail BoardError.bad_index }
  if not (before.key < index < after.key) { panic("the map keeps its keys in order") }

  spec points = @by_index()
  prove points[before.key] == before.value and points[after.key] == after.value
  prove every between in before.key + 1..after.key { points[between] is none }
  prove sketch.last_before(points, index) == before.key
  prove sketch.first_after(points, index) == after.key

  guess = geometry.predict(
    Mark { index: before.key, point: before.value },
    Mark { index: after.key, point: after.value },
    index,
  )
  point = geometry.moved(guess, correction) else fail BoardError.off_the_board
  _ = @arrived.put(index, point)
}
