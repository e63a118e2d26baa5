// The pupil's board, which is built from the messages that have arrived and from nothing else.
must only panic explicitly

import sorted { SortedMap }
import ./geometry { Mark, Offset, Point }
import ./lesson { StrokeId }
import ./message { Age, Message, Step }

pub type Stroke {
  pub readonly full_size: Size,  // How many points the teacher's stroke has.
  pub readonly is_erased: Bool = false,
  arrived: SortedMap<Size, Point>,  // By their indexes in the teacher's stroke.
}

// Erased strokes are kept, so that a stroke's id is its position.
pub type Board { pub readonly strokes: List<Stroke> = [] }

pub table BoardError | message: Str {
  unsent_stroke      | "the stream refers to a stroke that it hasn't sent"
  erased_stroke      | "the stream refers to a stroke that it has erased"
  bad_index          | "the stream adds a point where its stroke has no gap"
  off_the_board      | "the stream has a point that's out of range"
}

// Returns the points that have arrived, in the order that the pen visited them.
pub fn Stroke.marks(self) -> List<Mark> {
  @arrived.iter().map((index, point) => Mark { index, point })
}

pub fn Stroke.points(self) -> List<Point> { @arrived.values() }

pub fn Board.new() -> Board { Board {} }

pub fn Board.apply(edit self, next: Message) {
  // Only a stroke's own message adds it to the board.
  claim @strokes.size == old @strokes.size + if succeeds and next is :stroke(_, _) { 1 } else { 0 }

  // Nothing brings back an erased stroke, and only its own erasure takes a stroke away.
  claim every id, before in old @strokes {
    @strokes[id].is_erased
      == (before.is_erased or (succeeds and next is :erase(age) and id + age + 1 == @strokes.size))
  }

  // A refinement is refused unless its stroke has arrived and hasn't been erased.
  claim if succeeds and next is :refine(age, _, _) {
    age < old @strokes.size and not (old @strokes)[old @strokes.size - 1 - age].is_erased
  }

  match next {
    :stroke(start, steps) => @strokes.push(rough_stroke(start, steps))
    :erase(age) => {
      id = @visible_id(age)
      @strokes[id].is_erased = true
    }
    :refine(age, index, correction) => {
      id = @visible_id(age)
      @strokes[id].refine(index, correction)
    }
    :wait(_) | :end => {}
  }
}

fn Board.visible_id(self, age: Age) -> StrokeId {
  if age >= @strokes.size { fail BoardError.unsent_stroke }

  id = @strokes.size - 1 - age
  if @strokes[id].is_erased { fail BoardError.erased_stroke }
  id
}

fn rough_stroke(start: Offset, steps: [Step]) -> Stroke {
  var arrived = SortedMap.new<Size, Point>(), size: Size = 1
  var pen = geometry.moved(geometry.origin, start) else fail BoardError.off_the_board
  _ = arrived.put(0, pen)
  for step in steps {
    pen = geometry.moved(pen, step.offset) else fail BoardError.off_the_board
    size = Size.of(size + step.skipped + 1) else fail BoardError.bad_index
    _ = arrived.put(size - 1, pen)
  }

  Stroke { full_size: size, arrived }
}

// A refinement can only add a point between two others. It can't move one or lengthen the stroke.
fn Stroke.refine(edit self, index: Size, correction: Offset) {
  before = @arrived.iter().at_most(index).descending().next() else panic("index 0 has arrived")
  after = @arrived.iter().greater_than(index).next() else fail BoardError.bad_index
  if before.key == index { fail BoardError.bad_index }
  if not (before.key < index < after.key) { panic("the map keeps its keys in order") }

  guess = geometry.predict(
    Mark { index: before.key, point: before.value },
    Mark { index: after.key, point: after.value },
    index,
  )
  point = geometry.moved(guess, correction) else fail BoardError.off_the_board
  _ = @arrived.put(index, point)
}
