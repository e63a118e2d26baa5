// What a pupil makes of the facts that they hear, whichever others they miss.
import sorted { SortedMap }
import ../geometry { Mark, Point }
import ../lesson { StrokeId }
import ./fact { Fact, Marks, Shape, Tally }

// What has been heard of one stroke. An erased one keeps its points, to measure errors against.
pub type Ink {
  arrived: SortedMap<Size, Point> = SortedMap.new(),
  main_heard: Int = 0,                   // How many of its main points, from the first on.
  pub readonly full_size: Size? = none,  // It's known once all of them have been heard.

  // If it's erased, so is every stroke from it up to this id. Each round tells of the same erased
  // strokes again, and this lets a whole run of them be passed over at once.
  erased_until: StrokeId? = none,
}

pub fn Ink.is_erased(self) -> Bool { @erased_until is not none }

pub fn Ink.is_shown(self) -> Bool { @full_size is not none and not @is_erased() }

// Returns the points that have arrived, in order, or nothing until the rough shape is whole.
pub fn Ink.marks(self) -> List<Mark> {
  size = @full_size else return []
  @arrived.iter().less_than(size).map((index, point) => Mark { index, point })
}

fn Ink.add(edit self, marks: Marks) {
  for mark in marks {
    if not @arrived.has(mark.index) { _ = @arrived.put(mark.index, mark.point) }
  }
}

pub type Pupil {
  pub readonly inks: List<Ink> = [],  // By id, up to the last stroke that's known to be drawn.
  shown_count: Int = 0,
  erased_count: Int = 0,
  pub readonly is_sure: Bool = true,  // Of which strokes are on the board.
}

pub fn Pupil.new() -> Pupil { Pupil {} }

// Any slot that isn't accounted for may have held a stroke or an erasure.
pub fn Pupil.miss(edit self) { @is_sure = false }

pub fn Pupil.hear(edit self, told: Fact) {
  while @inks.size < told.strokes_drawn() { @inks.push(Ink {}) }
  match told {
    :idle => {}
    :tally(tally) | :end(tally) => @is_sure = @agrees_with(tally)
    :gone(first, last) => @erase(first, last)
    :shape(id, shape) => @add_shape(id, shape)
    :points(id, marks) => @inks[id].add(marks)
  }
}

// A pupil who knows of as many erasures as there have been knows of them all. If they also have as
// many strokes as survive, those are the right ones.
fn Pupil.agrees_with(self, tally: Tally) -> Bool {
  @erased_count == tally.drawn - tally.surviving and @shown_count == tally.surviving
}

fn Pupil.erase(edit self, first: StrokeId, last: StrokeId) {
  var id = first
  while id <= last {
    next = @inks[id].erased_until else id + 1
    if @inks[id].is_shown() { @shown_count -= 1 }
    if not @inks[id].is_erased() { @erased_count += 1 }
    @inks[id].erased_until = max(next, last + 1)
    id = next
  }
}

fn Pupil.add_shape(edit self, id: StrokeId, shape: Shape) {
  edit ink = @inks[id]
  ink.add(shape.marks)
  if ink.full_size is not none or ink.is_erased() or shape.earlier > ink.main_heard { return }

  ink.main_heard = max(ink.main_heard, shape.earlier + shape.marks.size)
  if shape.is_last {
    ink.full_size = shape.marks[shape.marks.size - 1].index + 1
    @shown_count += 1
  }
}
