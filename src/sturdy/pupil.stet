// What a pupil makes of the facts that they hear, whichever others they miss.
part proofs/pupil

import sorted { SortedMap }
import ../geometry { Mark, Point }
import ../lesson { Drawing, StrokeId }
import ./fact { Fact, Marks, Shape, Tally }
import ./parts { Parts }
import ./truth

// What has been heard of one stroke. An erased one keeps its points, to measure errors against.
pub type Ink {
  arrived: SortedMap<Size, Point> = SortedMap.new(),
  parts: Parts = Parts(),
  has_rough_shape: Bool = false,  // The parts came to cover it, before the stroke was erased.

  // If it's erased, so is every stroke from it up to this id. Each round tells of the same erased
  // strokes again, and this lets a whole run of them be passed over at once.
  erased_until: StrokeId? = none,
}
  claim @arrived.is_valid()
  claim not @has_rough_shape or @parts.full_size is not none

pub fn Ink.is_erased(self) -> Bool { @erased_until is not none }

pub fn Ink.is_shown(self) -> Bool { @has_rough_shape and not @is_erased() }

// Returns how many points the teacher's stroke has. The stroke has to have its rough shape.
pub fn Ink.full_size(self) -> Size { @parts.full_size else panic("the last part gives the size") }

// True if each point is the teacher's own, at its own index, and the size and any erasure are too.
pub spec fn Ink.is_of(self, drawing: Drawing) -> Bool {
  (drawing.is_erased or not @is_erased())
    and (@parts.full_size is none or @parts.full_size == drawing.points.size)
    and every entry in @arrived.entries() {
      entry.key < drawing.points.size and drawing.points[entry.key] == entry.value
    }
}

// Returns the points that have arrived, in order, or nothing until the rough shape is whole.
pub fn Ink.marks(self) -> List<Mark> {
  claim every drawing: Drawing {
    if @is_of(drawing) { truth.are_of(result, drawing.points) }
  }

  if not @has_rough_shape { return [] }
  @arrived.iter().less_than(@full_size()).map((index, point) => Mark { index, point })
}

// Returns true if a point is past the stroke's end, or isn't the one that was heard before.
fn Ink.contradicts(self, marks: Marks) -> Bool {
  // Rule 11. The teacher's own points never contradict each other.
  claim every drawing: Drawing {
    if @is_of(drawing) and truth.are_of(marks, drawing.points) { not result }
  }

  marks.any(mark => {
    @parts.full_size is some(size) and mark.index >= size
      or @arrived.get(mark.index) is some(point) and point != mark.point
  })
}

fn Ink.contradicts_shape(self, shape: Shape) -> Bool {
  @contradicts(shape.marks)
    or @parts.contradicts(shape)
    or shape.is_last and @arrived.last() is some(point) and point.key > shape.last_index()
}

fn Ink.add(edit self, marks: Marks) {
  claim @has_rough_shape == old @has_rough_shape and @erased_until == old @erased_until
  claim identical(@parts, old @parts)
  claim every mark in marks { @arrived.has(mark.index) }
  claim every entry in @arrived.entries() {
    (old self).arrived.entries().has(entry)
      or marks.has(Mark { index: entry.key, point: entry.value })
  }

  // Rule 13. An older point never stands in for one of these, unless that's a contradiction.
  claim (old self).contradicts(marks) or every mark in marks {
    @arrived.value_of(mark.index) is some(point) and marks.has(Mark { index: mark.index, point })
  }

  for mark in marks {
    if not @arrived.has(mark.index) { _ = @arrived.put(mark.index, mark.point) }
  }
}

pub type Pupil {
  pub readonly inks: List<Ink> = [],  // By id, up to the last stroke that's known to be drawn.
  shown_count: Int = 0,
  erased_count: Int = 0,
  pub readonly is_sure: Bool = true,  // Of which strokes are on the board.
}
  claim @shown_count == @inks.count(ink => ink.is_shown())
  claim @erased_count == @inks.count(ink => ink.is_erased())
  claim every id, ink in @inks {
    if ink.erased_until is some(until) {
      id < until <= @inks.size and every later in id..until { @inks[later].is_erased() }
    }
  }

// Rules 8 and 9. True if all that the pupil has is the teacher's own, and they have just the
// surviving strokes unless they've been warned.
pub spec fn Pupil.is_right(self, board: [Drawing]) -> Bool {
  @is_within(board) and (not @is_sure or @has_strokes_of(board))
}

spec fn Pupil.is_within(self, board: [Drawing]) -> Bool {
  @inks.size <= board.size and every id, ink in @inks { ink.is_of(board[id]) }
}

spec fn Pupil.has_strokes_of(self, board: [Drawing]) -> Bool {
  @inks.size == board.size and every id, ink in @inks { ink.is_shown() != board[id].is_erased }
}

pub fn Pupil.new() -> Pupil {
  claim result.is_right([])

  Pupil {}
}

// Any slot that isn't accounted for may have held a stroke or an erasure.
pub fn Pupil.miss(edit self) {
  // The pupil is still right, whatever the teacher did meanwhile.
  claim every before: List<Drawing> {
    every after: List<Drawing> {
      if (old self).is_right(before) and truth.leads_to(before, after) { @is_right(after) }
    }
  }

  claim @inks == old @inks

  @is_sure = false
}

// Returns true if the fact gives a stroke other points, or another size, than those before it did.
pub fn Pupil.contradicts(self, told: Fact) -> Bool {
  match told {
    :shape(id, shape) => (@inks.get(id) else Ink {}).contradicts_shape(shape)
    :points(id, marks) => @inks.get(id) is some(ink) and ink.contradicts(marks)
    :idle | :tally(_) | :end(_) | :gone(_, _) => false
  }
}

pub fn Pupil.hear(edit self, told: Fact) {
  // Rules 8 and 9. A pupil who is right stays right.
  claim every before: List<Drawing> {
    every after: List<Drawing> {
      if (old self).is_right(before) and truth.tells(told, before, after) { @is_right(after) }
    }
  }

  // No fact, true or not, brings back an erased stroke.
  claim old @inks.size <= @inks.size and every id, ink in old @inks {
    if ink.is_erased() { @inks[id].is_erased() }
  }

  // A point is kept, whichever others were missed.
  claim if told is :points(id, marks) {
    id < @inks.size and every mark in marks { @inks[id].arrived.has(mark.index) }
  }

  @know_of(told.strokes_drawn())
  match told {
    :idle => {}
    :tally(tally) | :end(tally) => @is_sure = @agrees_with(tally)
    :gone(first, last) => @erase(first, last)
    :shape(id, shape) => @add_shape(id, shape)
    :points(id, marks) => @inks[id].add(marks)
  }
}

fn Pupil.know_of(edit self, strokes: Int) {
  claim @inks.size == max(old @inks.size, strokes) and @is_sure == old @is_sure
  claim every id, ink in @inks {
    if id < old @inks.size { ink == (old @inks)[id] } else { ink.is_blank() }
  }

  while @inks.size < strokes { @inks.push(Ink {}) }
}

// A pupil who knows of as many erasures as there have been knows of them all. If they also have as
// many strokes as survive, those are the right ones.
fn Pupil.agrees_with(self, tally: Tally) -> Bool {
  claim every board: List<Drawing> {
    if @is_within(board) and @inks.size == board.size and truth.is_true(:tally(tally), board) {
      result
        == (@has_strokes_of(board)
          and every id, drawing in board { @inks[id].is_erased() == drawing.is_erased })
    }
  }

  @erased_count == tally.drawn - tally.surviving and @shown_count == tally.surviving
}

fn Pupil.erase(edit self, first: StrokeId, last: StrokeId) {
  proved require last < @inks.size
  claim @inks.size == old @inks.size and @is_sure == old @is_sure
  claim every at, ink in @inks {
    ink.has_points_of((old @inks)[at])
      and ink.is_erased() == ((old @inks)[at].is_erased() or first <= at <= last)
  }

  var id = first
  while id <= last {
    invariant first <= id and @inks.size == old @inks.size and @is_sure == old @is_sure
    invariant @shown_count == @inks.count(ink => ink.is_shown())
    invariant @erased_count == @inks.count(ink => ink.is_erased())
    invariant every at, ink in @inks {
      ink.has_points_of((old @inks)[at])
        and ink.is_erased() == ((old @inks)[at].is_erased() or first <= at < id and at <= last)
    }

    invariant every at, ink in @inks {
      if ink.erased_until is some(until) {
        at < until <= @inks.size and every later in at..until {
          (old @inks)[later].is_erased() or first <= at < id and later <= last
        }
      }
    }

    next = @inks[id].erased_until else id + 1
    if @inks[id].is_shown() { @shown_count -= 1 }
    if not @inks[id].is_erased() { @erased_count += 1 }
    @inks[id].erased_until = max(next, last + 1)
    id = next
  }
}

fn Pupil.add_shape(edit self, id: StrokeId, shape: Shape) {
  proved require id < @inks.size
  claim @inks.size == old @inks.size and @is_sure == old @is_sure
  claim every at, ink in @inks { at == id or ink == (old @inks)[at] }
  claim @inks[id].is_erased() == (old @inks)[id].is_erased()
  claim if (old @inks)[id].is_shown()
      or shape.earlier == 0 and shape.is_last and not @inks[id].is_erased() {
    @inks[id].is_shown()
  }

  claim every board: List<Drawing> {
    if truth.is_true(:shape(id, shape), board) and (old @inks)[id].is_of(board[id]) {
      @inks[id].is_of(board[id])
    }
  }

  edit ink = @inks[id]
  ink.add(shape.marks)
  is_covered = ink.parts.add(shape)
  if not is_covered or ink.has_rough_shape or ink.is_erased() { return }

  ink.has_rough_shape = true
  @shown_count += 1
}
