// Pieces together one stroke's rough shape, from parts that may overlap and come in any order.
import sorted { SortedMap }
import ./fact { Shape }

// A main point's place in its rough shape, which is how many come earlier.
type Place = Int where it >= 0

pub type Parts {
  indexes: SortedMap<Place, Size> = SortedMap.new(),  // Where each main point is in the stroke.
  first_missing: Place = 0,
  least_count: Int = 0,  // A part that isn't the last has a main point after it.

  // The last part tells these.
  main_count: Int? = none,
  pub readonly full_size: Size? = none,
}
  claim @indexes.is_valid()
  claim (@main_count is none) == (@full_size is none)

pub fn Parts.new() -> Parts {
  claim result.full_size is none

  Parts {}
}

// Returns true if it can't be from the same rough shape as the parts so far. A stroke's points
// decide its rough shape, so then it's of another stroke.
pub fn Parts.contradicts(self, shape: Shape) -> Bool {
  (start, end) = (shape.earlier, shape.earlier + shape.marks.size)
  if @main_count is some(count) and shape.is_last != (end == count) { return true }
  if shape.is_last and end < @least_count { return true }

  // There has to be room for the main points between it and its neighbors.
  if start > 0 {
    before = @indexes.iter().less_than(start).descending().next()
    if shape.marks[0].index - (before?.value else 0) < start - (before?.key else 0) { return true }
  }

  if not shape.is_last
      and @indexes.iter().at_least(end).next() is some(after)
      and after.value - shape.last_index() <= after.key - end {
    return true
  }

  for i, mark in shape.marks {
    if @indexes.get(start + i) is some(index) and index != mark.index { return true }
  }

  false
}

// Returns true if the parts now cover the rough shape.
pub fn Parts.add(edit self, shape: Shape) -> Bool {
  claim if shape.earlier == 0 and shape.is_last { result }
  claim @full_size == old @full_size
    or shape.is_last and @full_size is some(size) and size == shape.last_index() + 1
  claim if result { @full_size is not none }

  if @main_count == @first_missing { return true }

  for i, mark in shape.marks {
    invariant every place in shape.earlier..shape.earlier + i { @indexes.has(place) }

    _ = @indexes.put(shape.earlier + i, mark.index)
  }

  if shape.is_last {
    @main_count = shape.earlier + shape.marks.size
    @full_size = shape.last_index() + 1
  } else {
    @least_count = max(@least_count, shape.earlier + shape.marks.size + 1)
  }

  for place in @first_missing..(@main_count else return false) {
    if not @indexes.has(place) { return false }
    @first_missing = place + 1
  }

  true
}
