// Pieces together one stroke's rough shape, from parts that may overlap and come in any order.
import sorted { SortedMap }
import ./fact { Shape }

// A main point's place in its rough shape, which is how many come earlier.
type Place = Int where it >= 0

pub type Parts {
  indexes: SortedMap<Place, Size> = SortedMap.new(),  // Where each main point is in the stroke.
  first_missing: Place = 0,
  least_count: Int = 0,  // A part that isn't the last has a main point after it.

  // The last part tells these, even while earlier ones are missing.
  main_count: Int? = none,
  pub readonly full_size: Size? = none,  // How many points the teacher's stroke has.
}
  claim @indexes.is_valid()
  claim (@main_count is none) == (@full_size is none)

pub fn Parts.new() -> Parts {
  claim result.full_size is none

  Parts {}
}

// Returns true if it can't be from the same rough shape as the parts so far. A stroke's points
// decide its rough shape, so then it's of another stroke.
pub fn Parts.contradicts(self, shape: Shape) -> Bool {
  @ends_elsewhere(shape)
    or @lacks_room_before(shape)
    or @lacks_room_after(shape)
    or @moves_a_main_point(shape)
}

// Returns true if it disagrees with the other parts about where the rough shape ends.
fn Parts.ends_elsewhere(self, shape: Shape) -> Bool {
  end = place_after(shape)
  if @main_count is some(count) and shape.is_last != (end == count) { return true }
  shape.is_last and end < @least_count
}

// Each main point has an index of its own. So two that are some places apart in the rough shape
// are at least that many indexes apart in the stroke.
fn has_room(places_apart: Int, indexes_apart: Int) -> Bool { places_apart <= indexes_apart }

// The first main point is always at index 0, so it's the neighbor if none nearer has been heard.
fn Parts.lacks_room_before(self, shape: Shape) -> Bool {
  if shape.earlier == 0 { return false }

  neighbor = @indexes.iter().less_than(shape.earlier).descending().next()
  (place, index) = (neighbor?.key else 0, neighbor?.value else 0)
  not has_room(shape.earlier - place, shape.marks[0].index - index)
}

fn Parts.lacks_room_after(self, shape: Shape) -> Bool {
  if shape.is_last { return false }

  last_place = place_after(shape) - 1
  neighbor = @indexes.iter().greater_than(last_place).next() else return false
  not has_room(neighbor.key - last_place, neighbor.value - shape.last_index())
}

fn Parts.moves_a_main_point(self, shape: Shape) -> Bool {
  for i, mark in shape.marks {
    if @indexes.get(shape.earlier + i) is some(index) and index != mark.index { return true }
  }

  false
}

fn place_after(shape: Shape) -> Place { shape.earlier + shape.marks.size }

// Returns true if the parts now cover the rough shape.
pub fn Parts.add(edit self, shape: Shape) -> Bool {
  claim if shape.earlier == 0 and shape.is_last { result }
  claim @full_size == old @full_size
    or shape.is_last and @full_size is some(size) and size == shape.last_index() + 1
  claim if result { @full_size is not none }

  // Every round repeats the shape, and once no main point is missing, a repeat has nothing to add.
  if @main_count == @first_missing { return true }

  for i, mark in shape.marks {
    invariant every place in shape.earlier..shape.earlier + i { @indexes.has(place) }

    _ = @indexes.put(shape.earlier + i, mark.index)
  }

  if shape.is_last {
    @main_count = place_after(shape)
    @full_size = shape.last_index() + 1
  } else {
    @least_count = max(@least_count, place_after(shape) + 1)
  }

  for place in @first_missing..(@main_count else return false) {
    if not @indexes.has(place) { return false }
    @first_missing = place + 1
  }

  true
}
