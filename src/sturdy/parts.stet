// Pieces together one stroke's rough shape, from parts that may overlap and come in any order.
import sorted { SortedMap }
import ./fact { Shape }

pub type Parts {
  indexes: SortedMap<Int, Size> = SortedMap.new(),  // Of the main points, by how many come earlier.
  first_missing: Int = 0,

  // The last part tells these.
  main_count: Int? = none,
  pub readonly full_size: Size? = none,
}
  claim @indexes.is_valid() and @first_missing >= 0
  claim (@main_count is none) == (@full_size is none)

pub fn Parts.new() -> Parts {
  claim result.full_size is none

  Parts {}
}

// Returns true if the parts now cover the rough shape.
pub fn Parts.add(edit self, shape: Shape) -> Bool {
  claim if shape.earlier == 0 and shape.is_last { result }
  claim if shape.is_last {
    @full_size is some(size) and size == shape.last_index() + 1
  } else {
    @full_size == old @full_size
  }

  for i, mark in shape.marks {
    invariant every place in shape.earlier..shape.earlier + i { @indexes.has(place) }

    _ = @indexes.put(shape.earlier + i, mark.index)
  }

  if shape.is_last {
    @main_count = shape.earlier + shape.marks.size
    @full_size = shape.last_index() + 1
  }

  for place in @first_missing..(@main_count else return false) {
    if not @indexes.has(place) { return false }
    @first_missing = place + 1
  }

  true
}
