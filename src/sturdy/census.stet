// Checks that some one lesson could account for all that's heard of the strokes drawn and erased.
//
// A tally counts erasures without naming their strokes. So the erasures are numbered in the order
// that they were made, and each has to be matched with a stroke that wasn't heard of after it.
import sorted { SortedMap, SortedSet }
import ../lesson { StrokeId }
import ./fact { Fact, Tally }

type Erasure = Int

pub type Census {
  // There have been at least this many.
  drawn: Int = 0,
  erased: Int = 0,

  // Each stroke that isn't known to be gone, with the first erasure that could have been its own.
  standing: SortedMap<StrokeId, Erasure> = SortedMap.new(),
  unmatched: SortedSet<Erasure> = SortedSet.new(),
}
  claim @standing.is_valid() and @drawn >= 0

pub fn Census.new() -> Census { Census {} }

// Returns false if the fact contradicts those before it.
pub fn Census.accepts(edit self, told: Fact) -> Bool {
  for id in @drawn..told.strokes_drawn() {
    _ = @standing.put(id, @erased)
    @drawn = id + 1
  }

  match told {
    :idle => true
    :tally(tally) | :end(tally) => @count(tally)
    :gone(first, last) => @erase(first, last)
    :shape(id, _) | :points(id, _) => {
      edit earliest = @standing.get(id) else return false
      earliest = @erased
      true
    }
  }
}

fn Census.count(edit self, tally: Tally) -> Bool {
  erased = tally.drawn - tally.surviving
  if tally.drawn < @drawn or erased < @erased { return false }

  for erasure in @erased..erased { _ = @unmatched.add(erasure) }
  @erased = erased
  true
}

// A stroke takes the first erasure that it can, since a later one suits more of the others. If
// there's none, it was erased since the last tally.
fn Census.erase(edit self, first: StrokeId, last: StrokeId) -> Bool {
  gone = @standing.iter().at_least(first).at_most(last).map((id, earliest) => (id, earliest))
  for (id, earliest) in gone {
    _ = @standing.remove(id)
    if @unmatched.iter().at_least(earliest).next() is some(erasure) {
      _ = @unmatched.remove(erasure)
    } else if @erased < @drawn {
      @erased += 1
    } else {
      return false
    }
  }

  true
}

// Returns false if too many strokes were heard of after a tally for it to have been true. It goes
// over the whole board, so it's asked once, after the last fact.
pub fn Census.adds_up(self) -> Bool {
  earliest = @standing.values().sorted()
  for i, erasure in @unmatched.keys() {
    if i >= earliest.size or earliest[i] > erasure { return false }
  }

  true
}
