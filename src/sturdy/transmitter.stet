// The teacher's end of a bad link. Every byte of a sturdy stream is written here, one for each
// slot.
import sorted { SortedMap, SortedSet }
import ../geometry { Mark, Points }
import ../lesson { StrokeId }
import ../link { Allowance, Slot }
import ./fact { Fact, Marks, Shape, Tally }
import ./frame

pub const max_bytes = 100_000_000

pub data TooLong {}

// A stroke's points, split into those of its rough shape and the rest.
pub data Original { main: Marks, finer: List<Mark> }

pub type Transmitter {
  pub readonly bytes: List<u8> = [],
  pub readonly allowance: Allowance,

  // The board as it has been sent so far.
  pub readonly drawn: Size = 0,
  pub readonly surviving: SortedMap<StrokeId, Original> = SortedMap.new(),
  pub readonly detailed: SortedSet<StrokeId> = SortedSet.new(),  // Survivors with finer points.
}

// The stream's header is a tally of the empty board.
pub fn Transmitter.new(allowance: Allowance) -> Transmitter {
  var out = Transmitter { allowance }
  frame.put(edit out.bytes, :tally(out.tally()))
  out
}

pub fn Transmitter.tally(self) -> Tally {
  Tally { drawn: @drawn, surviving: @surviving.size, allowance: @allowance }
}

// Sends a new stroke's rough shape, which is its points at the indexes in `main_points`.
pub fn Transmitter.draw(edit self, points: Points, main_points: [Size]) {
  id = @drawn
  main: Marks = main_points.map(index => Mark { index, point: points[index] })
  var finer = List<Mark>()
  for index, point in points {
    if not main_points.has(index) { finer.push(Mark { index, point }) }
  }

  if not finer.is_empty() { _ = @detailed.add(id) }
  _ = @surviving.put(id, Original { main, finer })
  @drawn += 1
  @send(:shape(id, Shape { marks: main }))
}

pub fn Transmitter.erase(edit self, id: StrokeId) {
  _ = @surviving.remove(id)
  _ = @detailed.remove(id)
  @send(:gone(id, id))
}

pub fn Transmitter.send(edit self, told: Fact) { _ = @offer(told, none) }

// Sends a fact and returns true, unless it would still be on the link when slot `due` starts.
pub fn Transmitter.offer(edit self, told: Fact, due: Slot?) -> Bool {
  start = @bytes.size
  frame.put(edit @bytes, told)
  if due is some(slot) and @bytes.size > slot {
    @bytes.truncate(start)
    return false
  }

  if @bytes.size > max_bytes { fail TooLong {} }
  true
}

// Even idle slots are vouched for, so that a pupil can tell them from a link that's down.
pub fn Transmitter.idle_until(edit self, due: Slot) {
  while due - @bytes.size >= frame.min_size { @send(:idle) }
  while @bytes.size < due { @bytes.push(frame.filler) }
}
