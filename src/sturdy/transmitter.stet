// The teacher's end of a bad link. Every byte of a sturdy stream is written here, one for each
// slot.
import sorted { SortedMap, SortedSet }
import ../geometry { Mark, Point, Points }
import ../lesson { Drawing, StrokeId }
import ../link { Allowance, Slot }
import ../outline
import ./fact { Fact, Marks, Shape, Tally }
import ./frame
import ./truth

pub const max_bytes = 100_000_000

pub data TooLong {}

// A stroke's points, split into those of its rough shape and the rest.
pub data Original { main: Marks, finer: List<Mark> }

pub spec fn Original.is_of(self, points: [Point]) -> Bool {
  truth.are_of(@main, points)
    and truth.are_of(@finer, points)
    and @main[@main.size - 1].index + 1 == points.size
}

pub type Transmitter {
  pub readonly bytes: List<u8> = [],
  pub readonly allowance: Allowance,

  // The board as it has been sent so far.
  pub readonly drawn: Size = 0,
  pub readonly surviving: SortedMap<StrokeId, Original> = SortedMap.new(),
  pub readonly detailed: SortedSet<StrokeId> = SortedSet.new(),  // Survivors with finer points.
  pub readonly board: ProofOnly<List<Drawing>> = proof_only([]),
}
  claim @drawn == @board.size and @surviving.is_valid()
  claim @surviving.size == @board.count(drawing => not drawing.is_erased)
  claim every id: StrokeId {
    if @surviving.value_of(id) is some(original) {
      truth.survives(@board, id) and original.is_of(@board[id].points)
    } else {
      not truth.survives(@board, id)
    }
  }

// True if the board is as it was, and anything that was sent is over by the time slot `due` starts.
pub spec fn Transmitter.has_only_sent(self, before: Transmitter, due: Slot?) -> Bool {
  @board == before.board
    and @allowance == before.allowance
    and before.bytes.size <= @bytes.size
    and if due is some(slot) { @bytes.size <= max(before.bytes.size, slot) } else { true }
}

// The stream's header is a tally of the empty board.
pub fn Transmitter.new(allowance: Allowance) -> Transmitter {
  claim result.board.is_empty() and result.allowance == allowance

  var out = Transmitter { allowance }
  frame.put(edit out.bytes, :tally(out.tally()))
  out
}

pub fn Transmitter.tally(self) -> Tally {
  claim truth.is_true(:tally(result), @board)

  Tally { drawn: @drawn, surviving: @surviving.size, allowance: @allowance }
}

// Sends a new stroke's rough shape, which is its points at the indexes in `main_points`.
pub fn Transmitter.draw(edit self, points: Points, main_points: [Size]) {
  proved require outline.spans(main_points, points.size)
  claim @board == old @board + [Drawing { points, is_erased: false }]
  claim @allowance == old @allowance and old @bytes.size < @bytes.size

  id = @drawn
  main: Marks = main_points.map(index => Mark { index, point: points[index] })
  var finer = List<Mark>()
  for index, point in points {
    invariant truth.are_of(finer, points)

    if not main_points.has(index) { finer.push(Mark { index, point }) }
  }

  if not finer.is_empty() { _ = @detailed.add(id) }
  _ = @surviving.put(id, Original { main, finer })
  @drawn += 1
  before = @board
  @board = proof_only(@board + [Drawing { points, is_erased: false }])
  @announce(:shape(id, Shape { marks: main }), before)
}

pub fn Transmitter.erase(edit self, id: StrokeId) {
  proved require truth.survives(@board, id)
  claim @board
    == (old @board).with_item_at(id, Drawing { points: (old @board)[id].points, is_erased: true })
  claim @allowance == old @allowance and old @bytes.size < @bytes.size

  _ = @surviving.remove(id)
  _ = @detailed.remove(id)
  before = @board
  @board =
    proof_only(@board.with_item_at(id, Drawing { points: @board[id].points, is_erased: true }))
  @announce(:gone(id, id), before)
}

// The board only changes with a message that tells of the change.
fn Transmitter.announce(edit self, told: Fact, before: ProofOnly<List<Drawing>>) {
  proved require truth.tells(told, before, @board)

  @send(told)
}

pub fn Transmitter.send(edit self, told: Fact) {
  proved require truth.is_true(told, @board)

  _ = @offer(told, none)
}

// Sends a fact and returns true, unless it would still be on the link when slot `due` starts.
pub fn Transmitter.offer(edit self, told: Fact, due: Slot?) -> Bool {
  // Rules 4 and 8. Nothing is sent that isn't true of the board as it stands.
  proved require truth.is_true(told, @board)
  claim @has_only_sent(old self, due)
  claim due is not none or old @bytes.size < @bytes.size
  claim if succeeds and result { @bytes.size <= max_bytes }

  start = @bytes.size
  frame.put(edit @bytes, told)
  if due is some(slot) and @bytes.size > slot {
    @bytes.truncate(start)
    return false
  }

  if @bytes.size > max_bytes { fail TooLong {} }
  true
}

// Even idle slots are vouched for, so that a pupil can tell them from a link that's down.
pub fn Transmitter.idle_until(edit self, due: Slot) {
  claim @has_only_sent(old self, due)
  claim if succeeds { @bytes.size >= due }

  while @offer(:idle, due) {}
  while @bytes.size < due { @bytes.push(frame.filler) }
}
