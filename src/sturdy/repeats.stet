// The two ways of going over the board again. Each is sent a message at a time, in spare slots,
// while the board goes on changing.
//
// Each stops at the strokes that had been sent when it began, or a busy teacher could keep it from
// ever coming back to the first.
import ../lesson { StrokeId }
import ../link { Slot }
import ./fact { Shape }
import ./transmitter { Transmitter }

// A tally is what ends "Catching up", so a pupil who lost little needn't wait for the round to end.
const shapes_per_tally = 8

// A longer message would save a few bytes, but be more likely to be damaged.
const points_per_message = 16

// Repeats each surviving stroke's rough shape, tells which strokes are gone, and ends with a tally.
pub type Round {
  next: StrokeId = 0,
  until: Size,
  in_part: (StrokeId, Size)? = none,  // A stroke, and how many of its main points have gone.
  untallied: Size = 0,
  pub readonly is_over: Bool = false,
}

pub fn Round.new(out: Transmitter) -> Round { Round { until: out.drawn } }

// Sends the round's next message, and returns false if that doesn't fit before slot `due`.
pub fn Round.step(edit self, edit out: Transmitter, due: Slot?) -> Bool {
  claim out.has_only_sent(old out, due)

  if @next >= @until or @untallied == shapes_per_tally {
    if not out.offer(:tally(out.tally()), due) { return false }
    @untallied = 0
    @is_over = @next >= @until
    return true
  }

  survivor = out.surviving.iter().at_least(@next).next()?.key else out.drawn
  if survivor == @next { return @send_shape(edit out, due) }

  if not out.offer(:gone(@next, survivor - 1), due) { return false }
  @next = survivor
  true
}

// Sends as much of a rough shape as fits. If it had to go whole, one long shape could hold up the
// round for as long as the teacher left only short gaps.
fn Round.send_shape(edit self, edit out: Transmitter, due: Slot?) -> Bool {
  claim out.has_only_sent(old out, due)

  id = @next
  main = copy (out.surviving.get(id) else panic("the round is at a surviving stroke")).main
  earlier = if @in_part is some((begun, count)) and begun == id { count } else { 0 }
  for end in reverse earlier + 1..=main.size {
    shape = Shape { marks: copy main[earlier..end], earlier, is_last: end == main.size }
    if not out.offer(:shape(id, shape), due) { continue }

    @in_part = (id, end)
    if shape.is_last {
      @next += 1
      @untallied += 1
    }

    return true
  }

  false
}

// Repeats each surviving stroke's finer points.
pub type Review {
  next: StrokeId = 0,
  until: Size,
  done: Size = 0,  // How many of that stroke's finer points have gone.
}

pub fn Review.new(out: Transmitter) -> Review { Review { until: out.drawn } }

pub fn Review.is_over(self, out: Transmitter) -> Bool { @stroke(out) is none }

fn Review.stroke(self, out: Transmitter) -> StrokeId? {
  copy try out.detailed.iter().at_least(@next).less_than(@until).next()
}

// Sends the next few points, and returns false if not even one fits before slot `due`.
pub fn Review.step(edit self, edit out: Transmitter, due: Slot?) -> Bool {
  claim out.has_only_sent(old out, due)

  id = @stroke(out) else panic("the review isn't over")
  finer = (out.surviving.get(id) else panic("a detailed stroke survives")).finer
  done = if id == @next { @done } else { 0 }
  left = finer.size - done
  marks = copy finer[done..].first_items(points_per_message)
  for count in reverse 1..=marks.size {
    if not out.offer(:points(id, copy marks[..count]), due) { continue }

    @next = if count == left { id + 1 } else { id }
    @done = if count == left { 0 } else { done + count }
    return true
  }

  false
}
