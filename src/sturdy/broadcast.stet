// Turns a lesson into a sturdy stream. Strokes and erasures go as soon as they can, and the slots
// between them are shared between rounds and polishing.
import ../backlog { Backlog, Flaw }
import ../geometry { Mark, Points }
import ../lesson { Event, Lesson, board_after }
import ../link { Allowance, Slot }
import ../outline
import ./repeats { Review, Round }
import ./transmitter { TooLong, Transmitter }
import ./truth

// The rounds' share of the spare bytes.
pub type Percent = Int where 10 <= it <= 90, "has to be from 10 to 90"

// The stream has a byte for each slot, so its size is how many slots it all takes.
pub data Broadcast {
  stream: List<u8>,
  rough_by: Int,  // How many slots it takes for every stroke and erasure to arrive.
  exact_by: Int,  // How many it takes for all the polish as well. The closing copy comes next.
}

type Planner {
  out: Transmitter,
  originals: List<Frozen<Points>> = [],  // The strokes that have been sent, by id.
  backlog: Backlog = Backlog(),
  percent: Percent,
  owed_to_rounds: Int = 0,  // In hundredths of a byte. It's negative when they're ahead.
  round: Round? = none,
  review: Review? = none,
}
  claim @originals == @out.board.map(drawing => drawing.points)
  claim every flaw in @backlog.flaws() {
    flaw.id < @originals.size and flaw.gap.to < @originals[flaw.id].size
  }

pub fn encode(lesson: Lesson, allowance: Allowance, percent: Percent) -> Broadcast {
  claim if succeeds { result.stream.size <= 100_000_000 }

  // This spares filling the whole limit just to find out.
  if lesson.events.last() is some(last)
      and link.first_slot_from(last.time, allowance) > transmitter.max_bytes {
    fail TooLong {}
  }

  var planner = Planner { out: Transmitter(allowance), percent }
  for done, event in lesson.events {
    // So each fact is true of the teacher's own board, after the events that have been sent.
    invariant planner.out.board == board_after(lesson.events[..done])

    planner.deliver(event, proof_only(lesson.events[..done]))
  }

  rough_by = planner.out.bytes.size
  while planner.worst_flaw() is not none { _ = planner.use_spare(none) }

  var out = take planner.out
  exact_by = out.bytes.size
  close(edit out)

  Broadcast { stream: out.bytes, rough_by, exact_by }
}

// Sends a stroke's rough shape or an erasure, as soon as it's due and the link is free.
fn Planner.deliver(edit self, event: Event, earlier: ProofOnly<List<Event>>) {
  proved require @out.board == board_after(earlier) and lesson.can_follow(earlier, event)
  claim if succeeds { @out.board == board_after(earlier + [event]) }

  // Rules 2 and 8. It starts in the first slot from its time, or else straight after the one
  // before.
  spec start = max(old @out.bytes.size, (event.time.units * old @out.allowance).ceil_div(1000))
  claim before Transmitter.draw(out, _, _) { out.bytes.size == start }
  claim before Transmitter.erase(out, _) { out.bytes.size == start }
  claim if succeeds { start < @out.bytes.size }

  @fill_until(link.first_slot_from(event.time, @out.allowance))
  match event.action {
    :draw(points) => {
      main_points = outline.main_points(points)
      @backlog.add_gaps(@out.drawn, points, main_points)
      @originals.push(points)
      @out.draw(points, main_points)
    }
    :erase(id) => @out.erase(id)
  }
}

fn Planner.fill_until(edit self, due: Slot) {
  // Rule 2. The link is free exactly when it would have been with no repeats or polish at all.
  claim if succeeds { @out.bytes.size == max(old @out.bytes.size, due) }
  claim @out.has_only_sent(old @out, due)

  while @use_spare(due) {}
  @out.idle_until(due)
}

// Sends one message for whichever side is behind. It returns false if that doesn't fit.
fn Planner.use_spare(edit self, due: Slot?) -> Bool {
  claim @out.has_only_sent(old @out, due)

  start = @out.bytes.size
  is_rounds_turn = @owed_to_rounds > 0
  is_sent = if is_rounds_turn {
    @continue_round(due)
  } else if @worst_flaw() is some(worst) {
    @polish(worst, due)
  } else if not @out.detailed.is_empty() {
    @continue_review(due)
  } else {
    @continue_round(due)
  }

  @owed_to_rounds += (@out.bytes.size - start) * (@percent - if is_rounds_turn { 100 } else { 0 })
  is_sent
}

// Returns the worst gap in a surviving stroke, and drops any of an erased one's that are before it.
fn Planner.worst_flaw(edit self) -> Flaw? {
  claim identical(@out, old @out)
  claim if result is some(worst) {
    @backlog.flaws().first() == worst and truth.survives(@out.board, worst.id)
  }

  while @backlog.worst() is some(worst) {
    if @out.surviving.has(worst.id) { return worst }
    @backlog.remove_worst()
  }

  none
}

fn Planner.polish(edit self, worst: Flaw, due: Slot?) -> Bool {
  proved require @backlog.flaws().first() == worst and truth.survives(@out.board, worst.id)
  claim @out.has_only_sent(old @out, due)

  Flaw { id, gap } = worst
  furthest = Mark { index: gap.furthest, point: @originals[id][gap.furthest] }
  if not @out.offer(:points(id, [furthest]), due) { return false }

  @backlog.remove_worst()
  @backlog.add_gaps(id, @originals[id], [gap.from, gap.furthest, gap.to])
  true
}

// A new round is only kept once its first message has gone, so it covers every stroke before that.
fn Planner.continue_round(edit self, due: Slot?) -> Bool {
  var round = if @round is some(begun) and not begun.is_over { begun } else { Round(@out) }
  if not round.step(edit @out, due) { return false }

  @round = round
  true
}

fn Planner.continue_review(edit self, due: Slot?) -> Bool {
  var review = if @review is some(begun) and not begun.is_over(@out) { begun } else { Review(@out) }
  if not review.step(edit @out, due) { return false }

  @review = review
  true
}

// Sends the closing copy, and the end.
fn close(edit out: Transmitter) {
  // The summary rounds "exact by" up to a millisecond, which on a fast link is many slots later.
  printed = link.time_after(out.bytes.size, out.allowance)
  out.idle_until(link.slots_ended_by(printed, out.allowance))

  // That time may be part way through a slot, so a pupil who tunes in then may lose this message.
  out.send(:tally(out.tally()))

  var round = Round(out), review = Review(out)
  while not round.is_over { _ = round.step(edit out, none) }
  while not review.is_over(out) { _ = review.step(edit out, none) }
  out.send(:end(out.tally()))
}
