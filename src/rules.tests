// Watches the streams of generated lessons, and holds each message to the spec's rules. The model
// works in whole numbers, and shares none of the encoder's geometry, clock or choices.
import cursor
import random
import ./classroom {
  Edit, Milliseconds, MissingPoint, Script, SentStroke, SlowRate, Timed, deeds_of, edited,
  lesson_text, long_script, shortened,
}
import ./encoder
import ./geometry { Offset, Point }
import ./lag { Lag }
import ./lesson { Lesson, WrongLesson }
import ./lesson_file
import ./link { Allowance }
import ./measure { VisibleStroke }
import ./message { Message }
import ./model { Walk }
import ./view

// ## The next refinement

// Returns the refinement that the rules ask for, given each stroke's worst point.
fn next_refinement(strokes: [SentStroke], worst: [MissingPoint?]) -> Message? {
  id = try worst.find_min_by(point => -(point?.error else -1))
  MissingPoint { from, index, to, .. } = try worst[id]
  (a, p, b) = (strokes[id].points[from], strokes[id].points[index], strokes[id].points[to])
  x = p.x - guess(a.x, b.x, index - from, to - from)
  y = p.y - guess(a.y, b.y, index - from, to - from)
  :refine(strokes.size - 1 - id, index, Offset { x, y })
}

fn guess(a: Int, b: Int, done: Int, whole: Int) -> Int {
  (2 * (a * (whole - done) + b * done) + whole).floor_div(2 * whole)
}

// ## Watching a stream

// How many slots and bytes have gone by, at the end of the header or of a message.
data Milestone { slots: Int, bytes: Int }

data Run {
  deeds: List<Timed>,
  recorded: Lesson,
  rate: Allowance,
  stream: List<u8>,
  messages: List<Message>,
  milestones: List<Milestone>,  // By the number of messages.
  strokes: List<SentStroke>,
}

// Encodes a lesson, and checks that each message is the one that the rules ask for.
fn watch(take deeds: List<Timed>, rate: Allowance) -> Run {
  recorded = lesson_file.parse(lesson_text(deeds))
  encoded = encoder.encode(recorded, rate)

  var input = cursor.new(encoded.stream)
  expect input.bytes(3) == "WB1".bytes and input.varint() == u64(rate)

  var slot = input.position(), free_without_refinements = slot, delivered = 0
  var busy_slots = List.filled_by(slot, i => Int(i)), milestones = List<Milestone>()
  var messages = List<Message>(), strokes = List<SentStroke>(), worst = List<MissingPoint?>()
  milestones.push(Milestone { slots: slot, bytes: slot })
  while messages.last() is not some(:end) {
    (start, bytes_before) = (slot, input.position())
    next = message.read(edit input)
    size = input.position() - bytes_before
    for i in 0..size { busy_slots.push(start + i) }
    slot += if next is :wait(slots) { slots } else { size }
    messages.push(next)
    milestones.push(Milestone { slots: slot, bytes: input.position() })

    if next is :stroke(_, _) | :erase(_) {
      expect start == max(free_without_refinements, (deeds[delivered].ms * rate).ceil_div(1000))
      free_without_refinements = slot
      delivered += 1
    }

    match next {
      :stroke(_, steps) => {
        :draw(points) = deeds[delivered - 1].deed else panic("a stroke came in place of an erasure")
        var arrivals: List<Int?> = [messages.size]
        for step in steps {
          arrivals += List.filled<Int?>(step.skipped, none) + [messages.size]
        }

        expect arrivals.size == points.size
        strokes.push(SentStroke { points, arrivals, drawn_by: messages.size })
        worst.push(strokes[strokes.size - 1].furthest_missing(messages.size))
      }
      :erase(age) => {
        id = strokes.size - 1 - age
        expect deeds[delivered - 1].deed == :erase(id)
        strokes[id].erased_by = messages.size
        worst[id] = none
      }
      :refine(age, index, _) => {
        id = strokes.size - 1 - age
        expect id >= 0 and strokes[id].erased_by is none and strokes[id].arrivals[index] is none
        expect next_refinement(strokes, worst) == next
        strokes[id].arrivals[index] = messages.size
        worst[id] = strokes[id].furthest_missing(messages.size)
      }
      :wait(slots) => {
        expect delivered < deeds.size
        if next_refinement(strokes, worst) is some(due) { expect slots < message.encode(due).size }
      }
      :end => expect start == encoded.exact_by
    }
  }

  expect ends_exactly(recorded, rate)
  expect delivered == deeds.size and worst.all(point => point is none)
  expect encoded.rough_by == free_without_refinements
  expect busy_slots.size == encoded.stream.size
  for i in rate..busy_slots.size { expect busy_slots[i] - busy_slots[i - rate] >= rate }
  Run { deeds, recorded, rate, stream: encoded.stream, messages, milestones, strokes }
}

// ## Looking at the decoder

// Returns the strokes that a pupil has after some messages. Their errors are measured against the
// points that `known` messages bring, or against all of them.
fn Run.strokes_after(self, messages: Int, known: Int?) -> List<VisibleStroke> {
  var shown = List<VisibleStroke>()
  for id, stroke in @strokes {
    if stroke.drawn_by > messages or stroke.erased_by is some(by) and by <= messages { continue }

    var points = List<Point>()
    for index, point in stroke.points {
      if stroke.has(index, messages) { points.push(point) }
    }

    missing = stroke.missing(messages)
    seen =
      missing.filter(point => if known is some(all) { stroke.has(point.index, all) } else { true })
    shown.push(VisibleStroke {
      id,
      points,
      full_size: stroke.points.size,
      error: geometry.Distance.units(seen.map(point => point.error).max() else 0),
      is_lower_bound: seen.size < missing.size,
    })
  }

  shown
}

// Checks what the first `size` bytes of the stream show at a moment, with the lesson and without.
fn Run.look(self, ms: Int, size: Int) {
  in_file = @milestones.filter(milestone => milestone.bytes <= size)
  passed = in_file.filter(milestone => 1000 * i128(milestone.slots) <= i128(ms) * @rate)
  messages = max(passed.size - 1, 0)
  moment = lesson.Seconds.of(lesson.Thousandths.units(ms))

  shown = view.at(@stream[..size], moment, @recorded)
  expect shown.strokes == @strokes_after(messages, none)
  expect shown.bytes_received == (passed.last()?.bytes else 0)
  expect shown.is_cut_short == (size < @stream.size)

  done = @deeds.filter(timed => timed.ms <= ms)
  expect shown.lag == Lag {
    strokes: done.count(timed => timed.deed is :draw(_))
      - @messages[..messages].count(sent => sent is :stroke(_, _)),
    erasures: done.count(timed => timed.deed is :erase(_))
      - @messages[..messages].count(sent => sent is :erase(_)),
  }

  expect view.at(@stream[..size], moment, none).strokes
    == @strokes_after(messages, in_file.size - 1)
}

// Looks just before and just after some messages arrive, at moments in between, and at what's left
// if the stream is cut short. Checking every message would be slow.
fn Run.look_around(self, times: Int, seed: u16) {
  var rng = random.new(seed)
  end_ms = (1000 * @milestones[@messages.size].slots).ceil_div(@rate)
  for _ in 0..times {
    arrival_ms = (1000 * @milestones[rng.below(@milestones.size)].slots).ceil_div(@rate)
    @look(arrival_ms - 1, @stream.size)
    @look(arrival_ms, @stream.size)
    @look(rng.below(end_ms + 1), @stream.size)
    @look(rng.below(end_ms + 1), @stream.size - rng.below(@stream.size - @milestones[0].bytes) - 1)
  }

  @look(end_ms, @stream.size)
}

// ## Comparing a stream with another lesson

// Returns true if a pupil with the first `size` bytes of the stream gets these deeds in their
// order, none before its time, and no point that isn't theirs. A whole stream has to bring them
// all.
fn Run.could_tell(self, others: [Timed], size: Int) -> Bool {
  in_file = @milestones.count(milestone => milestone.bytes <= size) - 1
  var told = 0, drawn = 0
  for i, sent in @messages[..in_file] {
    if sent is not (:stroke(_, _) | :erase(_)) { continue }

    other = others.get(told) else return false
    if 1000 * @milestones[i + 1].slots < other.ms * @rate { return false }
    if sent is :stroke(_, _) {
      :draw(points) = other.deed else return false
      stroke = @strokes[drawn]
      if points.size != stroke.points.size { return false }
      for index, point in points {
        if stroke.has(index, in_file) and point != stroke.points[index] { return false }
      }

      drawn += 1
    } else if other.deed != @deeds[told].deed {
      return false
    }

    told += 1
  }

  size < @stream.size or told == others.size
}

// ## The tests

test "every plain message keeps the rules" (script: Script, rate: SlowRate, seed: u16) {
  run = watch(deeds_of(shortened(script)), rate)
  run.look_around(run.messages.size / 5 + 1, seed)
}

test "plain messages keep the rules with long strokes, at any allowance" (
  script: Script,
  rate: Allowance,
  seed: u16,
) {
  watch(deeds_of(script), rate).look_around(2, seed)
}

test "plain messages keep the rules in a long lesson, whose numbers take more than a byte" {
  seed: u16 = each(1, 2)
  run = watch(deeds_of(long_script(seed)), each(7, 127, 128, 300, 16_384, 1_000_000_000))
  run.look_around(3, seed)

  expect run.messages.any(sent => sent is :erase(age) and age >= 32)
  expect run.messages.any(sent => sent is :refine(_, index, _) and index >= 128)

  // A slow link builds up a deep backlog, and a fast one is idle for long.
  expect run.rate > 128 or run.messages.any(sent => sent is :refine(age, _, _) and age >= 32)
  expect run.rate < 16_384 or run.messages.any(sent => sent is :wait(slots) and slots >= 4096)
}

test "plain messages keep the rules in a long lesson of any shape" (seed: u16, rate: u8) {
  watch(deeds_of(long_script(seed)), 100 + 4 * Int(rate)).look_around(1, seed)
}

test "a lesson is refused just if the stream couldn't be telling it, whatever the moment" (
  script: Script,
  rate: SlowRate,
  amount: Milliseconds,
  seed: u16,
) {
  run = watch(deeds_of(shortened(script)), rate)
  var rng = random.new(seed)
  for change in Edit.all {
    for at in 0..run.deeds.size {
      others = edited(run.deeds, change, at, amount)
      other = lesson_file.parse(lesson_text(others)) catch _ { continue }
      for size in [run.stream.size, run.milestones[rng.below(run.messages.size)].bytes] {
        moment = lesson.Seconds.of(lesson.Thousandths.units(rng.below(60_000)))
        if run.could_tell(others, size) {
          expect view.at(run.stream[..size], moment, other) succeeds
        } else {
          expect view.at(run.stream[..size], moment, other) fails WrongLesson {}
        }
      }
    }
  }
}

// An old stroke's late point takes two bytes for its age and two for its index. Whatever the time
// that's left before the next event, its refinement goes only if all of it fits.
test "a long refinement fits, or waits, to the slot" {
  long = Walk { seed: 1, size: 300, stride: :sweep }.points()
  var deeds: List<Timed> = [Timed { ms: 0, deed: :draw(long) }]
  for _ in 0..32 { deeds.push(Timed { ms: 0, deed: :draw([geometry.origin]) }) }
  deeds.push(Timed { ms: 200 + each(0..24), deed: :erase(0) })

  run = watch(deeds, 1000)
  expect run.messages.any(sent => sent is :refine(32, index, _) and index >= 128)
}
