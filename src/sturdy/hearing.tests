// Damages the sturdy streams of generated lessons, and holds what a pupil is shown to a model that
// knows which messages were left whole.
import random
import ../braille
import ../classroom {
  Edit, Ink, Milliseconds, Script, SlowRate, Timed, deeds_of, edited, lesson_text, long_script,
  shortened,
}
import ../geometry { Distance, Mark }
import ../lag { Lag }
import ../lesson_file
import ../listing
import ../measure { VisibleStroke }
import ../model { Walk }
import ../outline
import ../svg
import ../view { View }
import ./broadcast { Percent }
import ./contradictions { could_be_one_stream }
import ./fact { Fact, Shape, Tally }
import ./frame
import ./mix { Mixed }
import ./outages { Outage }
import ./watch { Run, Told, watch }

// ## A bad link

type Harm = outage | zeros | noise | stuck | echo | one_byte | cut

// `place` and `length` are scaled to the stream.
data Fault { harm: Harm, place: u16, length: u8 }
type Faults = List<Fault> where it.size <= 6

data Damaged { bytes: List<u8>, outages: List<Outage> = [], is_lost: List<Bool> }

fn seconds(ms: Int) -> Seconds { lesson.Thousandths.units(ms) }

fn damage(run: Run, faults: [Fault]) -> Damaged {
  size = run.stream.size
  var bad = Damaged { bytes: run.stream, is_lost: List.filled(size, false) }, kept = size
  for Fault { harm, place, length } in faults {
    var rng = random.new(place)
    start = if place < 4 { Int(place) } else { rng.below(size) }
    end = min(start + 1 + Int(length) * length * size / 100_000, size)
    match harm {
      :outage => {
        (from, to) = (1000 * start / run.rate, 1000 * end / run.rate + 1)
        bad.outages.push(Outage { from: seconds(from), to: seconds(to) })
        for slot in 0..size {
          if 1000 * slot < to * run.rate and from * run.rate < 1000 * (slot + 1) {
            bad.is_lost[slot] = true
          }
        }
      }
      :zeros => for slot in start..end { bad.bytes[slot] = 0 }
      :noise => for slot in start..end { bad.bytes[slot] = u8(rng.below(256)) }
      :stuck => for slot in start..end { bad.bytes[slot] = frame.filler }
      :echo => for slot in start..end { bad.bytes[slot] = run.stream[(slot + size / 2) % size] }
      :one_byte => bad.bytes[start] ^= length
      :cut => kept = min(kept, start)
    }
  }

  bad.bytes.truncate(kept)
  for slot in 0..size {
    if bad.bytes.get(slot) != run.stream[slot] { bad.is_lost[slot] = true }
  }

  bad
}

fn Damaged.has_all(self, start: Int, end: Int) -> Bool { not @is_lost[start..end].has(true) }

fn Damaged.view(self, ms: Int?, known: Lesson?) -> View {
  missed: Outages? = if @outages.is_empty() { none } else { Outages { all: @outages } }
  view.at(@bytes, ms.map(time => seconds(time)), known, missed)
}

// ## What the pupil should have

// Returns the strokes that some messages leave, with errors that are measured against the lesson.
fn strokes_from(run: Run, heard: [Told]) -> List<VisibleStroke> {
  var inks = run.inks.map(ink => Ink { ..ink, arrivals: List.filled<Int?>(ink.points.size, none) })
  var is_gone = List.filled(inks.size, false)
  for told in heard {
    match told.fact {
      :gone(first, last) => for id in first..=last { is_gone[id] = true }
      :shape(id, shape) => for mark in shape.marks { inks[id].arrivals[mark.index] = 0 }
      :points(id, marks) => for mark in marks { inks[id].arrivals[mark.index] = 0 }
      :idle | :tally(_) | :end(_) => {}
    }
  }

  var strokes = List<VisibleStroke>()
  for id, ink in inks {
    has_rough_shape = outline.main_points(ink.points).all(index => ink.has(index, 0))
    if is_gone[id] or not has_rough_shape { continue }
    strokes.push(VisibleStroke {
      id,
      points: List
        .filled_by(ink.points.size, index => index)
        .filter_map(index => if ink.has(index, 0) { some(ink.points[index]) } else { none }),
      full_size: ink.points.size,
      error: Distance.units(ink.misses(0).map(miss => miss.error).max() else 0),
      is_lower_bound: false,
    })
  }

  strokes
}

fn ids_after(deeds: [Timed]) -> List<Int> {
  var ids = List<Int>(), drawn = 0
  for timed in deeds {
    match timed.deed {
      :draw(_) => {
        ids.push(drawn)
        drawn += 1
      }
      :erase(id) => ids.retain(other => other != id)
    }
  }

  ids
}

// True if the pupil has exactly the board that the teacher ends with, and knows it.
fn is_exact(shown: View, deeds: [Timed]) -> Bool {
  originals =
    deeds.filter_map(timed => if timed.deed is :draw(points) { some(points) } else { none })
  not shown.is_catching_up
    and not shown.is_cut_short
    and shown.strokes.map(stroke => Int(stroke.id)) == ids_after(deeds)
    and shown.strokes.all(stroke => stroke.points == originals[stroke.id] and stroke.error == 0)
}

// Checks what a pupil is shown at a moment.
fn look(run: Run, bad: Damaged, ms: Int) {
  slots = min(ms * run.rate / 1000, run.stream.size)
  sent = run.told.filter(told => told.end <= slots)
  shown = bad.view(ms, run.recorded)
  expect shown.strokes == strokes_from(run, sent.filter(told => bad.has_all(told.start, told.end)))
  expect shown.bytes_received == min(slots, bad.bytes.size)
  expect shown.is_cut_short == not bad.has_all(run.told[run.told.size - 1].start, run.stream.size)

  ids = shown.strokes.map(stroke => Int(stroke.id))
  teachers = ids_after(run.deeds.filter(timed => timed.ms <= ms))
  expect shown.lag == Lag {
    strokes: teachers.count(id => not ids.has(id)),
    erasures: ids.count(id => not teachers.has(id)),
  }

  // A pupil who isn't warned has the same strokes as one who missed nothing.
  expect shown.is_catching_up or ids == ids_after(run.deeds[..sent.count(told => told.is_event)])

  // A warning lasts at least until a tally, and at most until the end of a whole round. It can
  // start with the message that's on the link, if the recording has that damaged.
  last_lost = bad.is_lost[..slots].find_last_where(is_lost => is_lost)
  if last_lost is some(lost)
      and not sent.any(told => told.start > lost and told.fact is :tally(_) | :end(_)) {
    expect shown.is_catching_up
  }

  until = run.told.first_where(told => told.end >= slots)?.end else panic("the stream has an end")
  is_recovered = last_lost is none
    or run.rounds.any(((start, end)) => end <= slots and bad.has_all(start, slots))
  if is_recovered and bad.bytes.slice(slots, until) == run.stream[slots..until] {
    expect not shown.is_catching_up
  }

  // Without the lesson, an error is the same, or else owns up to being a lower bound.
  for i, stroke in bad.view(ms, none).strokes {
    truth = shown.strokes[i]
    expect stroke == truth
      or stroke.is_lower_bound and stroke.points == truth.points and stroke.error <= truth.error
  }
}

fn look_around(run: Run, bad: Damaged, times: Int, seed: u16) {
  // The recording's own bytes have to give its allowance, for a moment to mean anything.
  intact = run.told.filter(
    told => bad.bytes.slice(told.start, told.end) == run.stream[told.start..told.end]
  )
  if intact.is_empty() {
    expect bad.view(none, none) fails
    return
  }

  if not intact.any(told => told.fact is :tally(_) | :end(_)) {
    expect bad.view(0, none) fails ReadError.cut_short
    return
  }

  var rng = random.new(seed)
  end_ms = (1000 * run.stream.size).ceil_div(run.rate)
  for _ in 0..times {
    arrival_ms = (1000 * run.told[rng.below(run.told.size)].end).ceil_div(run.rate)
    for ms in [arrival_ms - 1, arrival_ms, rng.below(end_ms)] { look(run, bad, ms) }
  }

  look(run, bad, end_ms)
}

// ## The tests

test "a pupil has just what's left whole, and is warned while that may be wrong" (
  script: Script,
  rate: SlowRate,
  percent: Percent,
  faults: Faults,
  seed: u16,
) {
  run = watch(deeds_of(shortened(script)), 2 * rate, percent)
  look_around(run, damage(run, faults), 6, seed)
}

test "so it is in a long lesson, on a link that often fails" {
  seed: u16 = each(1, 2)
  run = watch(deeds_of(long_script(seed)), each(30, 600), 50)
  var rng = random.new(seed)
  faults = List.filled_by(30, i => Fault {
    harm: Harm.all[i % 6],
    place: u16(rng.below(1 << 16)),
    length: u8(rng.below(60)),
  })

  look_around(run, damage(run, faults), 5, seed)
}

test "the closing copy gives exactly the teacher's board, whatever came before" (
  script: Script,
  rate: SlowRate,
  percent: Percent,
  faults: Faults,
) {
  run = watch(deeds_of(shortened(script)), rate, percent)
  before =
    damage(run, faults.filter(fault => fault.harm is not (:outage | :cut))).bytes[..run.closing]
  for start in [copy before, List.filled(run.closing, u8(0))] {
    expect is_exact(view.at(start + run.stream[run.closing..], none, none), run.deeds)
  }
}

test "so it does for a pupil who joins at the printed time, at any allowance" (
  script: Script,
  digits: SlowRate,
  zeros: u8,
  more: u8,
  percent: Percent,
) {
  // A faster link gets a quicker lesson, to keep the stream short.
  scale = Int(10).pow(zeros % 5)
  rate = digits * scale + more
  deeds = deeds_of(shortened(script)).map(timed => Timed { ..timed, ms: timed.ms / scale })
  known = lesson_file.parse(lesson_text(deeds))
  sent = broadcast.encode(known, rate, percent)
  printed = seconds((1000 * sent.exact_by).ceil_div(rate))
  shown = view.at(sent.stream, none, known, Outages { all: [Outage { from: 0, to: printed }] })
  expect is_exact(shown, deeds)

  // The wait for the closing copy is under a millisecond, and so is no slots on a slow link.
  var start = sent.exact_by
  while frame.read(sent.stream, start)?.fact is not some(:tally(_)) { start += 1 }
  expect 1000 * (start - sent.exact_by) < rate
}

test "each byte of a short stream may be changed" {
  deeds = deeds_of([
    (0, :draw(Walk { seed: 1, size: 9, stride: :handwriting })),
    (900, :draw(Walk { seed: 2, size: 5, stride: :tremor })),
    (1500, :erase(1)),
  ])
  run = watch(deeds, 50, 30)
  slot = each(0..run.stream.size)
  var bad = damage(run, [])
  bad.bytes[slot] ^= 1 << (slot % 8)
  bad.is_lost[slot] = true
  for told in run.told { look(run, bad, 20 * told.end) }
}

// Times aren't otherwise checked, so the stream of a lesson that's only earlier could be telling
// it.
test "a pupil who hears everything refuses any lesson with other events, or later ones" (
  script: Script,
  rate: SlowRate,
  amount: Milliseconds,
) {
  run = watch(deeds_of(shortened(script)), rate, 50)
  events = run.told.filter(told => told.is_event)
  for change in Edit.all {
    for at in 0..run.deeds.size {
      others = edited(run.deeds, change, at, amount)
      other = lesson_file.parse(lesson_text(others)) catch _ { continue }
      var could_tell = others.size == events.size
      for i, timed in others {
        could_tell = could_tell
          and 1000 * events[i].end >= timed.ms * rate
          and agrees(run, timed, run.deeds[i], events[i])
      }

      if could_tell {
        expect view.at(run.stream, 0, other) succeeds
      } else {
        expect view.at(run.stream, 0, other) fails WrongLesson {}
      }
    }
  }
}

// A stroke may differ in the points that were never sent, because it was erased first.
fn agrees(run: Run, other: Timed, real: Timed, event: Told) -> Bool {
  (:draw(points), :shape(id, _)) = (other.deed, event.fact) else return other.deed == real.deed
  ink = run.inks[id]
  points.size == ink.points.size
    and List
      .filled_by(
        points.size,
        index => ink.arrivals[index] is none or points[index] == ink.points[index],
      )
      .all(is_same => is_same)
}

// Few values, so that facts often clash.
type Few = Int where 0 <= it <= 3
type Lie = tally(Few, Few) | gone(Few, Few) | shape(Few, Few, Few, Bool) | point(Few, Few)

test "made-up facts with sound checks are refused, or else crash no view" (
  lies: List<(Lie, i32)>,
  at: u8,
) {
  var stream = List<u8>()
  var facts = List.filled(4, Fact.tally(Tally { drawn: 0, surviving: 0, allowance: 10 }))
  for told in facts { frame.put(edit stream, told) }

  for (lie, x) in lies {
    point = geometry.Point { x, y: ~x }
    told: Fact = match lie {
      :tally(drawn, surviving) => {
        :tally(Tally { drawn, surviving, allowance: if x < 0 { 7 } else { 10 } })
      }
      :gone(a, b) => :gone(min(a, b), max(a, b))
      :shape(id, earlier, index, is_last) => {
        :shape(id, Shape { marks: [Mark { index: min(earlier, index), point }], earlier, is_last })
      }
      :point(id, index) => :points(id, [Mark { index, point }])
    }

    start = stream.size
    frame.put(edit stream, told)
    if could_be_one_stream(facts + [told]) {
      facts.push(told)
    } else {
      expect view.at(stream, seconds(100 * Int(at)), none) fails Mixed {}
      stream.truncate(start)
    }
  }

  seen = view.at(stream, seconds(100 * Int(at)), none)
  caption = listing.caption(seen)[0]
  for output in [listing.list(seen), braille.draw(seen, 10), svg.draw(seen)] {
    expect output.contains(caption)
  }
}

// ## A recording that's made over yesterday's

type Yesterday = unrelated(Script) | alike(Edit, at: u8, Milliseconds)

// Returns none if the change leaves no valid lesson.
fn Yesterday.run(self, today: Run, rate: SlowRate) -> Run? {
  deeds = match self {
    :unrelated(script) => deeds_of(shortened(script))
    :alike(_, _, _) if today.deeds.is_empty() => return none
    :alike(change, at, amount) => edited(today.deeds, change, at % today.deeds.size, amount)
  }

  _ = lesson_file.parse(lesson_text(deeds)) catch _ { return none }
  watch(deeds, rate, 50)
}

// Yesterday's bytes are left wherever the link was down, and after today's end.
fn recorded_over(today: Run, yesterday: Run, down: Outage) -> List<u8> {
  List.filled_by(max(today.stream.size, yesterday.stream.size), slot => {
    is_down =
      down.from.units * today.rate < 1000 * (slot + 1) and 1000 * slot < down.to.units * today.rate
    if is_down or slot >= today.stream.size {
      yesterday.stream.get(slot) else 0
    } else {
      today.stream[slot]
    }
  })
}

test "whoever hears all from the printed time has today's board, or is told of a mix" (
  script: Script,
  rate: SlowRate,
  other: Yesterday,
  other_rate: SlowRate?,
  seed: u16,
) {
  today = watch(deeds_of(shortened(script)), rate, 50)
  yesterday = other.run(today, other_rate else rate) else return
  old_end = yesterday.told[yesterday.told.size - 1]
  printed = (1000 * today.closing).ceil_div(rate)
  var rng = random.new(seed)
  for i in 0..12 {
    from = if i % 2 == 0 { 0 } else { rng.below(printed) }
    to = if i % 3 == 0 { printed } else { from + 1 + rng.below(printed - from) }
    down = Outage { from: seconds(from), to: seconds(to) }
    bytes = recorded_over(today, yesterday, down)
    if bytes[old_end.start..old_end.end] != yesterday.stream[old_end.start..] {
      expect is_exact(view.at(bytes, none, none), today.deeds) catch Mixed {} { true }
    }

    // With the outage as a --miss, the only doubt is over which allowance to time it by.
    has_header = from * min(rate, yesterday.rate) >= 1000 * today.told[0].end
    shown = view.at(bytes, none, today.recorded, Outages { all: [down] }) catch Mixed {} {
      expect yesterday.rate != rate and not has_header
      expect bytes[old_end.start..old_end.end] == yesterday.stream[old_end.start..]
      continue
    }

    expect is_exact(shown, today.deeds)
  }
}
