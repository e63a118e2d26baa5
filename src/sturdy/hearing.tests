// Damages the sturdy streams of generated lessons, and holds what a pupil is shown to a model that
// knows which messages were left whole.
import random
import ../classroom {
  Script, SentStroke, SlowRate, Timed, deeds_of, ids_after, is_exact, lesson_text, long_script,
  seconds, shortened,
}
import ../geometry { Distance }
import ../lag { Lag }
import ../lesson_file
import ../measure { VisibleStroke }
import ../model { Walk }
import ../outline
import ../view { View }
import ./broadcast { Percent }
import ./frame
import ./outages { Outage }
import ./watch { Run, Told, watch }

// ## A bad link

type Harm = outage | zeros | noise | stuck | echo | one_byte | cut

// `place` and `length` are scaled to the stream.
data Fault { harm: Harm, place: u16, length: u8 }
type Faults = List<Fault> where it.size <= 6

data Damaged { bytes: List<u8>, outages: List<Outage> = [], is_lost: List<Bool> }

fn damage(run: Run, faults: [Fault]) -> Damaged {
  size = run.stream.size
  var bad = Damaged { bytes: run.stream, is_lost: List.filled(size, false) }, kept = size
  for Fault { harm, place, length } in faults {
    var rng = random.new(place)
    start = if place < 4 { Int(place) } else { rng.below(size) }
    end = min(start + 1 + Int(length) * length * size / 100_000, size)
    match harm {
      :outage => {
        (from, to) = (1000 * start / run.rate, 1000 * end / run.rate + 1)
        bad.outages.push(Outage { from: seconds(from), to: seconds(to) })
        for slot in 0..size {
          if 1000 * slot < to * run.rate and from * run.rate < 1000 * (slot + 1) {
            bad.is_lost[slot] = true
          }
        }
      }
      :zeros => for slot in start..end { bad.bytes[slot] = 0 }
      :noise => for slot in start..end { bad.bytes[slot] = u8(rng.below(256)) }
      :stuck => for slot in start..end { bad.bytes[slot] = frame.filler }
      :echo => for slot in start..end { bad.bytes[slot] = run.stream[(slot + size / 2) % size] }
      :one_byte => bad.bytes[start] ^= length
      :cut => kept = min(kept, start)
    }
  }

  bad.bytes.truncate(kept)
  for slot in 0..size {
    if bad.bytes.get(slot) != run.stream[slot] { bad.is_lost[slot] = true }
  }

  bad
}

fn Damaged.has_all(self, start: Int, end: Int) -> Bool { not @is_lost[start..end].has(true) }

fn Damaged.view(self, ms: Int?, known: Lesson?) -> View {
  missed: Outages? = if @outages.is_empty() { none } else { Outages { all: @outages } }
  view.at(@bytes, ms.map(time => seconds(time)), known, missed)
}

// ## What the pupil should have

// Returns the strokes that some messages leave, with errors that are measured against the lesson.
fn strokes_from(run: Run, heard: [Told]) -> List<VisibleStroke> {
  var strokes = run.strokes.map(stroke => SentStroke {
    ..stroke,
    arrivals: List.filled<Int?>(stroke.points.size, none),
  })

  var is_gone = List.filled(strokes.size, false)
  for told in heard {
    match told.fact {
      :gone(first, last) => for id in first..=last { is_gone[id] = true }
      :shape(id, shape) => for mark in shape.marks { strokes[id].arrivals[mark.index] = 0 }
      :points(id, marks) => for mark in marks { strokes[id].arrivals[mark.index] = 0 }
      :idle | :tally(_) | :end(_) => {}
    }
  }

  var shown = List<VisibleStroke>()
  for id, stroke in strokes {
    has_rough_shape = outline.main_points(stroke.points).all(index => stroke.has(index, 0))
    if is_gone[id] or not has_rough_shape { continue }
    shown.push(VisibleStroke {
      id,
      points: List
        .filled_by(stroke.points.size, index => index)
        .filter_map(index => if stroke.has(index, 0) { some(stroke.points[index]) } else { none }),
      full_size: stroke.points.size,
      error: Distance.units(stroke.missing(0).map(point => point.error).max() else 0),
      is_lower_bound: false,
    })
  }

  shown
}

// Checks what a pupil is shown at a moment.
fn look(run: Run, bad: Damaged, ms: Int) {
  slots = min(ms * run.rate / 1000, run.stream.size)
  sent = run.told.filter(told => told.end <= slots)
  shown = bad.view(ms, run.recorded)
  expect shown.strokes == strokes_from(run, sent.filter(told => bad.has_all(told.start, told.end)))
  expect shown.bytes_received == min(slots, bad.bytes.size)
  expect shown.is_cut_short == not bad.has_all(run.told[run.told.size - 1].start, run.stream.size)

  ids = shown.strokes.map(stroke => Int(stroke.id))
  teachers = ids_after(run.deeds.filter(timed => timed.ms <= ms))
  expect shown.lag == Lag {
    strokes: teachers.count(id => not ids.has(id)),
    erasures: ids.count(id => not teachers.has(id)),
  }

  // A pupil who isn't warned has the same strokes as one who missed nothing.
  expect shown.is_catching_up or ids == ids_after(run.deeds[..sent.count(told => told.is_event)])

  // A warning lasts at least until a tally, and at most until the end of a whole round. It can
  // start with the message that's on the link, if the recording has that damaged.
  last_lost = bad.is_lost[..slots].find_last_where(is_lost => is_lost)
  if last_lost is some(lost)
      and not sent.any(told => told.start > lost and told.fact is :tally(_) | :end(_)) {
    expect shown.is_catching_up
  }

  until = run.told.first_where(told => told.end >= slots)?.end else panic("the stream has an end")
  is_recovered = last_lost is none
    or run.rounds.any(((start, end)) => end <= slots and bad.has_all(start, slots))
  if is_recovered and bad.bytes.slice(slots, until) == run.stream[slots..until] {
    expect not shown.is_catching_up
  }

  // Without the lesson, an error is the same, or else owns up to being a lower bound.
  for i, stroke in bad.view(ms, none).strokes {
    truth = shown.strokes[i]
    expect stroke == truth
      or stroke.is_lower_bound and stroke.points == truth.points and stroke.error <= truth.error
  }
}

fn look_around(run: Run, bad: Damaged, times: Int, seed: u16) {
  // The recording's own bytes have to give its allowance, for a moment to mean anything.
  intact = run.told.filter(
    told => bad.bytes.slice(told.start, told.end) == run.stream[told.start..told.end]
  )
  if intact.is_empty() {
    expect bad.view(none, none) fails
    return
  }

  if not intact.any(told => told.fact is :tally(_) | :end(_)) {
    expect bad.view(0, none) fails ReadError.cut_short
    return
  }

  var rng = random.new(seed)
  end_ms = (1000 * run.stream.size).ceil_div(run.rate)
  for _ in 0..times {
    arrival_ms = (1000 * run.told[rng.below(run.told.size)].end).ceil_div(run.rate)
    for ms in [arrival_ms - 1, arrival_ms, rng.below(end_ms)] { look(run, bad, ms) }
  }

  look(run, bad, end_ms)
}

// ## The tests

test "a pupil has just what's left whole, and is warned while that may be wrong" (
  script: Script,
  rate: SlowRate,
  percent: Percent,
  faults: Faults,
  seed: u16,
) {
  run = watch(deeds_of(shortened(script)), 2 * rate, percent)
  look_around(run, damage(run, faults), 6, seed)
}

test "in a long lesson on a link that often fails, a pupil has what's left whole, and is warned" {
  seed: u16 = each(1, 2)
  run = watch(deeds_of(long_script(seed)), each(30, 600), 50)
  var rng = random.new(seed)
  faults = List.filled_by(30, i => Fault {
    harm: Harm.all[i % 6],
    place: u16(rng.below(1 << 16)),
    length: u8(rng.below(60)),
  })

  look_around(run, damage(run, faults), 5, seed)
}

test "the closing copy gives exactly the teacher's board, whatever came before" (
  script: Script,
  rate: SlowRate,
  percent: Percent,
  faults: Faults,
) {
  run = watch(deeds_of(shortened(script)), rate, percent)
  before =
    damage(run, faults.filter(fault => fault.harm is not (:outage | :cut))).bytes[..run.closing]
  for start in [copy before, List.filled(run.closing, u8(0))] {
    expect is_exact(view.at(start + run.stream[run.closing..], none, none), run.deeds)
  }
}

test "a pupil who joins at the printed time ends with the teacher's board, at any allowance" (
  script: Script,
  digits: SlowRate,
  zeros: u8,
  more: u8,
  percent: Percent,
) {
  // A faster link gets a quicker lesson, to keep the stream short.
  scale = Int(10).pow(zeros % 5)
  rate = digits * scale + more
  deeds = deeds_of(shortened(script)).map(timed => Timed { ..timed, ms: timed.ms / scale })
  known = lesson_file.parse(lesson_text(deeds))
  sent = broadcast.encode(known, rate, percent)
  printed = seconds((1000 * sent.exact_by).ceil_div(rate))
  shown = view.at(sent.stream, none, known, Outages { all: [Outage { from: 0, to: printed }] })
  expect is_exact(shown, deeds)

  // The wait for the closing copy is under a millisecond, and so is no slots on a slow link.
  var start = sent.exact_by
  while frame.read(sent.stream, start)?.fact is not some(:tally(_)) { start += 1 }
  expect 1000 * (start - sent.exact_by) < rate
}

test "whichever byte of a short stream is changed, a pupil has just what's left whole" {
  deeds = deeds_of([
    (0, :draw(Walk { seed: 1, size: 9, stride: :handwriting })),
    (900, :draw(Walk { seed: 2, size: 5, stride: :tremor })),
    (1500, :erase(1)),
  ])
  run = watch(deeds, 50, 30)
  slot = each(0..run.stream.size)
  var bad = damage(run, [])
  bad.bytes[slot] ^= 1 << (slot % 8)
  bad.is_lost[slot] = true
  for told in run.told { look(run, bad, 20 * told.end) }
}
