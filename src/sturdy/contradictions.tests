// Holds the refusal of mixed recordings to a model, on made-up messages and on one stream laid over
// another. The model tries every board and every stroke that the messages could be about.
import random
import ../braille
import ../classroom {
  Edit, Milliseconds, Script, SlowRate, deeds_of, edited, is_exact, lesson_text, seconds, shortened,
}
import ../geometry { Mark, Point }
import ../lesson_file
import ../listing
import ../svg
import ../view
import ./fact { Fact, Shape, Tally }
import ./frame { stream_of }
import ./mix { Mixed }
import ./outages { Outage, Outages }
import ./watch { Run, watch }

// ## The model

// There are at most four strokes, and no point's index is over 5.
fn could_be_one_stream(facts: [Fact]) -> Bool {
  allowances = facts.filter_map(told => {
    if told is :tally(tally) | :end(tally) { some(tally.allowance) } else { none }
  })

  Set.of(allowances).size <= 1
    and could_be_one_board(facts)
    and [0, 1, 2, 3].all(id => could_be_one_stroke(facts, id))
}

// `erased` has a bit for each stroke.
data Board { drawn: Int, erased: Int }

fn has_bit(bits: Int, at: Int) -> Bool { (bits >> at) % 2 == 1 }

fn Board.fits(self, told: Fact) -> Bool {
  is_erased = List.filled_by(@drawn, id => has_bit(@erased, id))
  match told {
    :idle => true
    :tally(tally) | :end(tally) => {
      tally.drawn == @drawn and tally.surviving == is_erased.count(is_gone => not is_gone)
    }
    :gone(first, last) => last < @drawn and not is_erased[first..=last].has(false)
    :shape(id, _) | :points(id, _) => is_erased.get(id) == false
  }
}

fn could_be_one_board(facts: [Fact]) -> Bool {
  var all = List<Board>()
  for drawn in 0..=4 {
    all += List.filled_by(1 << drawn, erased => Board { drawn, erased })
  }

  var possible = copy all
  for told in facts {
    possible = all.filter(
      after => after.fits(told) and possible.any(before => {
        before.drawn <= after.drawn and (before.erased & ~after.erased) == 0
      })
    )
  }

  not possible.is_empty()
}

// Returns the indexes of a rough shape, which has the first point and one more for each bit.
fn rough_shape(bits: Int) -> List<Size> {
  List.filled_by<Size>(7, index => index).filter(index => has_bit(2 * bits + 1, index))
}

fn could_be_one_stroke(facts: [Fact], stroke: Int) -> Bool {
  var shapes = List<Shape>(), marks = List<Mark>()
  for told in facts {
    if told is :shape(id, shape) and id == stroke {
      shapes.push(shape)
      marks.extend(shape.marks)
    }

    if told is :points(id, finer) and id == stroke { marks.extend(finer) }
  }

  marks.all(a => marks.all(b => a.index != b.index or a == b))
    and List.filled_by(64, bits => rough_shape(bits)).any(main => {
      marks.all(mark => mark.index <= main[main.size - 1]) and shapes.all(shape => {
        end = shape.earlier + shape.marks.size
        end <= main.size
          and main[shape.earlier..end] == shape.marks.map(mark => mark.index)
          and shape.is_last == (end == main.size)
      })
    })
}

// ## Made-up messages

// A fact that's refused is then left out, so that the later ones are tried on a long history.
fn try_in_turn(facts: [Fact]) {
  var kept = List.filled(4, Fact.idle)  // These leave time for the strokes to have been sent.
  for told in facts {
    kept.push(told)
    if could_be_one_stream(kept) {
      expect view.at(stream_of(kept), none, none) succeeds
    } else {
      expect view.at(stream_of(kept), none, none) fails Mixed {}
      expect view.at(stream_of(kept), 0, lesson_file.parse("")) fails Mixed {}
      _ = kept.pop()
    }
  }
}

test "what's said of the strokes drawn and erased is refused just if no lesson fits it" (
  seed: u32,
) {
  var rng = random.new(seed)

  // Later facts are about more strokes, and more erasures, as a real stream's are.
  try_in_turn(List.filled_by(24, i => {
    (a, b) = (rng.below(2 + i / 8), rng.below(2 + i / 8))
    match rng.below(8) {
      0 => Fact.gone(a, a)
      1 => :gone(min(a, b), max(a, b))
      2 | 3 => :points(a, [Mark { index: 1, point: geometry.origin }])
      4 => :shape(a, Shape { marks: [Mark { index: 0, point: geometry.origin }] })
      else => {
        allowance = if rng.below(20) == 0 { 7 } else { 10 }
        :tally(Tally { drawn: max(a, b) + 1, surviving: rng.below(4), allowance })
      }
    }
  }))
}

test "what's said of a stroke's points is refused just if no stroke fits it" (seed: u32) {
  var rng = random.new(seed)
  try_in_turn(List.filled_by(12, _ => {
    point = Point { x: if rng.below(10) == 0 { 1 } else { 0 }, y: 0 }
    main = rough_shape(rng.below(32)).map(index => Mark { index, point })
    earlier = rng.below(main.size)
    end = earlier + 1 + rng.below(main.size - earlier)
    if rng.below(3) == 0 { return Fact.points(0, copy main[earlier..end]) }
    :shape(0, Shape { marks: copy main[earlier..end], earlier, is_last: end == main.size })
  }))
}

// Few values, so that facts often clash.
type Few = Int where 0 <= it <= 3
type Lie = tally(Few, Few) | gone(Few, Few) | shape(Few, Few, Few, Bool) | point(Few, Few)

test "made-up facts with sound checks are refused, or else crash no view" (
  lies: List<(Lie, i32)>,
  at: u8,
) {
  var facts = List.filled(4, Fact.tally(Tally { drawn: 0, surviving: 0, allowance: 10 }))
  var stream = stream_of(facts)
  for (lie, x) in lies {
    point = Point { x, y: ~x }
    told: Fact = match lie {
      :tally(drawn, surviving) => {
        :tally(Tally { drawn, surviving, allowance: if x < 0 { 7 } else { 10 } })
      }
      :gone(a, b) => :gone(min(a, b), max(a, b))
      :shape(id, earlier, index, is_last) => {
        :shape(id, Shape { marks: [Mark { index: min(earlier, index), point }], earlier, is_last })
      }
      :point(id, index) => :points(id, [Mark { index, point }])
    }

    start = stream.size
    frame.put(edit stream, told)
    if could_be_one_stream(facts + [told]) {
      facts.push(told)
    } else {
      expect view.at(stream, seconds(100 * Int(at)), none) fails Mixed {}
      stream.truncate(start)
    }
  }

  seen = view.at(stream, seconds(100 * Int(at)), none)
  caption = listing.caption(seen)[0]
  for output in [listing.list(seen), braille.draw(seen, 10), svg.draw(seen)] {
    expect output.contains(caption)
  }
}

// ## A recording that's made over yesterday's

type Yesterday = unrelated(Script) | alike(Edit, at: u8, Milliseconds)

// Returns none if the change leaves no valid lesson.
fn Yesterday.run(self, today: Run, rate: SlowRate) -> Run? {
  deeds = match self {
    :unrelated(script) => deeds_of(shortened(script))
    :alike(_, _, _) if today.deeds.is_empty() => return none
    :alike(change, at, amount) => edited(today.deeds, change, at % today.deeds.size, amount)
  }

  _ = lesson_file.parse(lesson_text(deeds)) catch _ { return none }
  watch(deeds, rate, 50)
}

// Yesterday's bytes are left wherever the link was down, and after today's end.
fn recorded_over(today: Run, yesterday: Run, down: Outage) -> List<u8> {
  List.filled_by(max(today.stream.size, yesterday.stream.size), slot => {
    is_down =
      down.from.units * today.rate < 1000 * (slot + 1) and 1000 * slot < down.to.units * today.rate
    if is_down or slot >= today.stream.size {
      yesterday.stream.get(slot) else 0
    } else {
      today.stream[slot]
    }
  })
}

test "whoever hears all from the printed time has today's board, or is told of a mix" (
  script: Script,
  rate: SlowRate,
  other: Yesterday,
  other_rate: SlowRate?,
  seed: u16,
) {
  today = watch(deeds_of(shortened(script)), rate, 50)
  yesterday = other.run(today, other_rate else rate) else return
  old_end = yesterday.told[yesterday.told.size - 1]
  printed = (1000 * today.closing).ceil_div(rate)
  var rng = random.new(seed)
  for i in 0..12 {
    from = if i % 2 == 0 { 0 } else { rng.below(printed) }
    to = if i % 3 == 0 { printed } else { from + 1 + rng.below(printed - from) }
    down = Outage { from: seconds(from), to: seconds(to) }
    bytes = recorded_over(today, yesterday, down)
    if bytes[old_end.start..old_end.end] != yesterday.stream[old_end.start..] {
      expect is_exact(view.at(bytes, none, none), today.deeds) catch Mixed {} { true }
    }

    // With the outage as a --miss, the only doubt is over which allowance to time it by.
    has_header = from * min(rate, yesterday.rate) >= 1000 * today.told[0].end
    shown = view.at(bytes, none, today.recorded, Outages { all: [down] }) catch Mixed {} {
      expect yesterday.rate != rate and not has_header
      expect bytes[old_end.start..old_end.end] == yesterday.stream[old_end.start..]
      continue
    }

    expect is_exact(shown, today.deeds)
  }
}
