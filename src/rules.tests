// Watches the streams of generated lessons, and holds each message to the spec's rules. The model
// works in whole numbers, and shares none of the encoder's geometry, clock or choices.
import random
import ./encoder
import ./lesson
import ./receiver { Receiver }
import ./view

data Spot { x: Int, y: Int }
type Spots = List<Spot>
type Milliseconds = Int where 0 <= it <= 4000
type Rate = Int where 1 <= it <= 100

// A stroke is a random walk, since a generated list of points is too short to need refining. A
// short stride gives many ties and repeated points.
data Walk { seed: u16, size: u8, stride: u8 }

fn Walk.spots(self) -> Spots {
  var rng = random.new(@seed), spots: Spots = [Spot { x: 0, y: 0 }]
  stride = Int(@stride) % 8 + 1
  for i in 0..Int(@size) % 40 {
    x = spots[i].x + rng.below(2 * stride + 1) - stride
    spots.push(Spot { x, y: spots[i].y + rng.below(2 * stride + 1) - stride })
  }

  spots
}

// An erasure picks among the strokes on the board, and is left out if there are none.
type Move = draw(Walk) | erase(pick: u8)
type Script = List<(Milliseconds, Move)> where it.size <= 12

type Deed = draw(Spots) | erase(id: Int)
data Timed { ms: Int, deed: Deed }

fn deeds_of(script: Script) -> List<Timed> {
  var deeds = List<Timed>(), on_board = List<Int>(), drawn = 0, ms = 0
  for (pause, move) in script {
    ms += pause
    match move {
      :draw(walk) => {
        deeds.push(Timed { ms, deed: :draw(walk.spots()) })
        on_board.push(drawn)
        drawn += 1
      }
      :erase(pick) => if not on_board.is_empty() {
        deeds.push(Timed { ms, deed: :erase(on_board.remove(Int(pick) % on_board.size)) })
      }
    }
  }

  deeds
}

fn Timed.line(self) -> Text {
  time = "{@ms / 1000}.{(@ms % 1000).zero_pad(3)}"
  match @deed {
    :draw(spots) => "{time} stroke " + spots.map(spot => "{spot.x},{spot.y}").join(" ")
    :erase(id) => "{time} erase {id + 1}"
  }
}

data Ink { spots: List<Spot>, has_arrived: List<Bool>, is_erased: Bool = false }

fn Ink.arrived_spots(self) -> List<Spot> {
  var arrived = List<Spot>()
  for index, spot in @spots {
    if @has_arrived[index] { arrived.push(spot) }
  }

  arrived
}

fn squared(a: Spot, b: Spot) -> Int { (a.x - b.x).pow(2) + (a.y - b.y).pow(2) }

// Returns how far a missing point is from the line that stands in for it, in hundredths, rounded
// up.
fn Ink.error_at(self, index: Int) -> Int {
  var from = index, to = index
  while not @has_arrived[from] { from -= 1 }
  while not @has_arrived[to] { to += 1 }
  (a, b, p) = (@spots[from], @spots[to], @spots[index])

  // The distance is the square root of top / bottom.
  var top = min(squared(p, a), squared(p, b)), bottom = 1
  if (squared(p, a) - squared(p, b)).abs() < squared(a, b) {
    top = ((b.x - a.x) * (p.y - a.y) - (b.y - a.y) * (p.x - a.x)).pow(2)
    bottom = squared(a, b)
  }

  var hundredths = (10_000 * top / bottom).isqrt()
  while hundredths * hundredths * bottom < 10_000 * top { hundredths += 1 }
  hundredths
}

// Returns none if no point is missing.
fn worst_error(inks: [Ink]) -> Int? {
  var errors = List<Int>()
  for ink in inks {
    for index, has_arrived in ink.has_arrived {
      if not ink.is_erased and not has_arrived { errors.push(ink.error_at(index)) }
    }
  }

  errors.max()
}

// An age, an index and two parts of a correction, at these sizes.
const longest_refinement = 6

test "every message keeps the rules" (script: Script, rate: Rate) {
  deeds = deeds_of(script)
  recorded = lesson.parse(deeds.map(deed => deed.line()).join("\n"))
  stream = encoder.encode(recorded, rate).stream

  var receiver = Receiver(stream), inks = List<Ink>(), delivered = 0
  var free_without_refinements = 4, busy_slots: List<Int> = [0, 1, 2, 3]
  loop {
    (start, bytes_before) = (receiver.slot, receiver.bytes_read())
    next = receiver.receive()
    size = receiver.bytes_read() - bytes_before
    for i in 0..size { busy_slots.push(start + i) }

    if next is :stroke(_, _) | :erase(_) {
      expect start == max(free_without_refinements, (deeds[delivered].ms * rate).ceil_div(1000))
      free_without_refinements = start + size
      delivered += 1
    }

    match next {
      :stroke(_, steps) => {
        :draw(spots) = deeds[delivered - 1].deed else panic("a stroke came in place of an erasure")
        var has_arrived: List<Bool> = [true]
        for step in steps { has_arrived += List.filled(step.skipped, false) + [true] }
        expect has_arrived.size == spots.size
        inks.push(Ink { spots, has_arrived })
      }
      :erase(age) => {
        expect deeds[delivered - 1].deed == :erase(inks.size - 1 - age)
        inks[inks.size - 1 - age].is_erased = true
      }
      :refine(age, index, _) => {
        id = inks.size - 1 - age
        expect id >= 0 and not inks[id].is_erased and not inks[id].has_arrived[index]
        expect inks[id].error_at(index) == worst_error(inks)
        inks[id].has_arrived[index] = true
      }
      :wait(slots) => {
        expect delivered < deeds.size
        expect worst_error(inks) is none or slots < longest_refinement
      }
      :end => break
    }

    // Checking every message would be slow, so the decoder is checked at about one in five.
    if receiver.slot % 5 == 0 {
      seconds = lesson.Thousandths.units((receiver.slot * 1000).ceil_div(rate))
      shown = view.at(stream, lesson.Seconds.of(seconds), recorded).strokes
      expect shown.map(stroke => stroke.points.map(point => Spot { x: point.x, y: point.y }))
        == inks.filter(ink => not ink.is_erased).map(ink => ink.arrived_spots())
      for stroke in shown {
        expect stroke.error.units == (worst_error([inks[stroke.id]]) else 0)
      }
    }
  }

  expect delivered == deeds.size and worst_error(inks) is none
  expect busy_slots.size == stream.size
  for i in rate..busy_slots.size { expect busy_slots[i] - busy_slots[i - rate] >= rate }
}
