// Generated lessons, and models of the pupil's board and the teacher's, for the tests of both
// streams.
import random
import ./geometry { Points }
import ./lesson { Seconds }
import ./model { Stride, Walk, spelled }
import ./view { View }

// ## Lessons

pub type Milliseconds = Int where 0 <= it <= 4000

// An erasure picks among the strokes on the board, and is left out if there are none.
pub type Move = draw(Walk) | erase(pick: u8)
pub type Script = List<(Milliseconds, Move)> where it.size <= 12

pub type Deed = draw(Points) | erase(id: Int)
pub data Timed { ms: Int, deed: Deed }

pub fn deeds_of(script: [(Milliseconds, Move)]) -> List<Timed> {
  var deeds = List<Timed>(), on_board = List<Int>(), drawn = 0, ms = 0
  for (pause, move) in script {
    ms += pause
    match move {
      :draw(walk) => {
        deeds.push(Timed { ms, deed: :draw(walk.points()) })
        on_board.push(drawn)
        drawn += 1
      }
      :erase(pick) => if not on_board.is_empty() {
        deeds.push(Timed { ms, deed: :erase(on_board.remove(Int(pick) % on_board.size)) })
      }
    }
  }

  deeds
}

// Returns 150 moves, mostly in bursts. A few strokes are long, and most are short.
pub fn long_script(seed: u16) -> List<(Milliseconds, Move)> {
  var rng = random.new(seed), script = List<(Milliseconds, Move)>()
  for i in 0..150 {
    pause = if rng.below(10) == 0 { rng.below(4001) } else { rng.below(20) }
    size = if i % 50 == 0 { 300 } else { 1 + rng.below(12) }
    walk = Walk { seed: u16(rng.below(1 << 16)), size, stride: Stride.all[rng.below(5)] }
    script.push((pause, if i % 7 == 6 { :erase(u8(rng.below(256))) } else { :draw(walk) }))
  }

  script
}

fn Timed.line(self) -> Text {
  time = "{@ms / 1000}.{(@ms % 1000).zero_pad(3)}"
  match @deed {
    :draw(points) => "{time} stroke " + spelled(points)
    :erase(id) => "{time} erase {id + 1}"
  }
}

pub fn lesson_text(deeds: [Timed]) -> Text { deeds.map(deed => deed.line()).join("\n") }

pub type SlowRate = Int where 1 <= it <= 100

// The strokes are short, so that many lessons can be tried.
pub fn shortened(script: Script) -> List<(Milliseconds, Move)> {
  script.map(((pause, move)) => {
    :draw(walk) = move else return (pause, move)
    (pause, Move.draw(Walk { ..walk, size: (walk.size - 1) % 40 + 1 }))
  })
}

pub fn seconds(ms: Int) -> Seconds { lesson.Thousandths.units(ms) }

pub type Edit = swap_with_next | remove | repeat | advance | delay | move_point | add_point

// Returns the deeds with a change to the one at `at`. They may no longer make a valid lesson.
pub fn edited(take deeds: List<Timed>, change: Edit, at: Int, amount: Milliseconds) -> List<Timed> {
  var others = deeds
  match change {
    :swap_with_next => if at + 1 < deeds.size {
      others[at].deed = deeds[at + 1].deed
      others[at + 1].deed = deeds[at].deed
    }
    :remove => _ = others.remove(at)
    :repeat => others.insert(at, deeds[at])
    :advance => for edit timed in others[..at + 1] { timed.ms = max(timed.ms - amount, 0) }
    :delay => for edit timed in others[at..] { timed.ms += amount }
    :move_point => if edit others[at].deed is :draw(points) {
      index = amount % points.size
      points[index].x = ~points[index].x
    }
    :add_point => if edit others[at].deed is :draw(points) { points.push(geometry.origin) }
  }

  others
}

// ## The pupil's board

// A teacher's stroke, and when each part of it reaches the pupil.
pub data SentStroke {
  points: Points,
  arrivals: List<Int?>,  // For each point, how many messages it takes to bring it.
  drawn_by: Int,
  erased_by: Int? = none,
}

pub fn SentStroke.has(self, index: Int, messages: Int) -> Bool {
  @arrivals[index] is some(needed) and needed <= messages
}

pub fn SentStroke.is_on_board(self, messages: Int) -> Bool {
  @drawn_by <= messages and not (@erased_by is some(by) and by <= messages)
}

pub fn SentStroke.main_count(self) -> Int { @arrivals.count(arrival => arrival == @drawn_by) }

// A point that's missing, the points on either side of it that aren't, and its error in hundredths.
pub data MissingPoint { from: Int, index: Int, to: Int, error: Int }

pub fn SentStroke.missing(self, messages: Int) -> List<MissingPoint> {
  var missing = List<MissingPoint>(), from = 0
  for to in 1..@points.size {
    if not @has(to, messages) { continue }
    for index in from + 1..to {
      error = model.hundredths_off(@points[index], @points[from], @points[to])
      missing.push(MissingPoint { from, index, to, error })
    }

    from = to
  }

  missing
}

pub fn SentStroke.furthest_missing(self, messages: Int) -> MissingPoint? {
  @missing(messages).min_by(point => {
    (-point.error, point.from, (point.index - (point.from + point.to) / 2).abs())
  })
}

// ## The teacher's board

// Returns the strokes that are left on the board.
pub fn ids_after(deeds: [Timed]) -> List<Int> {
  var ids = List<Int>(), drawn = 0
  for timed in deeds {
    match timed.deed {
      :draw(_) => {
        ids.push(drawn)
        drawn += 1
      }
      :erase(id) => ids.retain(other => other != id)
    }
  }

  ids
}

// True if the pupil has exactly the board that the teacher ends with, and knows it.
pub fn is_exact(shown: View, deeds: [Timed]) -> Bool {
  originals =
    deeds.filter_map(timed => if timed.deed is :draw(points) { some(points) } else { none })
  not shown.is_catching_up
    and not shown.is_cut_short
    and shown.strokes.map(stroke => Int(stroke.id)) == ids_after(deeds)
    and shown.strokes.all(stroke => stroke.points == originals[stroke.id] and stroke.error == 0)
}
