// Decides which points of a stroke matter most, as the Douglas-Peucker method does: a straight line
// stands in for each run of unsent points, and the next point is the one furthest from its line.
import ./geometry { Bounds, Distance, Point, Points }

// A rough shape is within a twelfth of its stroke's diagonal, unless that takes more than 16
// points. Without that limit, one long scribble would hold up the strokes behind it.
const tolerance_divisor = 12
const max_main_points = 16

// One unit is only the pen's jitter, however small the stroke is.
const min_tolerance: Distance = 1

// A run of unsent points. `from` and `to` are the indexes of the sent points on either side.
pub data Gap { from: Size, furthest: Size, to: Size, error: Distance } where from < furthest < to

pub spec fn Gap.width(self) -> Int { @to - @from - 1 }

pub spec fn Gap.covers(self, index: Int) -> Bool { @from < index < @to }

// True if the gap's error is that of its furthest point, and no point in it is further.
pub spec fn Gap.is_measured(self, points: [Point]) -> Bool {
  @to < points.size
    and error_at(points, @from, @furthest, @to) == @error
    and every index in @from + 1..@to { error_at(points, @from, index, @to) <= @error }
}

pub spec fn Gap.is_between(self, points: [Point], sent: [Size]) -> Bool {
  sent.has(@from) and sent.has(@to) and @is_measured(points)
}

pub spec fn error_at(points: [Point], from: Int, index: Int, to: Int) -> Distance {
  require 0 <= from < index < to < points.size

  geometry.distance_to_segment(points[index], points[from], points[to])
}

// True if `sent` rises from a stroke's first index to its last.
pub spec fn spans(sent: [Size], size: Int) -> Bool {
  is_rising(sent) and sent.first() == 0 and sent.last() is some(last) and last == size - 1
}

pub spec fn is_rising(sent: [Size]) -> Bool {
  every j in 0..sent.size {
    every i in 0..j { sent[i] < sent[j] }
  }
}

// Returns none if there are no points between `from` and `to`.
pub fn gap_between(points: [Point], from: Size, to: Size) -> Gap? {
  require from < to < points.size
  claim (result is none) == (to == from + 1)
  claim if result is some(gap) {
    gap.from == from and gap.to == to and gap.is_measured(points)
  }

  if to == from + 1 { return none }

  // A tie goes to the point nearest the middle, so that a straight run is halved each time, and
  // isn't searched again for each of its points.
  middle = (from + to) / 2
  var furthest = from + 1, error: Distance = 0
  for index in from + 1..to {
    invariant from < furthest < to
    invariant if index == from + 1 {
      error == 0 and furthest == index
    } else {
      error == error_at(points, from, furthest, to)
    }

    invariant every earlier in from + 1..index { error_at(points, from, earlier, to) <= error }

    distance = geometry.distance_to_segment(points[index], points[from], points[to])
    if distance > error
        or (distance == error and (index - middle).abs() < (furthest - middle).abs()) {
      furthest = index
      error = distance
    }
  }

  Gap { from, furthest, to, error }
}

// True if `index` is between the first and last of `sent`, and isn't one of them.
pub spec fn is_skipped(sent: [Size], index: Size) -> Bool {
  sent.size > 0 and sent[0] < index < sent[sent.size - 1] and not sent.has(index)
}

pub spec fn skipped_count(sent: [Size]) -> Int {
  (sent.last() else 0) - (sent.first() else 0) + 1 - sent.size
}

spec fn has_every_gap(found: [Gap], sent: [Size], count: Int) -> Bool {
  require count <= sent.size

  every i in 1..count {
    sent[i] == sent[i - 1] + 1 or any gap in found { gap.from == sent[i - 1] and gap.to == sent[i] }
  }
}

// Returns the gaps that remain once the points at `sent`, which is in rising order, have been sent.
pub fn gaps(points: [Point], sent: [Size]) -> List<Gap> {
  proved require sent.size > 0 and is_rising(sent) and sent[sent.size - 1] < points.size
  claim never panics
  claim every gap in result { gap.is_between(points, sent) }

  // Each unsent point is in one gap, and no other point is in any.
  claim every index: Size {
    result.count(gap => gap.covers(index)) == Int(is_skipped(sent, index))
  }

  claim has_every_gap(result, sent, sent.size)
  claim result.sum(gap => gap.width()) == skipped_count(sent)

  var found = List<Gap>()
  for i in 1..sent.size {
    invariant every index: Size {
      found.count(gap => gap.covers(index)) == Int(index < sent[i - 1] and is_skipped(sent, index))
    }

    if gap_between(points, sent[i - 1], sent[i]) is some(gap) { found.push(gap) }
  }

  found
}

// Returns the indexes of the points that make the stroke's rough shape, in rising order. They
// include both of its ends.
pub fn main_points(points: Points) -> List<Size> {
  claim spans(result, points.size) and result.size <= 16

  // Unless it has 16 points, it leaves out none that's far from it.
  claim result.size == 16
    or geometry.bounds(points) is some(box) and every i in 1..result.size {
      every index in result[i - 1] + 1..result[i] {
        is_close(error_at(points, result[i - 1], index, result[i]), box)
      }
    }

  if points.size == 1 { return [0] }

  box = geometry.bounds(points) else panic("a stroke has a point")
  var chosen: List<Size> = [0, points.size - 1]
  while chosen.size < max_main_points {
    // Both ends stay, and each new point goes between them.
    invariant spans(chosen, points.size) and chosen.size <= 16

    remaining = gaps(points, chosen)
    worst = remaining.max_by(gap => gap.error) else break
    if is_tolerable(worst.error, box) { break }

    // The new point is one that was skipped, so the indexes stay distinct.
    prove is_skipped(chosen, worst.furthest)
    chosen.push(worst.furthest)
    chosen.sort()
    prove is_rising(chosen)
  }

  chosen
}

// True if an error is at most one unit, or a twelfth of the box's diagonal.
spec fn is_close(error: Distance, box: Bounds) -> Bool {
  (width, height) = (box.high.x - box.low.x, box.high.y - box.low.y)
  error <= 1 or 144 * error.units * error.units <= 10_000 * (width * width + height * height)
}

// This compares squares, since the diagonal itself would have to be rounded.
fn is_tolerable(error: Distance, box: Bounds) -> Bool {
  claim if result {
    every less: Distance { less > error or is_close(less, box) }
  }

  scaled = i128(error.units) * tolerance_divisor
  error <= min_tolerance or scaled * scaled <= 10_000 * geometry.squared_distance(box.low, box.high)
}
