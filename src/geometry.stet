// Points on the board. X grows to the right, and Y grows downward.

pub data Point { x: i32, y: i32 }

pub Point is Shown {
  fn text(self) -> Text { "{@x},{@y}" }
}

// The points of one stroke, in the order that the pen visited them.
pub type Points = List<Point> where it.size > 0

// A move that's no longer, in either direction, than the board is wide.
pub data Offset { x: Delta, y: Delta }
pub type Delta = Int where -(1 << 32) < it < 1 << 32

pub const origin = Point { x: 0, y: 0 }

pub fn offset(from: Point, to: Point) -> Offset {
  claim moved(from, result) == to

  Offset { x: Int(to.x) - from.x, y: Int(to.y) - from.y }
}

// Returns none if the move leaves the range of a Point.
pub fn moved(point: Point, move: Offset) -> Point? {
  Point { x: try i32.of(point.x + move.x), y: try i32.of(point.y + move.y) }
}

// A point, and its position in its stroke.
pub data Mark { index: Size, point: Point }

// Guesses where the point at `index` is, by supposing that the pen moved steadily between two
// others. Both ends of the link make this guess, so a refinement only has to correct it.
pub fn predict(before: Mark, after: Mark, index: Size) -> Point {
  require before.index < index < after.index
  claim never panics

  done = index - before.index
  whole = after.index - before.index
  Point {
    x: part_way(before.point.x, after.point.x, done, whole),
    y: part_way(before.point.y, after.point.y, done, whole),
  }
}

// A half is rounded up.
fn part_way(from: i32, to: i32, done: Size, whole: Size) -> i32 {
  require 0 < done < whole

  i32(from + (2 * (i128(to) - from) * done + whole).floor_div(2 * i128(whole)))
}

// A length in the board's own units.
pub type Distance = Decimal(2)

// Returns how far `point` is from the nearest part of the line that joins `start` to `end`. It
// rounds up, so that a small error isn't reported as none.
pub inline fn distance_to_segment(point: Point, start: Point, end: Point) -> Distance {
  claim never panics
  claim 0 <= result.units <= 1 << 50

  estimate = estimate_hundredths(point, start, end)
  least = (estimate - estimate_margin).ceil()
  hundredths = least.to_int() else panic("32-bit points are under 2^33 apart")
  if estimate + estimate_margin <= least or is_within(hundredths, point, start, end) {
    return Distance.units(hundredths)
  }

  Distance.units(hundredths + 1)
}

// Floats are much faster than wide integers. The estimate is under 2^40, so its few roundings move
// it by less than 0.001, and it only leaves a doubt when it's this close to a whole number.
const estimate_margin = 0.002

inline fn estimate_hundredths(point: Point, start: Point, end: Point) -> F64 {
  claim 0 <= result <= 1e15

  (x, y) = vector(start, point)
  (along_x, along_y) = vector(start, end)
  length_squared = along_x * along_x + along_y * along_y
  progress = x * along_x + y * along_y

  // `progress` is whole, so this tests that it isn't positive, and keeps the divisor above 1.
  if progress < 1 { return 100 * length(x, y) }
  if progress >= length_squared { return 100 * length(x - along_x, y - along_y) }

  100 * (x * along_y - y * along_x).abs() / length_squared.sqrt()
}

fn length(x: F64, y: F64) -> F64 { (x * x + y * y).sqrt() }

fn vector(from: Point, to: Point) -> (F64, F64) {
  (F64(to.x) - F64(from.x), F64(to.y) - F64(from.y))
}

// Decides exactly whether `point` is within some hundredths of that line.
fn is_within(hundredths: Int, point: Point, start: Point, end: Point) -> Bool {
  limit = i128(hundredths) * hundredths
  (away, along) = (offset(start, point), offset(start, end))
  length_squared = squared_distance(start, end)
  progress = i128(away.x) * along.x + i128(away.y) * along.y
  if progress <= 0 { return 10_000 * squared_distance(point, start) <= limit }
  if progress >= length_squared { return 10_000 * squared_distance(point, end) <= limit }

  cross = 100 * (i128(away.x) * along.y - i128(away.y) * along.x)
  cross == 0 or cross.mul_div(cross, length_squared, :up) is some(square) and square <= limit
}

pub fn squared_distance(a: Point, b: Point) -> i128 {
  Offset { x, y } = offset(a, b)
  i128(x) * x + i128(y) * y
}

// The smallest upright rectangle around some points.
pub data Bounds { low: Point, high: Point }

pub spec fn Bounds.is_around(self, points: [Point]) -> Bool {
  points.all(point => @low.x <= point.x <= @high.x and @low.y <= point.y <= @high.y)
    and points.any(point => point.x == @low.x)
    and points.any(point => point.x == @high.x)
    and points.any(point => point.y == @low.y)
    and points.any(point => point.y == @high.y)
}

pub fn bounds(points: [Point]) -> Bounds? {
  claim (result is none) == points.is_empty()
  claim if result is some(box) { box.is_around(points) }

  var low = try points.first(), high = low
  for point in points {
    low = Point { x: min(low.x, point.x), y: min(low.y, point.y) }
    high = Point { x: max(high.x, point.x), y: max(high.y, point.y) }
  }

  Bounds { low, high }
}

// Scales the board evenly to fit a picture, whose top left corner is 0, 0.
pub type Fit { corner: Point, scale: F64 }

pub fn Fit.new(frame: Bounds, width: Int, height: Int) -> Fit {
  (x, y) = vector(frame.low, frame.high)
  Fit { corner: frame.low, scale: min(F64(width) / max(x, 1), F64(height) / max(y, 1)) }
}

pub fn Fit.place(self, point: Point) -> (F64, F64) {
  (x, y) = vector(@corner, point)
  (x * @scale, y * @scale)
}
