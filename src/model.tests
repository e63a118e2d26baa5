// The tests' own geometry, which is exact and shares nothing with the program's, and strokes to try
// it on.
import random
import ./geometry { Point, Points }

// A stroke is a random walk, since a generated list of points is too short to need refining. A
// short stride gives many ties and repeated points, and the longest reaches the board's edges.
pub data Walk { seed: u16, size: WalkSize, stride: Stride }
pub type WalkSize = Int where 1 <= it <= 300

pub table Stride | units: Int {
  tremor         | 1
  small_print    | 3
  handwriting    | 8
  sweep          | 400
  leap           | 1_000_000
  whole_board    | 3_000_000_000
}

pub fn Walk.points(self) -> Points {
  var rng = random.new(@seed), points: Points = [Point { x: 0, y: 0 }]
  for i in 1..@size {
    x = wander(points[i - 1].x, @stride, edit rng)
    points.push(Point { x, y: wander(points[i - 1].y, @stride, edit rng) })
  }

  points
}

fn wander(from: i32, stride: Stride, edit rng: random.Rng) -> i32 {
  to = from + rng.below(2 * stride.units + 1) - stride.units
  i32(to.clamp(i32.min_value(), i32.max_value()))
}

// Writes points as a lesson does.
pub fn spelled(points: [Point]) -> Text { points.map(point => "{point.x},{point.y}").join(" ") }

pub fn squared_length(a: Point, b: Point) -> i128 {
  (x, y) = (i128(b.x) - a.x, i128(b.y) - a.y)
  x * x + y * y
}

// Returns how far `p` is from the line that joins `a` to `b`, in hundredths, rounded up.
pub fn hundredths_off(p: Point, a: Point, b: Point) -> Int {
  (to_a, to_b, base) = (squared_length(p, a), squared_length(p, b), squared_length(a, b))
  if (to_a - to_b).abs() >= base { return root_up(10_000 * min(to_a, to_b)) }

  // The distance is the height of the triangle, whose area comes from the shoelace formula.
  area = 100 * (wedge(a, b) + wedge(b, p) + wedge(p, a))
  root_up(area.mul_div(area, base, :up) else panic("a height is shorter than the board's diagonal"))
}

fn wedge(a: Point, b: Point) -> i128 { i128(a.x) * b.y - i128(a.y) * b.x }

// The float is only a place to start counting from.
fn root_up(square: i128) -> Int {
  var root = max(F64(square).sqrt().to_int_clamped() - 1, 0)
  while i128(root) * root < square { root += 1 }
  root
}
