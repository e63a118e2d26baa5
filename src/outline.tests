import ./model { Walk }

fn path(pairs: [(i32, i32)]) -> Points { pairs.map(((x, y)) => Point { x, y }) }

test "a gap knows its furthest point, and a straight one is halved" {
  bump = path([(0, 0), (1, 7), (2, 1), (3, 0), (4, 0), (5, 0), (6, 0), (7, 0)])
  expect gap_between(bump, 0, 7) == Gap { from: 0, furthest: 1, to: 7, error: 7 }
  expect gap_between(bump, 3, 7) == Gap { from: 3, furthest: 5, to: 7, error: 0 }
  expect gap_between(bump, 3, 4) is none
}

test "the main points are the ends and the corners, and not the wobbles" {
  expect main_points(path([(5, 5)])) == [0]
  expect main_points(path([(0, 0), (1, 1), (0, 1), (1, 0)])) == [0, 3]
  expect main_points(path([(0, 0), (2, 50), (0, 100), (50, 97), (100, 100)])) == [0, 2, 4]
  expect main_points(path([(0, 0), (0, 90), (45, 91), (90, 90), (90, 0), (0, 0)]))
    == [0, 1, 3, 4, 5]
}

test "a long scribble's rough shape is cut off at 16 points" {
  scribble = List.filled_by(200, i => Point { x: i32(i), y: i32(i % 2 * 500) })
  expect main_points(scribble).size == 16
}

test "main points rise from the first point to the last" (points: Points) {
  chosen = main_points(points)
  expect chosen.first() == 0 and chosen.last() == points.size - 1
  for i in 1..chosen.size { expect chosen[i - 1] < chosen[i] }
}

// Returns the error of each point, in hundredths, when only those at `sent` have been sent.
fn errors(points: Points, sent: [Size]) -> List<Int> {
  var found: List<Int> = [0]
  for i in 1..sent.size {
    for index in sent[i - 1] + 1..=sent[i] {
      found.push(model.hundredths_off(points[index], points[sent[i - 1]], points[sent[i]]))
    }
  }

  found
}

// Returns true if every error is within one unit, or a twelfth of the diagonal of the stroke's box.
fn is_close(points: Points, errors: [Int]) -> Bool {
  (xs, ys) = (points.map(point => point.x).sorted(), points.map(point => point.y).sorted())
  corner = Point { x: xs[xs.size - 1], y: ys[ys.size - 1] }
  diagonal_squared = model.squared_length(Point { x: xs[0], y: ys[0] }, corner)
  errors.all(error => error <= 100 or 144 * i128(error) * error <= 10_000 * diagonal_squared)
}

// Rebuilds the rough shape from its ends, and checks that each main point was the furthest at a
// time when the shape wasn't close enough yet.
fn expect_rough_shape(points: Points) {
  chosen = main_points(points)
  expect chosen.size <= 16
  expect chosen.size == 16 or is_close(points, errors(points, chosen))

  var so_far: List<Size> = if points.size == 1 { [0] } else { [0, points.size - 1] }
  while so_far.size < chosen.size {
    remaining = errors(points, so_far)
    expect not is_close(points, remaining)

    // Of gaps that tie, the earliest goes first.
    first_worst = remaining.find(remaining.max() else 0) else panic("it's one of them")
    gap = so_far.partition_point(index => index < first_worst)
    ties = chosen.filter(index => {
      so_far[gap - 1] < index < so_far[gap] and remaining[index] == remaining[first_worst]
    })

    middle = (so_far[gap - 1] + so_far[gap]) / 2
    next = ties.min_by(index => (index - middle).abs()) else panic("a furthest point is left out")
    so_far.insert(gap, next)
  }

  expect so_far == chosen
}

test "a drawn stroke's rough shape is close enough or has 16 points, and none to spare" (
  walk: Walk,
) {
  expect_rough_shape(walk.points())
}

test "any points' rough shape is close enough or has 16 points, and none to spare" (
  points: Points,
) {
  expect_rough_shape(points)
}

test "every small bend's rough shape is close enough, with no point to spare" {
  for length in 1..40 {
    for x in 0..length {
      for y in 1..7 {
        expect_rough_shape(path([(0, 0), (i32(x), i32(y)), (i32(length), 1)]))
      }
    }
  }
}

test "a point that's just a twelfth of the diagonal away, or just one unit, is left for later" {
  expect main_points(path([(0, 0), (28, 54), (72, 96)])) == [0, 2]
  expect main_points(path([(0, 0), (28, 55), (72, 96)])) == [0, 1, 2]
  expect main_points(path([(0, 0), (2, 1), (4, 0)])) == [0, 2]
  expect main_points(path([(0, 0), (2, 2), (4, 0)])) == [0, 1, 2]
}

test "the diagonal isn't rounded up" {
  // The middle point is 20.0399 from the line, and a twelfth of the diagonal is 20.0392.
  expect main_points(path([(0, 0), (10, 31), (199, 135)])) == [0, 1, 2]
}
