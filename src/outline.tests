fn path(pairs: [(i32, i32)]) -> Points { pairs.map(((x, y)) => Point { x, y }) }

test "a gap knows its furthest point, and a straight one is halved" {
  bump = path([(0, 0), (1, 7), (2, 1), (3, 0), (4, 0), (5, 0), (6, 0), (7, 0)])
  expect gap_between(bump, 0, 7) == Gap { from: 0, furthest: 1, to: 7, error: 7 }
  expect gap_between(bump, 3, 7) == Gap { from: 3, furthest: 5, to: 7, error: 0 }
  expect gap_between(bump, 3, 4) is none
}

test "the main points are the ends and the corners, and not the wobbles" {
  expect main_points(path([(5, 5)])) == [0]
  expect main_points(path([(0, 0), (1, 1), (0, 1), (1, 0)])) == [0, 3]
  expect main_points(path([(0, 0), (2, 50), (0, 100), (50, 97), (100, 100)])) == [0, 2, 4]
  expect main_points(path([(0, 0), (0, 90), (45, 91), (90, 90), (90, 0), (0, 0)]))
    == [0, 1, 3, 4, 5]
}

test "a long scribble's rough shape is cut off at 16 points" {
  scribble = List.filled_by(200, i => Point { x: i32(i), y: i32(i % 2 * 500) })
  expect main_points(scribble).size == 16
}

test "main points rise from the first point to the last" (points: Points) {
  chosen = main_points(points)
  expect chosen.first() == 0 and chosen.last() == points.size - 1
  for i in 1..chosen.size { expect chosen[i - 1] < chosen[i] }
}
