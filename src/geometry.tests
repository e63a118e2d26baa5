import ./model { Walk }

fn distance_between(point: (i32, i32), start: (i32, i32), end: (i32, i32)) -> Distance {
  distance_to_segment(
    Point { x: point.0, y: point.1 },
    Point { x: start.0, y: start.1 },
    Point { x: end.0, y: end.1 },
  )
}

test distance_between {
  (5, 3), (0, 0), (10, 0)   => 3
  (2, 2), (0, 0), (7, 7)    => 0
  (0, 1), (0, 0), (1, 1)    => 0.71
  (1, 0), (0, 0), (1000, 1) => 0.01
  (13, 4), (0, 0), (10, 0)  => 5  // Past the end, the end is the nearest part.
  (-2, 0), (0, 0), (10, 0)  => 2
  (3, 4), (0, 0), (0, 0)    => 5  // A closed loop starts and ends at one point.
  (2147483647, 0), (-2147483648, -2147483648), (-2147483648, 2147483647) => 4294967295
}

test "a distance that's barely over a hundredth is rounded up" {
  expect distance_between((1000000000, 999999999), (0, 0), (1000000001, 1000000000)) == 0.01
  expect distance_between((100000000, 1), (0, 0), (0, 0)) == 100000000.01
  expect distance_between((1, 5), (0, 0), (-1000000000, 1)) == 5.1
  expect distance_between((-1, 5), (0, 0), (-1000000000, -1)) == 5.01
}

test "any distance is the true one, rounded up" (point: Point, start: Point, end: Point) {
  expect distance_to_segment(point, start, end).units == model.hundredths_off(point, start, end)
}

test "each distance along a stroke is the true one, rounded up" (walk: Walk) {
  points = walk.points()
  for i, point in points {
    (start, end) = (points[i / 2], points[points.size - 1])
    expect distance_to_segment(point, start, end).units == model.hundredths_off(point, start, end)
  }
}

test "bounds touch the outermost points" {
  expect bounds([]) is none
  expect bounds([Point { x: 3, y: -1 }, Point { x: -2, y: 0 }, Point { x: 0, y: 9 }])
    == Bounds { low: Point { x: -2, y: -1 }, high: Point { x: 3, y: 9 } }
}

test part_way {
  0, 10, 1, 4                                     => 3
  0, -10, 1, 4                                    => -2
  7, 7, 1, 2                                      => 7
  -2147483648, 2147483647, (1 << 56) - 1, 1 << 56 => 2147483647
}
