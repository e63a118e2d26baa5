import ../classroom { Script, SlowRate, Timed, deeds_of, long_script, shortened }
import ../geometry { Point }
import ../model { Walk }
import ./watch { watch }

test "every sturdy message keeps the rules" (script: Script, rate: SlowRate, percent: Percent) {
  _ = watch(deeds_of(shortened(script)), 4 * rate, percent)
}

test "sturdy messages keep the rules with long strokes, on a slow link" (
  script: Script,
  rate: SlowRate,
  percent: Percent,
) {
  _ = watch(deeds_of(script), rate, percent)
}

test "sturdy messages keep the rules in a long lesson" {
  _ = watch(deeds_of(long_script(1)), each(1, 128, 700), each(10, 90))
}

test "rounds go on when every gap is shorter than a rough shape" {
  zigzag = List.filled_by(40, i => Point { x: i32(100 * i), y: i32(i % 2 * 9000) })
  var deeds: List<Timed> = [Timed { ms: 0, deed: :draw(zigzag) }]
  for second in 5..60 {
    deeds.push(Timed { ms: 1000 * second, deed: :draw([geometry.origin]) })
  }

  run = watch(deeds, 30, 50)
  expect run.told[1].end - run.told[1].start > 30
  expect run.rounds.any(((start, end)) => start > 5 * 30 and end < 59 * 30)
}

test "time spent on extra rounds isn't held against later ones" {
  long = Walk { seed: 1, size: 200, stride: :handwriting }.points()
  run = watch(
    [Timed { ms: 0, deed: :draw([geometry.origin]) }, Timed { ms: 100_000, deed: :draw(long) }],
    20,
    50,
  )
  expect run.rounds.count(((start, _)) => 2000 < start < run.closing) > 10
}
