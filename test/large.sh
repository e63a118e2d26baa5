#!/bin/sh
# Runs a long lesson and one huge stroke through each command of the built program.
set -eu

# Checks that the lesson's surviving strokes come back with exactly their points.
round_trip() {
  "$PROGRAM" encode "$1" --allowance 50 --out stream
  awk '$2 == "stroke" { sub(/^[^ ]* stroke /, ""); points[++n] = $0; next }
       { is_erased[$3 + 0] = 1 }
       END { for (i = 1; i <= n; i++) if (!is_erased[i]) print points[i] }' "$1" > expected
  "$PROGRAM" list stream --lesson "$1" > listed
  sed -n 's/^stroke .*error 0.00): //p' listed | cmp - expected

  "$PROGRAM" list stream --at 1000 > listed
  bytes=$(sed -n '1s/.*after \([0-9]*\) bytes.*/\1/p' listed)
  test "$bytes" -gt 49000
  test "$bytes" -le 50000

  "$PROGRAM" draw stream --at 1000 --width 1000 > drawn
  grep -q '^At 1000.000 s' drawn
  "$PROGRAM" svg stream > drawn
  test "$(grep -c '^<path' drawn)" -eq "$(wc -l < expected)"
}

awk -f "$(dirname "$0")/long_lesson.awk" > long
round_trip long

# Every point of a straight line ties for the furthest, which mustn't make the search quadratic.
awk 'BEGIN { printf "0 stroke"; for (i = 0; i < 500000; i++) printf " %d,0", i; print "" }' > straight
round_trip straight
