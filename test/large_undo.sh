#!/bin/sh
# Runs lessons with a great many undos through the built program.
set -eu

# Checks that both kinds of stream end with just the strokes in `expected`.
round_trip() {
  for options in '' '--repeat 25'; do
    "$PROGRAM" encode "$1" --allowance 100 $options --out stream
    "$PROGRAM" list stream --lesson "$1" > listed
    sed '1d; s/^stroke .*error 0.00): //' listed | cmp - expected
    "$PROGRAM" draw stream --at 1 --lesson "$1" > drawn
    grep -q '^Still to arrive' drawn
    "$PROGRAM" svg stream --lesson "$1" > drawn
    test "$(grep -c '^<path' drawn)" -eq "$(wc -l < expected)"
  done
}

# One stroke of 10,000 points is erased and brought back 10,000 times.
awk 'BEGIN { printf "0,0"; for (i = 1; i < 10000; i++) printf " %d,%d", i, 40 + 30 * cos(i / 7); print "" }' > expected
sed 's/^/0 stroke /' expected > often
awk 'BEGIN { for (n = 0; n < 10000; n++) print "0 erase 1\n0 undo" }' >> often
round_trip often

# One line wipes 100,000 dots, and one undo takes back that line and the later half of the dots.
awk 'BEGIN {
  for (n = 1; n <= 100000; n++) print "0 stroke " n ",0"
  printf "0 erase"; for (n = 100000; n >= 1; n--) printf " %d", n
  print "\n0 undo 50001"
}' > deep
awk 'BEGIN { for (n = 1; n <= 50000; n++) print n ",0" }' > expected
round_trip deep
