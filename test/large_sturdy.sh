#!/bin/sh
# Runs the longest sturdy streams through the built program, and one that's a byte too long.
set -eu

awk -f "$(dirname "$0")/long_lesson.awk" > long
"$PROGRAM" encode long --allowance 50 --out plain
"$PROGRAM" list plain | tail -n +2 > expected

# A pupil who only hears the closing copy ends with the same board as one on a sound link.
"$PROGRAM" encode long --allowance 13000 --repeat 25 --out stream 2> summary
exact_by=$(sed 's/.*exact by \([0-9.]*\) s.*/\1/' summary)
"$PROGRAM" list stream --miss "0-$exact_by" --lesson long > listed
tail -n +2 listed | cmp - expected

"$PROGRAM" draw stream --at 5000 --miss 10-4999 > drawn
grep -q '^Catching up' drawn
"$PROGRAM" svg stream > drawn
test "$(grep -c '^<path' drawn)" -eq 9000

# The link is down from 10 s to 20 s, where the recorder leaves a stream of another allowance.
head -100 long | "$PROGRAM" encode - --allowance 12000 --repeat 25 --out old 2> log
dd if=old of=stream bs=13000 skip=10 seek=10 count=10 conv=notrunc 2> log
code=0
"$PROGRAM" list stream > listed 2> log || code=$?
test $code -eq 1
test ! -s listed
grep -q 'mixes two streams' log
"$PROGRAM" list stream --miss 10-20 | tail -n +2 | cmp - expected

# On the fastest link, rounding "exact by" up to a millisecond passes over a million slots.
echo '0 stroke 0,0' | "$PROGRAM" encode - --allowance 1000000000 --repeat 25 --out stream 2> summary
grep -q 'exact by 0.001 s' summary
"$PROGRAM" list stream --miss 0-0.001 | grep -q '^stroke 1 '

# At 1,000 bytes a second, this dot takes 8 bytes and the closing copy 35.
echo '99999.957 stroke 0,0' > longest
"$PROGRAM" encode longest --allowance 1000 --repeat 10 --out stream
test "$(wc -c < stream)" -eq 100000000
"$PROGRAM" list stream --lesson longest | grep -q '^stroke 1 '

code=0
echo '99999.958 stroke 0,0' | "$PROGRAM" encode - --allowance 1000 --repeat 10 --out refused 2> log || code=$?
test $code -eq 2
grep -q 'too long' log
test ! -e refused
