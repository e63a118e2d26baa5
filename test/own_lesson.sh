#!/bin/sh
# However encode is given a lesson, and whatever --out calls its file, the lesson is left as it was.
# This needs real redirections, pipes and links.
set -u

printf '0 stroke 0,0 100,2 200,0\n1 stroke 7,100\n5 erase 2\n' > original
"$PROGRAM" encode original -a 10 -o expected 2> log || exit 1

by_name() { "$PROGRAM" encode lesson -a 10 -o "$1"; }
by_link() { "$PROGRAM" encode soft -a 10 -o "$1"; }
by_device() { "$PROGRAM" encode /dev/stdin -a 10 -o "$1" < lesson; }
redirected() { "$PROGRAM" encode - -a 10 -o "$1" < lesson; }
redirected_both_ways() { "$PROGRAM" encode - -a 10 -o "$1" <> lesson; }
piped() { cat lesson | "$PROGRAM" encode - -a 10 -o "$1"; }
piped_by_device() { cat lesson | "$PROGRAM" encode /dev/stdin -a 10 -o "$1"; }
filtered() { head -1 lesson | "$PROGRAM" encode - -a 10 -o "$1"; }

lay_out() {
  rm -f lesson soft hard
  cp original lesson
  ln -s lesson soft
  ln lesson hard
}

status=0
complain() { echo "$1"; status=1; }

for encode in by_name by_link by_device redirected redirected_both_ways piped piped_by_device; do
  for out in lesson ./lesson "$PWD/lesson" soft hard /dev/stdout; do
    lay_out
    $encode "$out" >> lesson 2> log
    code=$?
    test $code -eq 2 && cmp -s lesson original || complain "$encode to $out wasn't refused"
  done

  # A file that's no lesson is written, even one that's just as long, and so is a pipe.
  lay_out
  tr s z < lesson > other
  $encode other 2> log && cmp -s other expected || complain "$encode didn't replace another file"
  $encode /dev/stdout 2> log | cmp -s - expected || complain "$encode didn't write to a pipe"
done

for out in lesson soft hard /dev/stdout; do
  lay_out
  filtered "$out" >> lesson 2> log
  code=$?
  test $code -eq 2 && cmp -s lesson original || complain "filtered to $out wasn't refused"
done

exit $status
