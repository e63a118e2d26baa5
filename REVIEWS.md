# Reviews

## 2027-01-08, of fe395f9
Two bugs, both in sturdy streams. I found none in undo or in plain streams.

**Tried,** all through the built program:
- 480 generated lessons with erasures and undos, plain and sturdy, at 1 to 3,000 bytes a second. Each
  was listed at random moments, with cuts and, if sturdy, misses, noise, zeros and stuck bytes. Boards,
  errors, "Catching up" and a sturdy stream's "Still to arrive" agreed with a model of my own.
- Odd counts, times, numbers and coordinates, and an empty lesson. Links, pipes and unwritable paths
  for `--out`, a stream twice over, and a lesson given as a stream and the reverse.
- 200,000 strokes erased and undone in several orders, and single strokes of up to 500,000 points:
  lines, circles, spirals and zigzags. No command took over 2 s.

### Bug 1: an older stream's bytes in an outage give a wrong board, with no warning
A recorder that reuses its file or buffer leaves the last lesson's bytes where the link was down.
Here the link is down from 4 s to 6 s:

    printf '1 stroke 0,0 10,10\n5 stroke 20,0 30,10\n9 stroke 40,0 50,10\n' > today
    printf '1 stroke 0,0 10,10\n5 stroke 20,50 30,60\n9 stroke 40,0 50,10\n' > old
    tmp/main encode today -a 100 --repeat 25 -o recording
    tmp/main encode old -a 100 --repeat 25 -o old.stream
    dd if=old.stream of=recording bs=100 skip=4 seek=4 count=2 conv=notrunc
    tmp/main list recording

**Right:** stroke 2 is `20,0 30,10`, as `--miss 4-6` gives. README.md allows "anything at all where the
link was down", and nobody chose these bytes to spell a message. By NOTES.md's rules 8 and 10, each
point is the teacher's own, and a pupil who hears the closing copy whole has exactly their board.

**Seen:** exit 0, no "Catching up", and `stroke 2 (2/2 points, error 0.00): 20,50 30,60`, which is the
old lesson's. The whole closing copy was heard, and didn't mend it. With `--lesson today`, the right
lesson is refused: "the stream wasn't made from that lesson".

The lessons needn't be alike. With two unrelated ones of 40 strokes, at `-a 20 --repeat 25`, and 10 s
of one laid over the same slots of the other, all 50 tries ended on a wrong board with no warning.

### Bug 2 (small): on a fast link, a pupil who joins at "exact by" has missed some of the closing copy

    tmp/main encode examples/pythagoras.lesson -a 20000 --repeat 25 -o stream  # exact by 17.809 s
    tmp/main list stream --miss 0-17.809

**Right:** all 22 strokes, as at `-a 8000`. NOTES.md says that the closing copy starts at "exact by",
and rule 10 that it gives exactly the teacher's board.

**Seen:** 21 strokes, without stroke 1, and "Catching up" at the end. Joining at the printed time leaves
20 strokes at `-a 100000`, and none at `-a 1000000`. The pupil is warned, and slow links aren't affected.

### For the owner to decide
README.md or NOTES.md names each of these, so they aren't counted as bugs. I tried them, and each could
hurt a user.
1. **After an undone erasure, a number from `list` rubs out the wrong stroke.** After `1 stroke 0,0`,
   `2 erase 1`, `3 undo`, `4 stroke 5,5` and `5 stroke 9,9`, `list` calls 5,5 stroke 3. But `6 erase 3`
   removes 9,9, with no warning. That's the kind of miscount that undo was meant to end.
2. **An undone slip can spoil every picture.** Add `30 stroke 90000,90000` and `31 undo` to the sample.
   `draw` then shows all 22 strokes as one character, since the frame takes in erased strokes too.
3. **Undoing an erasure is slow on a slow link.** Erase the sample's whole board at 200 s, and
   `210 undo 2`. At 20 bytes a second the rough shapes take 18 s to return, new strokes wait behind
   them, and the board is only exact again after 100 s.
4. **A filtered lesson can be written over.** `head -5 lesson | tmp/main encode - -a 20 -o lesson`
   replaces the lesson with a stream, since `--out` is only refused for the same file or the same bytes.
5. **A plain stream hides damage.** I changed the low bit of each of the sample's 2,058 bytes in turn,
   and 839 gave a different listing with exit 0. Sturdy streams are the answer to that already.
