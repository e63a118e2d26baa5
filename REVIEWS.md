# Reviews

## 2027-01-08, of fe395f9
Two bugs, both in sturdy streams. I found none in undo or in plain streams.

**Tried,** all through the built program:
- 480 generated lessons with erasures and undos, plain and sturdy, at 1 to 3,000 bytes a second. Each
  was listed at random moments, with cuts and, if sturdy, misses, noise, zeros and stuck bytes. Boards,
  errors, "Catching up" and a sturdy stream's "Still to arrive" agreed with a model of my own.
- Odd counts, times, numbers and coordinates, and an empty lesson. Links, pipes and unwritable paths
  for `--out`, a stream twice over, and a lesson given as a stream and the reverse.
- 200,000 strokes erased and undone in several orders, and single strokes of up to 500,000 points:
  lines, circles, spirals and zigzags. No command took over 2 s.

### Bug 1: an older stream's bytes in an outage give a wrong board, with no warning
A recorder that reuses its file or buffer leaves the last lesson's bytes where the link was down.
Here the link is down from 4 s to 6 s:

    printf '1 stroke 0,0 10,10\n5 stroke 20,0 30,10\n9 stroke 40,0 50,10\n' > today
    printf '1 stroke 0,0 10,10\n5 stroke 20,50 30,60\n9 stroke 40,0 50,10\n' > old
    tmp/main encode today -a 100 --repeat 25 -o recording
    tmp/main encode old -a 100 --repeat 25 -o old.stream
    dd if=old.stream of=recording bs=100 skip=4 seek=4 count=2 conv=notrunc
    tmp/main list recording

**Right:** stroke 2 is `20,0 30,10`, as `--miss 4-6` gives. README.md allows "anything at all where the
link was down", and nobody chose these bytes to spell a message. By NOTES.md's rules 8 and 10, each
point is the teacher's own, and a pupil who hears the closing copy whole has exactly their board.

**Seen:** exit 0, no "Catching up", and `stroke 2 (2/2 points, error 0.00): 20,50 30,60`, which is the
old lesson's. The whole closing copy was heard, and didn't mend it. With `--lesson today`, the right
lesson is refused: "the stream wasn't made from that lesson".

The lessons needn't be alike. With two unrelated ones of 40 strokes, at `-a 20 --repeat 25`, and 10 s
of one laid over the same slots of the other, all 50 tries ended on a wrong board with no warning.

### Bug 2 (small): on a fast link, a pupil who joins at "exact by" has missed some of the closing copy

    tmp/main encode examples/pythagoras.lesson -a 20000 --repeat 25 -o stream  # exact by 17.809 s
    tmp/main list stream --miss 0-17.809

**Right:** all 22 strokes, as at `-a 8000`. NOTES.md says that the closing copy starts at "exact by",
and rule 10 that it gives exactly the teacher's board.

**Seen:** 21 strokes, without stroke 1, and "Catching up" at the end. Joining at the printed time leaves
20 strokes at `-a 100000`, and none at `-a 1000000`. The pupil is warned, and slow links aren't affected.

### For the owner to decide
README.md or NOTES.md names each of these, so they aren't counted as bugs. I tried them, and each could
hurt a user.
1. **After an undone erasure, a number from `list` rubs out the wrong stroke.** After `1 stroke 0,0`,
   `2 erase 1`, `3 undo`, `4 stroke 5,5` and `5 stroke 9,9`, `list` calls 5,5 stroke 3. But `6 erase 3`
   removes 9,9, with no warning. That's the kind of miscount that undo was meant to end.
2. **An undone slip can spoil every picture.** Add `30 stroke 90000,90000` and `31 undo` to the sample.
   `draw` then shows all 22 strokes as one character, since the frame takes in erased strokes too.
3. **Undoing an erasure is slow on a slow link.** Erase the sample's whole board at 200 s, and
   `210 undo 2`. At 20 bytes a second the rough shapes take 18 s to return, new strokes wait behind
   them, and the board is only exact again after 100 s.
4. **A filtered lesson can be written over.** `head -5 lesson | tmp/main encode - -a 20 -o lesson`
   replaces the lesson with a stream, since `--out` is only refused for the same file or the same bytes.
5. **A plain stream hides damage.** I changed the low bit of each of the sample's 2,058 bytes in turn,
   and 839 gave a different listing with exit 0. Sturdy streams are the answer to that already.

## 2027-01-08, of 8913680 (a second review of the same code)
One small new bug, in sturdy streams. The two above are still open.

**Tried,** all through the built program:
- 1,500 generated lessons, with ties, retraced lines and points at the 32-bit limits. I read both kinds
  of stream with a decoder of my own. Each event's slot, furthest-first polish by exact arithmetic, the
  8 extra bytes and the rounds' least share were right, and nothing told of an erased stroke's points.
- `draw` and `svg` of those, at widths from 10 to 1,000 and with up to 200 misses. Their captions agreed
  with `list`, the SVG parsed, and a plain stream's points were each in the right place in both.
- Each byte of the sample's sturdy stream changed in up to three ways, which gave just what missing its
  slot does. Every cut of its plain stream. A `--lesson` with a line dropped, added, changed or swapped.
- Odd and repeated options, names that aren't UTF-8, a full disk, closed standard streams, and a write
  that fails part way, which left the old stream whole.
- A 45-minute lesson, recordings of 97 MB that are nearly all one stuck byte, and nine shapes of stroke
  with 100,000 points. No command took over 4 s.

### Bug 3 (small): a pupil who hears a rough shape's parts in the other order isn't shown the stroke

    { echo '1 stroke 0,0 0,90 30,0 30,90 60,0 60,90 90,0 90,90'; seq -f '%g stroke 9,0' 4 4 40; } > lesson
    tmp/main encode lesson -a 12 --repeat 50 -o stream
    tmp/main list stream --at 25 --miss 0-12,21-22

Two rounds repeat stroke 1 in halves. Its first four points arrive at 12 s and 20 s, and its last four
at 14.75 s and 22.75 s. This pupil hears the last four at 14.75 s, and the first four at 20 s.

**Right:** stroke 1 with 8/8 points. NOTES.md says that a shape which goes in parts "shows once the pupil
has them all". The parts needn't be from one round: `--miss 0-10,13-20` hears the other two, and shows it.

**Seen:** no stroke 1 until 31.75 s, when the next round has sent it again. The pupil does see "Catching
up". The cost is one more round, which on a full board is long: see 6 below.

### For the owner to decide
An owner could fairly have wanted each of these, but each could hurt a user. They follow on from 5 above.

6. **In a lesson of real length, a short dropout isn't mended until hours after the class.** I drew the
   sample's 23 strokes every 30 s for 45 minutes, with no erasures, at `-a 20 --repeat 25`. With
   `--miss 2400-2402`, the two lost strokes came at about 12,000 s, which is 2 hours 40 minutes later.
   The stream lasts over 14 hours. README.md says that the wait grows with the board, but its longest
   figure is 330 s.
7. **A second `--miss` replaces the first, with no warning.** On the sample at `-a 20 --repeat 25`,
   `--at 100 --miss 0-50 --miss 200-210` shows all 22 strokes and no "Catching up". `--miss 0-50,200-210`
   shows 10, and "Catching up". The last `--at` or `-a` wins too, but outages look as if they'd add up.
8. **One dropped byte loses all the rest of a sturdy stream.** Without its 101st byte, that same stream
   ends with 4 of its 22 strokes, and is reported as cut short. A latecomer's recording that starts when
   they join (`tail -c +1001`) gets "that isn't a whiteboard stream". README.md does ask for a byte in
   every slot, so a recorder has to count the teacher's slots exactly.
9. **A plain stream recorded over a longer sturdy one shows the old lesson.** I encoded
   `1 stroke 0,0 10,10`, and laid it over that same stream by `dd conv=notrunc`. `list` shows the sample's
   22 strokes, with exit 0 and no warning, and not "the stream has bytes after its end". NOTES.md says
   that such a file is taken as sturdy. It's the same recorder's habit as in bug 1.
