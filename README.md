# whiteboard

This program sends a teacher's pen strokes to pupils on a very slow link. Each stroke goes first as a
rough shape. Spare bytes then add points wherever the pupil's board is furthest from the original,
until it's exact. So a pupil sees the whole lesson before the handwriting is polished.

`encode` turns a **lesson**, which is a text file of timed strokes, into a **stream** of bytes for the
link. `list`, `draw` and `svg` show the board that a pupil would make of that stream, at any moment.

## Running it
From the project's folder, build the program, encode the sample lesson for a link that carries 20 bytes
a second, and list what a pupil has after 5 seconds:

    stet build
    tmp/main encode examples/pythagoras.lesson --allowance 20 --out tmp/stream
    tmp/main list tmp/stream --at 5 --lesson examples/pythagoras.lesson

`encode` prints the first line below, on standard error, and `list` prints the rest:

    23 strokes in 2058 bytes: all there by 21.750 s, and exact by 103.550 s
    At 5.000 s, after 70 bytes: 4 strokes, 16/155 points, error 4.84
    Still to arrive: 2 strokes and 0 erasures
    stroke 1 (6/41 points, error 0.77): 90,60 87,161 88,170 87,200 88,287 90,340
    stroke 2 (5/44 points, error 0.83): 90,340 160,341 194,343 273,343 400,339
    stroke 3 (2/59 points, error 4.84): 400,339 90,60
    stroke 4 (3/11 points, error 0.00): 90,305 125,305 125,340

So every rough shape has arrived by 21.75 s, and every point by 103.55 s. To see the board, draw it in
the terminal or as an SVG picture. Without `--at`, each command shows the end of the stream.

    tmp/main draw tmp/stream --at 22
    tmp/main svg tmp/stream --at 22 > tmp/board.svg

The **error** is how far the worst missing point of a visible stroke is from the line that stands in
for it, in the board's units and rounded up to a hundredth. With `--lesson`, it's measured against the
original, and you also see what's still to arrive. Without it, it's measured against what the rest of
the stream delivers, and says "at least" for a stroke that the stream never finishes.

A `-` for the lesson to encode, or for the stream to show, is standard input. The exit code is 1 for
an invalid lesson or stream, 2 for a wrong option, a file that can't be read or a stream that would be
too long, and 3 if the output can't be written.

`encode` replaces its `--out`, unless that's the lesson itself or a file that begins like a lesson: its
first line, apart from comments and blank lines, is a valid `stroke` line. Then it exits with 2.

## Writing a lesson
A lesson has a line for each thing that the teacher does:

    # Seconds from the start, in order, to the millisecond. A stroke's time is when the pen lifts.
    0.5 stroke 10,20 11,22 14,23
    1.25 stroke -3,40
    3 erase 1 2
    4.5 undo
    6 undo 2

Strokes are numbered from 1 in the order that they're drawn, and `erase` removes whole strokes by their
numbers. X grows to the right, and Y grows downward. Lines end in LF, CR LF or CR.

`undo` takes back the latest `stroke` or `erase` line that hasn't been taken back yet, so that the
board looks as it did before that line. `undo COUNT` is the same as that many, from 1 up. Above, the
first brings both strokes back, and the second removes them. There's no redo, and an undone stroke's
number isn't used again. A lesson that undoes more lines than are left is invalid.

Undoing a stroke is sent as its erasure. Undoing an erasure sends each of its strokes again as a new
one, and costs as many bytes as drawing it again. **In the lesson, every stroke keeps its number,**
which only counts `stroke` lines. But `list` numbers strokes as they're sent, so there a stroke that
has come back, and each one after it, has a higher number than `erase` knows it by.

## On a bad link
The **plain** stream above needs a link that delivers every byte. `--repeat PERCENT`, from 10 to 90,
makes a **sturdy** stream, which a pupil can pick up anywhere. That share of the spare bytes goes to
**rounds**, which repeat every surviving stroke's rough shape and tell which strokes are gone. The rest
polish, or else repeat the finer points. A closing copy of the whole board comes last, so a pupil who
joins at the printed "exact by" still ends with all of it. "Sent again by" is when the stream ends.

    tmp/main encode examples/pythagoras.lesson --allowance 20 --repeat 25 --out tmp/sturdy
    tmp/main list tmp/sturdy --at 100 --miss 0-50 --lesson examples/pythagoras.lesson

These print, before the strokes:

    23 strokes in 11029 bytes: all there by 28.750 s, and exact by 425.250 s, and sent again by 551.450 s
    At 100.000 s, after 2000 bytes: 10 strokes, 67/140 points, error 6.83
    Catching up
    Still to arrive: 12 strokes and 0 erasures

`list`, `draw` and `svg` recognize a sturdy stream, and leave out any message that's damaged.
`--miss 0-4.5,10-20` shows a pupil who heard nothing in those seconds, and so does
`--miss 0-4.5 --miss 10-20`. **Catching up** means that the pupil has missed something, and isn't yet
sure which strokes are on the board.

A **recording** is the file that the pupil's end makes of a stream. A recorder that reuses a file leaves
an older stream's messages where the link was down. The messages that the pupil hears may then
contradict each other, about a stroke's points or size, which strokes have been drawn or erased, or the
allowance. If they do, `list`, `draw` and `svg` show nothing, say "the recording mixes two streams", and
exit with 1. That holds whatever the moment, with or without `--lesson`. Messages in a `--miss`, or after
the first end that's heard, don't count.

### What it costs, and how long a latecomer waits
These are measured on examples/pythagoras.lesson, which is 18 s of handwriting, at 20 bytes a second.
The wait is from joining until "Catching up" goes, for 60 joining times spread evenly up to "exact by".

| Stream | Bytes | All there by | Exact by | Sent again by | Median wait | Longest wait |
|-|-:|-:|-:|-:|-:|-:|
| plain | 2,058 | 22 s | 104 s | | | |
| `--repeat 10` | 9,711 | 29 s | 359 s | 486 s | 190 s | 330 s |
| `--repeat 25` | 11,029 | 29 s | 425 s | 551 s | 118 s | 143 s |
| `--repeat 50` | 15,005 | 29 s | 624 s | 750 s | 61 s | 72 s |
| `--repeat 90` | 62,559 | 29 s | 3,002 s | 3,128 s | 35 s | 40 s |

At 100 bytes a second, the waits are about a fifth as long. A latecomer waits for about one round, so
the wait grows with the board, and a real lesson's is far longer: see [Limits](#limits). They only get
the finer points that they missed once the polishing is done. Polishing is most of the cost: a point
takes about 11 bytes and not 3, since each has its own check and stands alone.

## Inside a stream
Each second is split into one **slot** for each byte of the allowance. Every byte of the file takes a
slot, even its header and the messages that mark idle time. src/message.stet gives the plain format.

A sturdy stream has a byte for every slot, idle or not, and each of its messages has a CRC-32. A
**tally** is a message that counts the strokes and gives the allowance. The header is a tally, each round
has one or more, and the end message carries one too. src/sturdy/fact.stet and src/sturdy/frame.stet give
the format.

## Limits
### Sizes and speed
- Coordinates are 32-bit integers. Times and the allowance can each be up to 1,000,000,000, and a sturdy
  stream has at most 100,000,000 bytes.
- A lesson of 4 million points encodes in about 4 s and 100 MB, or 200 MB as a sturdy stream.
- A single huge stroke of an awkward shape takes quadratic time. A widening zigzag of 50,000 points
  takes about 8 s.
- A stroke that an undo brings back shares its points in memory, but its rough shape is worked out
  again. Bringing back one of 50,000 points 50,000 times takes about 45 s and 14 MB.
- Showing a recording of 100 MB takes two or three seconds, or 8 s if it's nearly all noise.

### Waiting in a long lesson
- Rounds stop while new strokes fill the link, and the waits in the table above are for an 18 s lesson.
  In 40 minutes of handwriting (1,511 strokes, wiped every 200) with `--repeat 25`, a latecomer's median
  wait was 1,403 s at 20 bytes a second, 253 s at 30, and 82 s at 120.
- With the sample's strokes drawn every 30 s for 45 minutes, none erased, and `--repeat 25`, "Catching
  up" lasts 9,632 s after `--miss 2400-2402` at 20 bytes a second.

### Pictures
- Pictures are framed around all of the stream's strokes, so that different moments line up. So an
  erased or undone stroke far off the board shrinks every picture.

### Damage
- A plain stream has no checksum, so it needs a link that delivers bytes intact and in order. Without
  `--lesson`, a changed byte can give a wrong board with no warning.
- A sturdy recording has to keep one byte for each slot from the lesson's start, with anything at all
  where the link was down. One dropped byte, unlike a changed one, loses the rest of the stream.
- Noise passes a sturdy message's check less than once in four billion bytes. That guards against
  accidents, and not against bytes or coordinates that someone has chosen so as to spell a message.

### Reused recordings
**Start every recording, plain or sturdy, on an empty file,** because not every mix can be noticed.
- Old messages that nothing contradicts can pass, and give a wrong board with no warning.
- A plain stream recorded over a longer sturdy one shows the old lesson.
- An old message that contradicts only `--lesson` is reported as the wrong lesson, and not as a mix.
- If a recording has two allowances, a `--miss` has to be timed by one of them. The program takes the
  one by which the first tally and the first end that are heard both give that allowance. If two pass,
  it refuses the recording as mixed. So if yesterday's header and end are heard, and by their allowance
  the `--miss` covers all of today's stream, yesterday's board is shown. That can't be told from an old
  stream left in today's outage.

## What is proved, and what is only tested
A proved rule holds for every input, and `stet prove` checks that. A tested one has been tried on chosen
and generated inputs, which `stet test --scripts` does.

The proofs start from a lesson that has been read, and stop at the points on the pupil's board. They
suppose that memory doesn't run out. Here a lesson's strokes and erasures include those that its undos
make, and a stroke that an undo brings back counts as a new one.

### Proved
**With a plain stream,** these hold for every lesson and allowance, on a link that delivers every byte
intact. src/rules.stet has the main claims.
- Encoding always finishes without crashing, and the decoder accepts the stream.
- Once everything has arrived, the pupil has just the surviving strokes, each with exactly its
  original points.
- At any moment before that, the pupil has the teacher's first strokes and erasures, none of them
  before it was made. Each point that has arrived is the teacher's own, in its own place in its stroke.
- No second carries more bytes than the allowance, even after a quiet spell.
- Both ends of the link count the same slots, and the pupil's board is made of just the messages that
  have arrived in full.
- Each stroke and erasure starts in the first slot from its time in the lesson, or else straight after
  the one before it or the header. Refinements never delay it.
- A refinement only refers to a stroke that has been sent and hasn't been erased. The decoder refuses
  any other, and no message brings an erased stroke back.
- Each refinement adds a point that's as far from the line that stands in for it as any that's
  missing.
- A rough shape has its stroke's ends and at most 16 points. If it has fewer, it's within a twelfth of
  the stroke's diagonal or one unit.
- Every message reads back as it was written. No bytes, however damaged, can crash or hang the
  building of a board from a stream.

**With a sturdy stream,** the proofs of what a pupil has suppose that each message which passes its check
belongs to this stream. src/sturdy/truth.stet defines what a message says.
- Every message that's sent is true of the teacher's board, after the events that have been sent so
  far. So no repeat or polish is of an unsent or erased stroke.
- No stroke or erasure is sent before it was made.
- Repeats and polish that fill the wait for a stroke or an erasure never delay it. That no others are
  put in its way is only tested.
- No stream has more than 100,000,000 bytes.
- Whichever messages a pupil misses, each point that they have is the teacher's own, in its own place.
- A pupil who isn't catching up has just the strokes that have been sent and not erased. That relies on
  two things that are only tested: each stroke and erasure gets a message, and each miss is noticed.
- No message, true or not, brings back a stroke that the pupil has heard is erased.
- A finer point is never taken to contradict its own stroke's earlier points, or its size.
- A message with one changed byte, other than its size, is refused.
- No recording can crash or hang the building of a board.

A sturdy stream's size and each message's CRC are checked as the program runs. No other proved rule
rests on such a check.

**Of undo,** src/teacher.stet proves two things.
- However many undos there are, the board to be sent ends with just the strokes that are left by the
  lines that weren't undone. Each is on it once, with its own points.
- One undo takes back just the latest line that's left, and is refused only if there's none.

**Of the command line,** just one thing is proved: nothing is written until the check for a file that
begins like a lesson has passed it.

### Only tested
**Outside the proofs,** reading the lesson's text, choosing what to list or draw from the pupil's board,
and the rest of the command line are only tested. That includes whether the checks on `--out` know a
lesson when they see one, and that an `--out` which can't be read is refused.

**Plain streams** are mostly tested against an independent model, on generated lessons of up to 150
events and 300 points a stroke, at any allowance.
- The proofs' "as far" and "within" go by the program's own measure of distance. Tests against exact
  arithmetic, across the whole board, show that it's the true distance, rounded up to a hundredth.
- The proofs say which refinement goes next, and not how soon. Tests show that spare bytes are used for
  polishing during the lesson, and that slots are only left idle when the next refinement doesn't fit.
- Tests cover the order of ties, and that a rough shape is made of furthest points and has none to spare.
- They cover the errors and counts that are reported, what a stream that's cut short shows, the
  pictures, and which lessons `--lesson` refuses.
- They show that a stream which breaks the format is reported, and that damage doesn't crash the listing
  or the pictures.

**Sturdy streams** are mostly tested against an independent model too, on generated lessons with outages,
zeros, noise, stuck and misplaced bytes, single changed bytes and cuts.
- Messages read back as they were written, and a changed size is refused. The pupil is given each sound
  message at its time, and so never early.
- Encoding finishes without crashing, and only refuses a stream that's too long.
- In a lesson of under 10,000 strokes, a stroke or an erasure takes at most 8 bytes more than in a plain
  stream.
- Rough shapes are those of a plain stream, rounds get their share and leave nothing out, and polish goes
  furthest first.
- A sound point is shown, and a rough shape shows as soon as its parts cover it.
- "Catching up" only follows a miss, and ends after one whole round. The closing copy gives exactly the
  teacher's board, from the printed "exact by" on.
- A single stream is never refused as mixed, and messages which contradict each other are. The proofs
  leave this out: another stream's message passes its check too, if it's in the same slots. Made-up
  messages about up to four small strokes are held to a model that tries every board. With one generated
  stream laid over another, the closing copy gives today's board or a refusal.
- Tests also cover telling the two kinds of stream apart, `--miss`, which lessons `--lesson` refuses, and
  all that's listed or drawn from the pupil's board.

**Undo** is tested on generated lessons, which go through both kinds of stream, and are compared with a
board that keeps a copy of itself from before each line. Only tests show that an `erase` counts as one
line however many strokes it names. The same goes for COUNT, the time and order of what an undo sends,
the numbers that `list` shows, and "Still to arrive".
