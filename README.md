# whiteboard

Sends a teacher's pen strokes over a very slow link. Each stroke goes first as a rough shape, and
spare bytes then add points wherever the pupil's board is furthest from the original, until it's
exact. So a pupil sees the whole lesson before the handwriting is polished.

## Running it
`stet build` writes the program to tmp/main.

    tmp/main encode examples/pythagoras.lesson --allowance 20 --out tmp/stream
    tmp/main list tmp/stream --at 5 --lesson examples/pythagoras.lesson
    tmp/main draw tmp/stream --at 22
    tmp/main svg tmp/stream --at 22 > tmp/board.svg

`encode` takes the allowance in bytes per second. The other three show the board as a pupil sees it
`--at` some second, or at the end: as a list, in the terminal, or as an SVG picture. The first two
commands above print:

    23 strokes in 2058 bytes: all there by 21.750 s, and exact by 103.550 s
    At 5.000 s, after 70 bytes: 4 strokes, 16/155 points, error 4.84
    Still to arrive: 2 strokes and 0 erasures
    stroke 1 (6/41 points, error 0.77): 90,60 87,161 88,170 87,200 88,287 90,340
    stroke 2 (5/44 points, error 0.83): 90,340 160,341 194,343 273,343 400,339
    stroke 3 (2/59 points, error 4.84): 400,339 90,60
    stroke 4 (3/11 points, error 0.00): 90,305 125,305 125,340

The **error** is how far the worst missing point of a visible stroke is from the line that stands in
for it, in the board's units. With `--lesson`, it's measured against the original, and you also see
what's still to arrive. Without it, it's measured against what the rest of the stream delivers, and
says "at least" for a stroke that the stream never finishes.

A `-` for the lesson to encode, or for the stream to show, is standard input. The exit code is 1 for
an invalid lesson or stream, 2 for a wrong option or a file that can't be read, and 3 if the output
can't be written.

## A lesson

    # Seconds from the start, in order, to the millisecond. A stroke's time is when the pen lifts.
    0.5 stroke 10,20 11,22 14,23
    1.25 stroke -3,40
    3 erase 1 2

Strokes are numbered from 1 in the order that they're drawn. Coordinates are 32-bit integers, and Y
grows downward. Times and the allowance can each be up to 1,000,000,000. Lines end in LF, CR LF or
CR.

## The stream
Each second is split into one slot for each byte of the allowance. Every byte of the file takes a
slot, even its header and the messages that mark idle time. src/message.stet gives the format. It has
no checksum, so it needs a link that delivers bytes intact and in order. Without `--lesson`, a changed
byte can give a wrong board with no warning.

A lesson of 4 million points encodes in about 4 s and 150 MB. A single huge stroke of an awkward shape
takes quadratic time: about 8 s for a widening zigzag of 50,000 points.

## How sure it is
**Proved,** for every lesson and allowance. src/rules.stet has the main claims.
- Encoding always finishes without crashing, and the decoder accepts the stream.
- Once everything has arrived, the pupil has just the surviving strokes, each with exactly its
  original points.
- At any moment before that, the pupil has the teacher's first strokes and erasures, none of them
  before it was made. Each point that has arrived is the teacher's own, in its own place in its stroke.
- No message has more bytes than the slots that it takes, even after a quiet spell, and any one
  second has just as many slots as the allowance has bytes. Both ends of the link count the same
  slots, and the pupil's board is made of just the messages whose slots have ended.
- Each stroke and erasure starts in the first slot from its time in the lesson, or else straight after
  the one before it or the header. Refinements never delay it.
- A refinement only refers to a stroke that has been sent and hasn't been erased. The decoder refuses
  any other, and no message brings an erased stroke back.
- Each refinement adds a point that's as far from the line that stands in for it as any that's
  missing.
- A rough shape has its stroke's ends and at most 16 points. If it has fewer, it's within a twelfth of
  the stroke's diagonal or one unit.
- Every message reads back as it was written. No bytes, however damaged, can crash or hang the
  building of a board from a stream.

**Where the proofs stop**
- They run from a lesson that has been read to the points on the pupil's board. Reading the lesson's
  text, choosing what to list or draw from that board, and the command line are only tested.
- "As far" and "within" go by the program's own measure of distance. That it's the true distance,
  rounded up to a hundredth, is only tested, against exact arithmetic across the whole board.
- They say which refinement goes next, and not how soon. That spare bytes are used for polishing
  during the lesson, and not left until it's over, is only tested.
- They suppose that memory doesn't run out.

**Only tested,** mostly against an independent model, on generated lessons of up to 150 events and 300
points a stroke, at any allowance: the order of ties, that slots are only left idle when the next
refinement doesn't fit, that a rough shape is made of furthest points and has none to spare, the
errors and counts that are reported, what a stream that's cut short shows, the pictures, which lessons
`--lesson` refuses, that a stream which breaks the format is reported, and that damage doesn't crash
the listing or the pictures.

None of the proved rules rests on a check at run time.
