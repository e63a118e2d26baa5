# whiteboard

Sends a teacher's pen strokes over a very slow link. Each stroke goes first as a rough shape, and
spare bytes then add points wherever the pupil's board is furthest from the original, until it's
exact. So a pupil sees the whole lesson before the handwriting is polished.

## Running it
`stet build` writes the program to tmp/main.

    tmp/main encode examples/pythagoras.lesson --allowance 20 --out tmp/stream
    tmp/main list tmp/stream --at 5 --lesson examples/pythagoras.lesson
    tmp/main draw tmp/stream --at 22
    tmp/main svg tmp/stream --at 22 > tmp/board.svg

`encode` takes the allowance in bytes per second. The other three show the board as a pupil sees it
`--at` some second, or at the end: as a list, in the terminal, or as an SVG picture. The first two
commands above print:

    23 strokes in 2058 bytes: all there by 21.750 s, and exact by 103.550 s
    At 5.000 s, after 70 bytes: 4 strokes, 16/155 points, error 4.84
    Still to arrive: 2 strokes and 0 erasures
    stroke 1 (6/41 points, error 0.77): 90,60 87,161 88,170 87,200 88,287 90,340
    stroke 2 (5/44 points, error 0.83): 90,340 160,341 194,343 273,343 400,339
    stroke 3 (2/59 points, error 4.84): 400,339 90,60
    stroke 4 (3/11 points, error 0.00): 90,305 125,305 125,340

The **error** is how far the worst missing point of a visible stroke is from the line that stands in
for it, in the board's units. With `--lesson`, it's measured against the original, and you also see
what's still to arrive. Without it, it's measured against what the rest of the stream delivers, and
says "at least" for a stroke that the stream never finishes.

An input of `-` is standard input. The exit code is 1 for an invalid lesson or stream, 2 for a wrong
option or a file that can't be read, and 3 if the output can't be written.

## A lesson

    # Seconds from the start, in order, to the millisecond. A stroke's time is when the pen lifts.
    0.5 stroke 10,20 11,22 14,23
    1.25 stroke -3,40
    3 erase 1 2

Strokes are numbered from 1 in the order that they're drawn. Coordinates are 32-bit integers, and Y
grows downward. Times and the allowance can each be up to 1,000,000,000.

## The stream
Each second is split into one slot for each byte of the allowance. Every byte of the file takes a
slot, even its header and the messages that mark idle time. src/message.stet gives the format. It has
no checksum, so it needs a link that delivers bytes intact and in order.

A lesson of 4 million points encodes in about 5 s and 230 MB. A single huge stroke of an awkward shape
takes quadratic time: about 6 s for a widening zigzag of 50,000 points.

## How sure it is
**Proved**
- The encoder never writes more bytes than the slots that it uses, even after a quiet spell, and any
  one second has just as many slots as the allowance has bytes.
- Given the slot in which a stroke or an erasure is due, the encoder sends it then, or straight after
  the ones before it. Refinements never delay it.
- The encoder only sends a refinement for a stroke that it has sent and hasn't erased. The decoder
  refuses any other, and no message brings an erased stroke back.
- Every message reads back as it was written.

**Checked on every run:** before `encode` saves a stream, it decodes it, and stops unless the board
has just the surviving strokes, each with exactly its original points.

**Only tested,** mostly against an independent model on generated lessons: that events keep their
order and times from the lesson to the decoder, that spare bytes go to the furthest point and aren't
left idle, the choice of main points, the reported errors, reading lessons, the pictures, and that a
damaged stream doesn't crash the commands.
