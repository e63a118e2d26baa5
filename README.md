# whiteboard

Sends a teacher's pen strokes over a very slow link. Each stroke goes first as a rough shape, and
spare bytes then add points wherever the pupil's board is furthest from the original, until it's
exact. So a pupil sees the whole lesson before the handwriting is polished.

## Running it
`stet build` writes the program to tmp/main.

    tmp/main encode examples/pythagoras.lesson --allowance 20 --out tmp/stream
    tmp/main list tmp/stream --at 5 --lesson examples/pythagoras.lesson
    tmp/main draw tmp/stream --at 22
    tmp/main svg tmp/stream --at 22 > tmp/board.svg

`encode` takes the allowance in bytes per second. The other three show the board as a pupil sees it
`--at` some second, or at the end: as a list, in the terminal, or as an SVG picture. The first two
commands above print:

    23 strokes in 2058 bytes: all there by 21.750 s, and exact by 103.550 s
    At 5.000 s, after 70 bytes: 4 strokes, 16/155 points, error 4.84
    Still to arrive: 2 strokes and 0 erasures
    stroke 1 (6/41 points, error 0.77): 90,60 87,161 88,170 87,200 88,287 90,340
    stroke 2 (5/44 points, error 0.83): 90,340 160,341 194,343 273,343 400,339
    stroke 3 (2/59 points, error 4.84): 400,339 90,60
    stroke 4 (3/11 points, error 0.00): 90,305 125,305 125,340

The **error** is how far the worst missing point of a visible stroke is from the line that stands in
for it, in the board's units. With `--lesson`, it's measured against the original, and you also see
what's still to arrive. Without it, it's measured against what the rest of the stream delivers, and
says "at least" for a stroke that the stream never finishes.

A `-` for the lesson to encode, or for the stream to show, is standard input. The exit code is 1 for
an invalid lesson or stream, 2 for a wrong option, a file that can't be read or a stream that would be
too long, and 3 if the output can't be written.

`encode` replaces its `--out`, unless that's the lesson itself or a file that begins like a lesson: its
first line, apart from comments and blank lines, is a valid `stroke` line. Then it exits with 2.

## On a bad link
`--repeat PERCENT`, from 10 to 90, makes a **sturdy** stream, which a pupil can pick up anywhere. That
share of the spare bytes goes to **rounds**, which repeat every surviving stroke's rough shape and tell
which strokes are gone. The rest polish, or else repeat the finer points. A closing copy of the whole
board comes last, so a pupil who joins at the printed "exact by" still ends with all of it.

    tmp/main encode examples/pythagoras.lesson --allowance 20 --repeat 25 --out tmp/sturdy
    tmp/main list tmp/sturdy --at 100 --miss 0-50 --lesson examples/pythagoras.lesson

These print, before the strokes:

    23 strokes in 11029 bytes: all there by 28.750 s, and exact by 425.250 s, and sent again by 551.450 s
    At 100.000 s, after 2000 bytes: 10 strokes, 67/140 points, error 6.83
    Catching up
    Still to arrive: 12 strokes and 0 erasures

`list`, `draw` and `svg` recognize a sturdy stream, and leave out any message that's damaged. A
recording has to keep one byte for each slot from the lesson's start, with anything at all where the
link was down. `--miss 0-4.5,10-20` shows a pupil who heard nothing in those seconds, and so does
`--miss 0-4.5 --miss 10-20`. **Catching up** means that the pupil has missed something, and isn't yet
sure which strokes are on the board.

**Start every recording, plain or sturdy, on an empty file.** A recorder that reuses one leaves an older
stream's messages where the link was down. If those that the pupil hears contradict each other, about
a stroke's points or size, which strokes have been drawn or erased, or the allowance, then `list`,
`draw` and `svg` show nothing, say "the recording mixes two streams", and exit with 1. That holds
whatever the moment, with or without `--lesson`. Messages in a `--miss`, or after the first end that's
heard, don't count. But old messages that nothing contradicts can pass, and give a wrong board with no
warning.

If a recording has two allowances, a `--miss` is timed by the one for which the first tally and the
first end that are heard both give that allowance. If that's true of two, the recording is refused as
mixed. So if yesterday's header and end are heard, and by their allowance the `--miss` covers all of
today's stream, yesterday's board is shown. That can't be told from an old stream left in an outage.

An old message that contradicts only `--lesson` is reported as the wrong lesson, and not as a mix.

### What it costs, and how long a latecomer waits
These are measured on examples/pythagoras.lesson, which is 18 s of handwriting, at 20 bytes a second.
The wait is from joining until "Catching up" goes, for 60 joining times spread evenly up to "exact by".

| Stream | Bytes | All there by | Exact by | Sent again by | Median wait | Longest wait |
|-|-:|-:|-:|-:|-:|-:|
| plain | 2,058 | 22 s | 104 s | | | |
| `--repeat 10` | 9,711 | 29 s | 359 s | 486 s | 190 s | 330 s |
| `--repeat 25` | 11,029 | 29 s | 425 s | 551 s | 118 s | 143 s |
| `--repeat 50` | 15,005 | 29 s | 624 s | 750 s | 61 s | 72 s |
| `--repeat 90` | 62,559 | 29 s | 3,002 s | 3,128 s | 35 s | 40 s |

At 100 bytes a second, the waits are about a fifth as long. A latecomer waits for about one round, so
the wait grows with the board. They only get the finer points that they missed once the polishing is
done. Polishing is most of the cost: a point takes about 11 bytes and not 3, since each has its own
check and stands alone.

## A lesson

    # Seconds from the start, in order, to the millisecond. A stroke's time is when the pen lifts.
    0.5 stroke 10,20 11,22 14,23
    1.25 stroke -3,40
    3 erase 1 2
    4.5 undo
    6 undo 2

Strokes are numbered from 1 in the order that they're drawn. Coordinates are 32-bit integers, and Y
grows downward. Times and the allowance can each be up to 1,000,000,000. Lines end in LF, CR LF or
CR.

`undo` takes back the latest `stroke` or `erase` line that hasn't been taken back yet, so that the
board looks as it did before that line. `undo COUNT` is the same as that many, from 1 up. Above, the
first brings both strokes back, and the second removes them. There's no redo, and an undone stroke's
number isn't used again. A lesson that undoes more lines than are left is invalid.

Undoing a stroke is sent as its erasure. Undoing an erasure sends each of its strokes again as a new
one, and costs as many bytes as drawing it again. **In the lesson, every stroke keeps its number,**
which only counts `stroke` lines. But `list` numbers strokes as they're sent, so there a stroke that
has come back, and each one after it, has a higher number than `erase` knows it by.

## The stream
Each second is split into one slot for each byte of the allowance. Every byte of the file takes a
slot, even its header and the messages that mark idle time. src/message.stet gives the plain format.
It has no checksum, so it needs a link that delivers bytes intact and in order. Without `--lesson`, a
changed byte can give a wrong board with no warning.

A sturdy stream has a byte for every slot, idle or not, and at most 100,000,000. src/sturdy/fact.stet
and src/sturdy/frame.stet give its format. Each message has a CRC-32, which noise passes less than
once in four billion bytes. That guards against accidents, and not against bytes or coordinates that
someone has chosen so as to spell a message.

A lesson of 4 million points encodes in about 4 s and 100 MB. A single huge stroke of an awkward shape
takes quadratic time: about 8 s for a widening zigzag of 50,000 points. As a sturdy stream, that
lesson takes about 4 s and 200 MB. Showing a recording of 100 MB takes two or three seconds, or 8 s if it's
nearly all noise. A stroke that an undo brings back shares its points in memory, but its rough shape
is worked out again: bringing back one of 50,000 points 50,000 times takes about 45 s and 14 MB.

## Where all the proofs stop
The next three sections say what's proved. The proofs start from a lesson that has been read, and stop
at the points on the pupil's board. Reading the lesson's text, choosing what to list or draw from that
board, and the command line are only tested. The proofs also suppose that memory doesn't run out.

One thing is proved of the command line: nothing is written until the check for a file that begins like
a lesson has passed it. That the check knows a lesson when it sees one is only tested.

## How sure undo is
**Proved,** in src/teacher.stet:
- However many undos there are, the board to be sent ends with just the strokes that are left by the
  lines that weren't undone. Each is on it once, with its own points.
- One undo takes back just the latest line that's left, and is refused only if there's none.

**Only tested:** that an `erase` counts as one line however many strokes it names, COUNT, the time and
order of what an undo sends, the numbers that `list` shows, and "Still to arrive". Generated lessons go
through both kinds of stream, and are compared with a board that keeps a copy of itself from before
each line.

Below, a lesson's strokes and erasures include those that its undos make, and a stroke that an undo
brings back counts as a new one.

## How sure a plain stream is
**Proved,** for every lesson and allowance, on a link that delivers every byte intact. src/rules.stet
has the main claims.
- Encoding always finishes without crashing, and the decoder accepts the stream.
- Once everything has arrived, the pupil has just the surviving strokes, each with exactly its
  original points.
- At any moment before that, the pupil has the teacher's first strokes and erasures, none of them
  before it was made. Each point that has arrived is the teacher's own, in its own place in its stroke.
- No second carries more bytes than the allowance, even after a quiet spell.
- Both ends of the link count the same slots, and the pupil's board is made of just the messages that
  have arrived in full.
- Each stroke and erasure starts in the first slot from its time in the lesson, or else straight after
  the one before it or the header. Refinements never delay it.
- A refinement only refers to a stroke that has been sent and hasn't been erased. The decoder refuses
  any other, and no message brings an erased stroke back.
- Each refinement adds a point that's as far from the line that stands in for it as any that's
  missing.
- A rough shape has its stroke's ends and at most 16 points. If it has fewer, it's within a twelfth of
  the stroke's diagonal or one unit.
- Every message reads back as it was written. No bytes, however damaged, can crash or hang the
  building of a board from a stream.

**Where these proofs stop**
- "As far" and "within" go by the program's own measure of distance. That it's the true distance,
  rounded up to a hundredth, is only tested, against exact arithmetic across the whole board.
- They say which refinement goes next, and not how soon. That spare bytes are used for polishing
  during the lesson, and not left until it's over, is only tested.

**Only tested,** mostly against an independent model, on generated lessons of up to 150 events and 300
points a stroke, at any allowance: the order of ties, that slots are only left idle when the next
refinement doesn't fit, that a rough shape is made of furthest points and has none to spare, the
errors and counts that are reported, what a stream that's cut short shows, the pictures, which lessons
`--lesson` refuses, that a stream which breaks the format is reported, and that damage doesn't crash
the listing or the pictures.

## How sure a sturdy stream is
**Proved.** src/sturdy/truth.stet defines what a message says.
- Every message that's sent is true of the teacher's board, after the events that have been sent so
  far. So no repeat or polish is of an unsent or erased stroke.
- No stroke or erasure is sent before it was made.
- Repeats and polish that fill the wait for a stroke or an erasure never delay it. That no others are
  put in its way is only tested.
- No stream has more than 100,000,000 bytes.
- Whichever messages a pupil misses, each point that they have is the teacher's own, in its own place.
- A pupil who isn't catching up has just the strokes that have been sent and not erased. That relies on
  two things that are only tested: each stroke and erasure gets a message, and each miss is noticed.
- No message, true or not, brings back a stroke that the pupil has heard is erased.
- A finer point is never taken to contradict its own stroke's earlier points, or its size.
- A message with one changed byte, other than its size, is refused.
- No recording can crash or hang the building of a board.

**Where these proofs stop:** they suppose that each message which passes its check belongs to this
stream. One from another lesson's stream passes too, if it's in the same slots, as when a recording
is made over an old one. Refusing such a mix is only tested.

**Only tested,** mostly against an independent model, on generated lessons with outages, zeros, noise,
stuck and misplaced bytes, single changed bytes and cuts:
- That messages read back as they were written, that a changed size is refused, and that the pupil is
  given each sound message at its time, and so never early.
- That encoding finishes without crashing, and only refuses a stream that's too long.
- That an event takes at most 8 bytes more, that rough shapes are those of a plain stream, that rounds
  get their share and leave nothing out, and that polish goes furthest first.
- That a sound point is shown, that "Catching up" only follows a miss and ends after one whole round,
  and that the closing copy gives exactly the teacher's board, from the printed "exact by" on.
- That a rough shape shows as soon as its parts cover it.
- That a single stream is never refused as mixed, and that messages which contradict each other are.
  Made-up messages about up to four small strokes are held to a model that tries every board. With
  one generated stream laid over another, the closing copy gives today's board or a refusal.
- Telling the two kinds of stream apart, `--miss`, which lessons `--lesson` refuses, and all that's
  listed or drawn from the pupil's board.

A sturdy stream's size and each message's CRC are checked as the program runs. No other proved rule
rests on such a check.
