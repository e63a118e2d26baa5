# Notes

## Rules that must always hold
Comments in the code cite these by number.

1. My link is never asked to carry more than its allowance in any one second, however quiet it has been.
2. On a sound link, I get every stroke and erasure in the teacher's order, never before the teacher
   made it, and neither polishing nor repeats make me wait for one.
3. Once everything has arrived, I have just the strokes on the teacher's board, however often they
   pressed undo, and each has exactly the points that they drew.
4. A refinement never refers to a stroke that I haven't been sent, and never brings back an erased one.
5. Spare bytes go to the point where my board is furthest from the teacher's. In a sturdy stream,
   that's the board of a pupil who has missed nothing, and rounds get their share first.
6. The decoder shows only what has arrived by the moment that I ask about, with its true error.
7. A stream that's cut short is reported, and so is a plain one that breaks the format. No bytes
   crash the decoder.

With a recording of a single sturdy stream:

8. Whatever I miss, each point that I'm shown is the teacher's own, in its place and never early, and
   a stroke that I've seen erased never returns.
9. If what I missed leaves a stroke missing, or wrongly on my board, I'm told "Catching up".
10. If I hear the closing copy whole, I end with exactly the teacher's board.
11. It's never refused as mixed, whichever of its messages I miss.

With either stream:

12. `encode` never writes over a file that begins like a lesson.

With a sturdy stream that's recorded over an older one:

13. If I hear everything from the printed "exact by" on, and no older stream's end before that, I end
    with exactly the teacher's board, or I'm told that the recording mixes two streams. With `--miss`,
    what I hear goes by the allowance that the program times it by, which can be the older stream's.
    With `--lesson`, a message that contradicts only the lesson has me told that the lesson is wrong.

## Other rules that a user would notice
These are the ones that neither SPEC.md nor README.md gives.

### Sending
- A stroke is still sent if it's erased before the link gets to it. So is one that comes back and is
  removed again by the same `undo COUNT`.
- The encoder looks ahead for one purpose: it starts no refinement or repeat that would still be on the
  link when the next stroke or erasure is due. If the next one doesn't fit, those few slots stay idle.
- A rough shape's tolerance goes by the diagonal of the box around its stroke, and it's the rounded-up
  error that has to be within it.
- Ties between refinements go to the earlier stroke, then to the earlier gap in it, and then to the point
  nearest the gap's middle. Points with no error, such as repeats and points on a straight line, go last.
- `--out` counts as the lesson itself if it's the same file or has just the same bytes, however the lesson
  was read. An empty file doesn't count as a copy. One that has something in it but can't be read is
  refused too, since it may be a lesson.

### Showing
- A refinement can raise the error for a while, since it moves the line that other missing points are
  measured from.
- The bytes that a plain stream's caption counts are those of the header and whole messages, and one that
  marks idle time counts once that time is over.
- A stream that's cut short after its header is shown as far as it goes, and then reported with exit
  code 1. So is a sturdy one whose end message is damaged or falls in a `--miss`, even if that covers the
  whole recording and leaves the board empty.
- A plain stream that breaks the format anywhere shows nothing, whatever the moment. But a file that starts
  like one is taken as sturdy, if it isn't a whole plain stream and has a sound message in it.
- `--lesson` is refused, whatever the moment, if its strokes and erasures differ from the stream's or come
  in another order, or if the pupil would have one before it was made. Its times aren't otherwise checked,
  and an undo can't be told from the erasures or strokes that give the same stream.
- With a sturdy stream, only what the pupil hears counts against `--lesson`. Without `--lesson`, errors and
  the frame go by all that the pupil ever hears, so `--miss` limits them.

### Undo
- An undone erasure's strokes come back in the order of their numbers.
- A stroke that comes back counts as one more stroke, in "Still to arrive" and in `encode`'s summary. A
  pupil who missed both the erasure and its undo is waiting for an erasure and a stroke.
- COUNT may have a `+` or leading zeros, as a stroke's number may. However large it is, it's only
  refused for "nothing to undo".

### Sturdy streams
- One changed byte spoils no message more than 250 bytes away. A message only counts in the slots that it
  was sent in.
- `--repeat` is a share of the spare bytes that carry something, so idle slots count for neither side.
- A round covers the strokes that had been sent when it began. If a rough shape's repeat doesn't fit
  before the next event, it goes in parts, which count in any order and from any rounds.
- A point that's heard before its stroke is kept, and shows when the stroke does.
- "Catching up" starts with the first slot of a `--miss`, or of a message that's damaged or cut off,
  even if the damage is later in that message, so the warning can come a message early. It also
  shows past the end of a recording that's cut short. It ends when a round's count of strokes agrees
  with the pupil's. Finer points may still be missing then.
- If a recording has lost every tally, it has no allowance. Then `--at` and `--miss` report it as cut short
  and show no board. Without them it's shown.
- Bytes after the first end that's heard are counted in the caption, and otherwise ignored.
- The closing copy starts in the slot that the printed "exact by" falls in. Above 1,000 bytes a second,
  that leaves the link idle for under a millisecond.

### Mixed recordings
- Messages contradict each other if no one lesson could make them all true, in the order that they're
  heard. Two different rough shapes for one stroke count, since its points decide its rough shape. When
  a message comes, and what's left unsaid, don't count.
- A mix is reported in place of a wrong `--lesson`, or of being cut short. The exception is a `--miss` on a
  recording with no allowance, since there's then no telling which messages are heard.
