# Notes

## Rules that must always hold
1. My link is never asked to carry more than its allowance in any one second.
2. On a sound link, I get every stroke and erasure in the teacher's order, never before the teacher
   made it, and neither polishing nor repeats make me wait for one.
3. Once everything has arrived, each surviving stroke has exactly the points that the teacher drew.
4. A refinement never refers to a stroke that I haven't been sent, and never brings back an erased one.
5. Spare bytes go to the point where my board is furthest from the teacher's. In a sturdy stream,
   that's the board of a pupil who has missed nothing, and rounds get their share first.
6. The decoder shows only what has arrived by the moment that I ask about, with its true error.
7. A stream that's cut short is reported, and so is a plain one that breaks the format. No bytes
   crash the decoder.

With a recording of a single sturdy stream:

8. Whatever I miss, each point that I'm shown is the teacher's own, in its place and never early, and
   a stroke that I've seen erased never returns.
9. If what I missed leaves a stroke missing, or wrongly on my board, I'm told "Catching up".
10. If I hear the closing copy whole, I end with exactly the teacher's board.

With either stream:

11. Once everything has arrived, my board looks just like the teacher's, however often they pressed
    undo.
12. `encode` never writes over a file that begins like a lesson.

With a sturdy stream that's recorded over an older one:

13. If I hear everything from the printed "exact by" on, and no older stream's end before that, I end
    with exactly the teacher's board, or I'm told that the recording mixes two streams. With `--miss`,
    what I hear goes by the allowance that the program times it by, which can be the older stream's.
    With `--lesson`, a message that contradicts only the lesson has me told that the lesson is wrong.
14. A recording of a single stream is never refused as mixed, whichever of its messages I miss.

## Other rules that a user would notice
- A stroke that's erased before the link gets to it is still sent.
- The encoder looks ahead for one purpose: it starts no refinement or repeat that would still be on
  the link when the next stroke or erasure is due.
- Unused allowance isn't saved up.
- A rough shape has a stroke's two ends, and enough of its furthest points to come within a twelfth
  of the diagonal of the box around it, or within one unit if that's more. It has at most 16 points.
  It's the rounded-up error that has to be within that limit.
- An erasure has the same priority as a stroke, and removes a whole stroke.
- A refinement adds one point. Ties go to the earlier stroke, and then to the earlier gap in it,
  and then to the point nearest the gap's middle.
- If the worst point's refinement doesn't fit before the next event, those few slots stay idle.
- Points with no error, such as repeats and points on a straight line, are still sent, after the rest.
- Errors are rounded up to a hundredth. A refinement can raise the error for a while, since it moves
  the line that other missing points are measured from.
- A message shows once its last byte has arrived. The bytes that a plain stream's caption counts are
  those of the header and whole messages, and one that marks idle time counts once that time is over.
- A stream that's cut short after its header is shown as far as it goes, and then reported with exit
  code 1. A plain one that breaks the format anywhere shows nothing, whatever the moment.
- `--lesson` is refused, whatever the moment, if its strokes and erasures differ from the stream's or
  come in another order, or if the pupil would have one before it was made. Its times aren't
  otherwise checked. With a sturdy stream, only what the pupil hears counts against it.
- Pictures are framed around all of the stream's strokes, so that different moments line up.
- `encode` prints its summary on standard error, and refuses an `--out` that's the lesson's own file
  or has just the same bytes, however the lesson was read. An empty file doesn't count as a copy.
- An `--out` that has something in it but can't be read is refused too, since it may be a lesson.

### Undo
- An undone erasure's strokes are sent as new ones, and `list` numbers strokes as they're sent.
- One `undo` takes back a whole `erase` line. Its strokes come back in the order of their numbers.
- A stroke that comes back counts as one more stroke, in "Still to arrive" and in `encode`'s summary.
  It's sent even if the same `undo COUNT` goes on to remove it. A pupil who missed both the erasure
  and its undo is waiting for an erasure and a stroke.
- COUNT may have a `+` or leading zeros, as a stroke's number may. However large it is, it's only
  refused for "nothing to undo".
- `--lesson` can't tell an undo from the erasures or strokes that give the same stream.

### Sturdy streams
- In a lesson of under 10,000 strokes, a stroke or an erasure takes at most 8 bytes more than in a
  plain stream.
- One changed byte never passes, and spoils no message more than 250 bytes away. Noise passes for a
  message less than once in ten million bytes. A message only counts in the slots that it was sent in.
- `--repeat` is a share of the spare bytes that carry something. The few slots before an event that
  the next message doesn't fit in stay idle, and count for neither side.
- A round covers the strokes that had been sent when it began. If a rough shape's repeat doesn't fit
  before the next event, it goes in parts, and shows as soon as those that the pupil has heard cover it,
  in any order and from any rounds.
- A point that's heard before its stroke is kept, and shows when the stroke does.
- "Catching up" starts with the first slot of a `--miss`, or of a message that's damaged or cut off,
  even if the damage is later in that message, so the warning can come a message early. It also
  shows past the end of a recording that's cut short. It ends when a round's count of strokes agrees
  with the pupil's, which takes at most one round heard whole. Finer points may still be missing then.
- Without `--lesson`, errors and the frame go by all that the pupil ever hears, so `--miss` limits them.
- A recording whose end message is damaged, or falls in a `--miss`, is cut short. The board is shown
  in full, and the exit code is 1.
- The header, each round and the end give the allowance. If a recording has lost them all, `--at` and
  `--miss` report it as cut short and show no board. Without them it's shown.
- A `--miss` that covers the whole recording shows an empty board, which is cut short.
- Bytes after the first end that's heard are counted in the caption, and otherwise ignored.
- A file that starts like a plain stream is still taken as sturdy, if it isn't a whole plain stream
  and has a sound message in it.
- "Sent again by" is when the stream ends. The closing copy starts in the slot that the printed
  "exact by" falls in. Above 1,000 bytes a second, that leaves the link idle for under a millisecond.

### Mixed recordings
- Messages contradict each other if no one lesson could make them all true, in the order that they're
  heard. Two different rough shapes for one stroke count, since its points decide its rough shape. When
  a message comes, and what's left unsaid, don't count.
- A mix is reported in place of a wrong `--lesson`, or of being cut short.
