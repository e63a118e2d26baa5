# Notes

## Open questions about the spec
- **Should a stroke that's erased before the link gets to it still be sent?** It is, since the spec
  wants "the whole lesson". A pupil who has fallen behind sees every stroke and erasure in the
  teacher's order, and catches up later than if such strokes were dropped.
- **May the encoder look ahead?** It reads a recorded lesson, so it does, for one purpose: it doesn't
  start a refinement that would still be on the link when the next stroke or erasure is due. A live
  encoder would need a delay of one refinement, which is a few bytes, to do the same.
- **Can unused allowance be saved up?** No. A quiet minute doesn't pay for a burst afterward.
- **Can the link damage bytes?** It's taken not to, so no bytes go on a checksum. Damage that keeps
  to the format then shows as a wrong board, often with "error 0.00", unless `--lesson` is given.
- **Should a rough shape be legible?** It needn't be. Its tolerance grows with the stroke, so a long
  line of joined-up writing first arrives as little more than a straight line. A tighter one would
  hold up the strokes behind it.
- **Should `--lesson` refuse a lesson whose times are earlier than the stream's?** It doesn't, and
  counts the difference as the pupil's lag. The stream says enough to refuse most such lessons.

## Rules that must always hold
1. My link is never asked to carry more than its allowance in any one second.
2. I get every stroke and erasure in the teacher's order, never before the teacher made it, and
   polishing never makes me wait for one.
3. Once everything has arrived, each surviving stroke has exactly the points that the teacher drew.
4. A refinement never refers to a stroke that I haven't been sent, and never brings back an erased one.
5. Spare bytes go to the point where my board is furthest from the teacher's.
6. The decoder shows only what has arrived by the moment that I ask about, with its true error.
7. A stream that's cut short or breaks the format is reported, and never crashes the decoder.

## Other rules that a user would notice
- A rough shape has a stroke's two ends, and enough of its furthest points to come within a twelfth
  of the diagonal of the box around it, or within one unit if that's more. It has at most 16 points.
  It's the rounded-up error that has to be within that limit.
- An erasure has the same priority as a stroke, and removes a whole stroke.
- A refinement adds one point. Ties go to the earlier stroke, and then to the earlier gap in it,
  and then to the point nearest the gap's middle.
- If the worst point's refinement doesn't fit before the next event, those few slots stay idle.
- Points with no error, such as repeats and points on a straight line, are still sent, after the rest.
- Errors are rounded up to a hundredth. A refinement can raise the error for a while, since it moves
  the line that other missing points are measured from.
- A message shows once its last byte has arrived. The bytes that a caption counts are those of the
  header and whole messages, and a message that marks idle time counts once that time is over.
- A stream that's cut short after its header is shown as far as it goes, and then reported with exit
  code 1. One that breaks the format anywhere shows nothing, whatever the moment.
- `--lesson` is refused, whatever the moment, if its strokes and erasures differ from the stream's or
  come in another order, or if the pupil would have one before it was made. Its times aren't
  otherwise checked.
- Pictures are framed around all of the stream's strokes, so that different moments line up.
- `encode` prints its summary on standard error, and refuses an `--out` that's the lesson's own file
  or has just the same bytes, however the lesson was read. An empty file doesn't count as a copy.
