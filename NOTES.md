# Notes

## Open questions about the spec
- **Should a stroke that's erased before the link gets to it still be sent?** It is, since the spec
  wants "the whole lesson". A pupil who has fallen behind sees every stroke and erasure in the
  teacher's order, and catches up later than if such strokes were dropped.
- **May the encoder look ahead?** It reads a recorded lesson, so it does, for one purpose: it doesn't
  start a refinement that would still be on the link when the next stroke or erasure is due. A live
  encoder would need a delay of one refinement, which is a few bytes, to do the same.
- **Can unused allowance be saved up?** No. A quiet minute doesn't pay for a burst afterward.

## Rules that must always hold
1. My link is never asked to carry more than its allowance in any one second.
2. I get every stroke and erasure in the teacher's order, never before the teacher made it, and
   polishing never makes me wait for one.
3. Once everything has arrived, each surviving stroke has exactly the points that the teacher drew.
4. A refinement never refers to a stroke that I haven't been sent, and never brings back an erased one.
5. Spare bytes go to the point where my board is furthest from the teacher's.
6. The decoder shows only what has arrived by the moment that I ask about, with its true error.
7. A stream that's cut short or breaks the format is reported, and never crashes the decoder.
