// The terms and the lemma that the pupil's own steps are proved with.
part of pupil

spec fn Ink.is_blank(self) -> Bool {
  @arrived.entries().is_empty() and @full_size is none and not @is_erased()
}

spec fn Ink.has_points_of(self, other: Ink) -> Bool {
  identical(@arrived, other.arrived) and @full_size == other.full_size
}

// A pupil can only know of erasures that have happened. So if the counts agree, the strokes do.
proof fn counts_tell(inks: [Ink], board: [Drawing]) {
  require inks.size == board.size
  require every id, ink in inks { board[id].is_erased or not ink.is_erased() }

  spec erased = inks.count(ink => ink.is_erased())
  spec shown = inks.count(ink => ink.is_shown())
  spec surviving = board.count(drawing => not drawing.is_erased)
  claim erased + surviving <= board.size and erased + shown <= board.size
  claim (erased + surviving == board.size and shown == surviving) == every id, ink in inks {
    ink.is_erased() == board[id].is_erased and ink.is_shown() != board[id].is_erased
  }

  decreases inks.size

  if inks.size > 0 { counts_tell(inks[..inks.size - 1], board[..board.size - 1]) }
}
