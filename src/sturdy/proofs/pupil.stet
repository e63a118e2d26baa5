// The terms that the pupil's own steps are proved with.
part of pupil

spec fn Ink.is_blank(self) -> Bool {
  @arrived.entries().is_empty()
    and @parts.full_size is none
    and not @has_rough_shape
    and not @is_erased()
}

spec fn Ink.has_points_of(self, other: Ink) -> Bool {
  identical(@arrived, other.arrived)
    and identical(@parts, other.parts)
    and @has_rough_shape == other.has_rough_shape
}
