// The terms and the lemma that the encoder's own steps are proved with.
part of encoder

// True if the gaps run between points that have arrived, and hold each missing point once.
spec fn is_backlog_of(backlog: Backlog, pupil: [Sketch], originals: [Points]) -> Bool {
  (every flaw in backlog.flaws() { is_anchored(flaw, pupil, originals) }) and every id: StrokeId {
    every index: Size {
      (id < pupil.size and pupil[id].is_erased)
        or backlog.holding(id, index) == Int(is_missing(pupil, id, index))
    }
  }
}

spec fn is_missing(pupil: [Sketch], id: StrokeId, index: Size) -> Bool {
  id < pupil.size and index < pupil[id].points.size and pupil[id].points[index] is none
}

spec fn is_anchored(flaw: Flaw, pupil: [Sketch], originals: [Points]) -> Bool {
  flaw.id < pupil.size
    and flaw.id < originals.size
    and flaw.gap.is_measured(originals[flaw.id])
    and flaw.gap.to < pupil[flaw.id].points.size
    and pupil[flaw.id].points[flaw.gap.from] is not none
    and pupil[flaw.id].points[flaw.gap.to] is not none
}

// Every missing point is in one of the gaps, and no gap is worse than the one at the front.
proof fn worst_is_furthest(
  backlog: Backlog,
  pupil: [Sketch],
  teacher: [Drawing],
  originals: [Points],
  worst: Flaw,
) {
  require is_backlog_of(backlog, pupil, originals) and rules.is_part_of(pupil, teacher)
  require originals == teacher.map(drawing => drawing.points)
  require backlog.flaws().has(worst) and not pupil[worst.id].is_erased
  require every flaw in backlog.flaws() { flaw.gap.error <= worst.gap.error }
  claim sketch.is_gap(pupil[worst.id].points, worst.gap.from, worst.gap.to)
  claim rules.is_furthest(pupil, teacher, worst.id, worst.gap.furthest)

  prove every flaw in backlog.flaws() {
    pupil[flaw.id].is_erased or sketch.is_gap(pupil[flaw.id].points, flaw.gap.from, flaw.gap.to)
  }

  prove rules.error_of(pupil, teacher, worst.id, worst.gap.furthest) == worst.gap.error
  prove every id in 0..pupil.size {
    every index in 0..pupil[id].points.size {
      if rules.error_of(pupil, teacher, id, index) is some(error) { error <= worst.gap.error }
    }
  } by {
    if rules.error_of(pupil, teacher, id, index) is not none {
      prove backlog.holding(id, index) == 1
      if backlog.flaws().first_where(flaw => flaw.covers(id, index)) is some(flaw) {
        prove sketch.last_before(pupil[id].points, index) == flaw.gap.from
        prove sketch.first_after(pupil[id].points, index) == flaw.gap.to
      }
    }
  }
}

// True if no stroke or erasure has been sent in between.
spec fn only_polished(before: Encoder, now: Encoder) -> Bool {
  now.allowance == before.allowance
    and now.delivered == before.delivered
    and rules.rough_by(now.sender.sent) == rules.rough_by(before.sender.sent)
}

// Returns a stroke with only some of its points.
spec fn only_at(points: [Point], sent: [Size]) -> List<Point?> {
  claim result.size == points.size
  claim every index, point in result {
    point == if sent.any(at => at == index) { some(points[index]) } else { none }
  }

  range_list(0, points.size)
    .map(index => if sent.any(at => at == index) { some(points[index]) } else { none })
}
