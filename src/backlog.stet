// The gaps on the pupil's board, with the worst at the front.
import ./geometry { Point }
import ./lesson { StrokeId }
import ./outline { Gap }

pub data Flaw { id: StrokeId, gap: Gap }

pub type Backlog { heap: Heap<Flaw> = Heap() }
  claim is_heap(@heap.items(), is_worse)

// The largest error goes first. A tie goes to the earlier stroke, and then to the earlier gap.
fn is_worse(a: Flaw, b: Flaw) -> Bool {
  if a.gap.error != b.gap.error { return a.gap.error > b.gap.error }
  if a.id != b.id { return a.id < b.id }
  a.gap.from < b.gap.from
}

pub spec fn Flaw.covers(self, id: StrokeId, index: Size) -> Bool {
  @id == id and @gap.covers(index)
}

pub spec fn Backlog.flaws(self) -> [Flaw] { @heap.items() }

// How many of the gaps hold a point.
pub spec fn Backlog.holding(self, id: StrokeId, index: Size) -> Int {
  @flaws().count(flaw => flaw.covers(id, index))
}

pub spec fn Backlog.point_count(self) -> Int {
  claim result >= 0

  @flaws().sum(flaw => flaw.gap.width())
}

pub fn Backlog.new() -> Backlog {
  claim result.flaws().is_empty()

  Backlog {}
}

pub fn Backlog.worst(self) -> Flaw? {
  claim result == @flaws().first()
  claim if result is some(worst) {
    every flaw in @flaws() { flaw.gap.error <= worst.gap.error }
  }

  // Nothing in a heap comes before its first item.
  proof heap_root_is_minimum(@heap.items(), is_worse)
  copy try @heap.peek()
}

pub fn Backlog.remove_worst(edit self) {
  proved require not @flaws().is_empty()
  claim @point_count() == (old self).point_count() - (old self).flaws()[0].gap.width()
  claim every flaw in @flaws() { (old self).flaws().has(flaw) }
  claim every id: StrokeId {
    every index: Size {
      @holding(id, index)
        == (old self).holding(id, index) - Int((old self).flaws()[0].covers(id, index))
    }
  }

  @heap.pop(is_worse)
}

// Adds the gaps between some points of a stroke, whose indexes are `sent`.
pub fn Backlog.add_gaps(edit self, id: StrokeId, points: [Point], sent: [Size]) {
  proved require sent.size > 0 and outline.is_rising(sent) and sent[sent.size - 1] < points.size
  claim @point_count() == (old self).point_count() + outline.skipped_count(sent)
  claim every flaw in @flaws() {
    (old self).flaws().has(flaw) or flaw.id == id and flaw.gap.is_between(points, sent)
  }

  claim every other: StrokeId {
    every index: Size {
      @holding(other, index)
        == (old self).holding(other, index) + Int(other == id and outline.is_skipped(sent, index))
    }
  }

  gaps = outline.gaps(points, sent)
  for done, gap in gaps {
    invariant @heap.items().sum(flaw => flaw.gap.width())
      == (old self).point_count() + gaps[..done].sum(added => added.width())

    invariant every other: StrokeId {
      every index: Size {
        @heap.items().count(flaw => flaw.covers(other, index))
          == (old self).holding(other, index)
            + if other == id { gaps[..done].count(added => added.covers(index)) } else { 0 }
      }
    }

    @heap.push(Flaw { id, gap }, is_worse)
  }
}
