// Follows a lesson alongside what a pupil hears, to tell if the two contradict each other.
//
// After a miss, there's no knowing how many events went by. So it takes only as many as the facts
// call for, which never refuses a lesson that could be the right one.
import sorted { SortedSet }
import ../geometry { Points }
import ../lesson { Event, Lesson, StrokeId }
import ../link { Allowance }
import ./fact { Fact, Marks }

pub type Witness {
  ahead: [Event],  // Those that needn't have been sent yet.
  allowance: Allowance?,
  strokes: List<Frozen<Points>>,

  // The teacher's board, after the other events.
  drawn: Size = 0,
  surviving: SortedSet<StrokeId> = SortedSet.new(),
  is_in_step: Bool = true,  // Just those have been sent, and the next will be heard.

  pub readonly is_contradicted: Bool = false,  // Some fact has shown that it's the wrong lesson.
}
  claim @drawn + @ahead.count(event => event.action is :draw(_)) == @strokes.size

pub fn Witness.new(lesson: Lesson, allowance: Allowance?) -> Witness {
  Witness { ahead: lesson.events, allowance, strokes: lesson.strokes() }
}

pub fn Witness.miss(edit self) { @is_in_step = false }

pub fn Witness.hear(edit self, told: Fact, slots: Int) {
  if not @is_contradicted and not @accepts(told, slots) { @is_contradicted = true }
}

// Returns false if the lesson can't have led to a fact by the time that `slots` had ended.
fn Witness.accepts(edit self, told: Fact, slots: Int) -> Bool {
  var taken = 0
  while @is_behind(told) {
    decreases @ahead.size

    event = @ahead.first() else return false
    if @allowance is some(rate) and slots < link.first_slot_from(event.time, rate) { return false }

    // In step, an event can only be learned of from its own message.
    if @is_in_step and (taken > 0 or told is not (:shape(_, _) | :gone(_, _))) { return false }
    @take_event(event)
    taken += 1
  }

  match told {
    :idle => true
    :tally(tally) | :end(tally) => {
      @is_in_step = true
      @drawn == tally.drawn
        and @surviving.size() == tally.surviving
        and (told is not :end(_) or @ahead.is_empty())
    }
    :gone(_, _) => true
    :shape(id, shape) => {
      @has(id, shape.marks) and shape.is_last == (shape.last_index() == @strokes[id].size - 1)
    }
    :points(id, marks) => @has(id, marks)
  }
}

// Returns true if the fact tells of a stroke or an erasure that's still ahead.
fn Witness.is_behind(self, told: Fact) -> Bool {
  @drawn < told.strokes_drawn() or match told {
    :tally(tally) | :end(tally) => @drawn == tally.drawn and @surviving.size() > tally.surviving
    :gone(first, last) => @surviving.iter().at_least(first).next() is some(id) and id <= last
    :idle | :shape(_, _) | :points(_, _) => false
  }
}

fn Witness.take_event(edit self, event: Event) {
  proved require @ahead.first() == event

  @ahead = @ahead[1..]
  match event.action {
    :draw(_) => {
      _ = @surviving.add(@drawn)
      @drawn += 1
    }
    :erase(id) => _ = @surviving.remove(id)
  }
}

fn Witness.has(self, id: StrokeId, marks: Marks) -> Bool {
  proved require id < @drawn

  @surviving.has(id) and marks.all(mark => @strokes[id].get(mark.index) == mark.point)
}
