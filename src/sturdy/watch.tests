// Watches a sturdy stream go out, and holds each message to the rules for sending. The model shares
// none of the encoder's geometry, clock or choices.
import cursor
import ../classroom { MissingPoint, SentStroke, Timed, lesson_text }
import ../encoder
import ../geometry { Mark }
import ../lesson { Lesson }
import ../lesson_file
import ../link { Allowance }
import ../message
import ../outline
import ./broadcast { Percent }
import ./fact { Fact, Tally }
import ./frame

// A message takes the slots from `start` up to `end`.
pub data Told { start: Int, end: Int, fact: Fact, is_event: Bool }

pub data Run {
  deeds: List<Timed>,
  recorded: Lesson,
  rate: Allowance,
  stream: List<u8>,
  told: List<Told> = [],
  strokes: List<SentStroke> = [],  // Their counts of messages are positions in `told`, from 1.
  rounds: List<(Int, Int)> = [],   // The slots that each whole round starts and ends at.
  closing: Int,                    // The slot that the closing copy starts at.
}

pub fn watch(take deeds: List<Timed>, rate: Allowance, percent: Percent) -> Run {
  recorded = lesson_file.parse(lesson_text(deeds))
  sent = broadcast.encode(recorded, rate, percent)
  var run = Run { deeds, recorded, rate, stream: sent.stream, closing: sent.exact_by }
  expect run.split() == sent.rough_by
  run.check_facts()
  run.check_rounds()
  run.check_reviews()
  run.check_shares(percent)
  run
}

// ## Slots

fn plain_event_sizes(recorded: Lesson, rate: Allowance) -> List<Int> {
  plain = encoder.encode(recorded, rate).stream
  var input = cursor.new(plain[3..]), sizes = List<Int>()
  _ = input.varint()
  while not input.is_at_end() {
    start = input.position()
    if message.read(edit input) is :stroke(_, _) | :erase(_) {
      sizes.push(input.position() - start)
    }
  }

  sizes
}

// Splits the stream into messages, and returns the slot after the last event.
fn Run.split(edit self) -> Int {
  plain_sizes = plain_event_sizes(@recorded, @rate)
  var slot = 0, free = (frame.read(@stream, 0) else panic("there's a header")).size, delivered = 0
  while slot < @stream.size {
    due = @deeds.get(delivered).map(deed => max(free, (deed.ms * @rate).ceil_div(1000)))
    found = frame.read(@stream, slot) else {
      expect @stream[slot] == frame.filler and due is some(next) and 0 < next - slot < 6
      slot += 1
      continue
    }

    // Slots are only idle if they might be too few for a message with one point.
    if found.fact is :idle { expect due is some(next) and next - slot < 22 }

    @told.push(Told {
      start: slot,
      end: slot + found.size,
      fact: found.fact,
      is_event: due == slot,
    })

    if due == slot {
      expect found.size <= plain_sizes[delivered] + 8
      free = slot + found.size
      delivered += 1
    }

    slot += found.size
  }

  expect delivered == @deeds.size
  free
}

// ## What the messages say

fn SentStroke.marks(self, is_main: Bool) -> List<Mark> {
  List
    .filled_by(@points.size, index => Mark { index, point: @points[index] })
    .filter(mark => (@arrivals[mark.index] == @drawn_by) == is_main)
}

// Each fact is true when it's sent. While a point is missing, the next to go is the furthest.
fn Run.check_facts(edit self) {
  var delivered = 0, worst = List<MissingPoint?>()
  for i, told in copy @told {
    count = i + 1
    if told.is_event {
      match copy @deeds[delivered].deed {
        :draw(points) => {
          expect told.fact is :shape(id, shape) and id == @strokes.size and shape.is_last
          main = outline.main_points(points)
          arrivals =
            List.filled_by(points.size, at => if main.has(at) { some(count) } else { none })
          @strokes.push(SentStroke { points, arrivals, drawn_by: count })
          worst.push(@strokes[@strokes.size - 1].furthest_missing(count))
        }
        :erase(id) => {
          expect told.fact == :gone(id, id)
          @strokes[id].erased_by = count
          worst[id] = none
        }
      }

      delivered += 1
    }

    match told.fact {
      :idle => {}
      :tally(tally) | :end(tally) => {
        surviving = @strokes.count(stroke => stroke.erased_by is none)
        expect tally == Tally { drawn: @strokes.size, surviving, allowance: @rate }
        expect (told.fact is :end(_)) == (told.end == @stream.size)
      }
      :gone(first, last) =>
        expect @strokes[first..=last].all(stroke => stroke.erased_by is not none)
      :shape(id, shape) => {
        main = @strokes[id].marks(true)[shape.earlier..]
        expect @strokes[id].erased_by is none and main[..shape.marks.size] == shape.marks
        expect shape.is_last == (shape.marks.size == main.size)
        expect not told.is_event or shape.earlier == 0
      }
      :points(id, marks) => {
        expect @strokes[id].erased_by is none
        expect marks.all(mark => mark.point == @strokes[id].points[mark.index])
        if worst.any(point => point is not none) {
          expect worst.find_min_by(point => -(point?.error else -1)) == id
          expect marks.size == 1 and worst[id]?.index == marks[0].index
          @strokes[id].arrivals[marks[0].index] = count
          worst[id] = @strokes[id].furthest_missing(count)
        }
      }
    }

    // The closing copy starts as soon as there's nothing new to send.
    expect (told.end >= @closing)
      == (delivered == @deeds.size and worst.all(point => point is none))
  }
}

fn Run.is_polish(self, i: Int) -> Bool {
  @told[i].fact is :points(id, marks) and @strokes[id].arrivals[marks[0].index] == i + 1
}

// ## Repeats

fn Told.is_of_round(self) -> Bool {
  @start > 0 and not @is_event and @fact is :tally(_) | :gone(_, _) | :shape(_, _)
}

// Each round goes through every stroke that had been sent when it began, and leaves out no main
// point of one that's still on the board. The closing copy starts with a whole one.
fn Run.check_rounds(edit self) {
  var start: Int? = none, until = 0, next = 0, main_sent = 0
  for i, told in @told {
    if told.start == @closing { start = none }
    if not told.is_of_round() { continue }
    if start is none {
      (start, until, next, main_sent) =
        (told.start, @strokes.count(stroke => stroke.drawn_by <= i), 0, 0)
    }

    match told.fact {
      :gone(first, last) => {
        expect first == next < until
        (next, main_sent) = (last + 1, 0)
      }
      :shape(id, shape) => {
        expect id == next < until and shape.earlier == main_sent
        (next, main_sent) = if shape.is_last {
          (id + 1, 0)
        } else {
          (id, main_sent + shape.marks.size)
        }
      }
      else => if next >= until and start is some(slot) {
        @rounds.push((slot, told.end))
        start = none
      }
    }
  }

  expect start is none and @rounds.last() is some((slot, _)) and slot >= @closing
}

// The finer points on the board after some messages, as a stroke and an index each.
fn Run.finer_points(self, messages: Int) -> List<(Int, Int)> {
  var found = List<(Int, Int)>()
  for id, stroke in @strokes {
    if stroke.is_on_board(messages) {
      found += stroke.marks(false).map(mark => (Int(id), Int(mark.index)))
    }
  }

  found
}

// Finer points are repeated in turn, and the closing copy has them all, after its round.
fn Run.check_reviews(self) {
  var last = (-1, 0), began = -1, in_closing = List<(Int, Int)>()
  for i, told in @told {
    :points(id, marks) = told.fact else continue
    repeated = marks.map(mark => (Int(id), Int(mark.index)))
    if told.start >= @closing {
      expect told.start >= @rounds[@rounds.size - 1].1
      in_closing += repeated
    } else if not @is_polish(i) {
      finer = @finer_points(i)
      var left = finer.filter(point => point > last and @strokes[point.0].drawn_by <= began)
      if left.is_empty() { (left, began) = (finer, i) }

      expect left[..marks.size] == repeated
      last = repeated[marks.size - 1]
    }
  }

  expect in_closing == @finer_points(@told.size)
}

// While the board has finer points, rounds keep within a message of their share.
fn Run.check_shares(self, percent: Percent) {
  longest = @told.map(told => told.end - told.start).max() else 0
  detailed = @strokes.filter(stroke => stroke.main_count() < stroke.points.size)
  var spare = 0, in_rounds = 0
  for i, told in @told {
    if told.start >= @closing { break }
    if told.is_event or told.fact is :idle { continue }
    if not detailed.any(stroke => stroke.is_on_board(i)) {
      (spare, in_rounds) = (0, 0)
      continue
    }

    spare += told.end - told.start
    if told.is_of_round() { in_rounds += told.end - told.start }
    expect (100 * in_rounds - percent * spare).abs() <= 100 * longest
  }
}
