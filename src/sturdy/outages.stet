// The times when a pupil hears nothing, as `--miss` gives them: 0-4.5,10-20
import ../lesson { Seconds }
import ../lesson_file
import ../link { Allowance }
import ./recording { Span }

pub data Outage { from: Seconds, to: Seconds } where from < to

// They may overlap, and come in any order.
pub data Outages { all: List<Outage> }

pub Outages is Shown {
  fn text(self) -> Text { @all.map(outage => "{outage.from}-{outage.to}").join(",") }
}

pub Outages is FromText {
  misfit = "has to be FROM-TO in seconds, with FROM below TO, and commas between several"

  fn read(text: Str) -> Outages? {
    var all = List<Outage>()
    for word in text.split(',') {
      (start, some(end)) = word.cut('-') else return none
      (from, to) = (try lesson_file.parse_time(start), try lesson_file.parse_time(end))
      if from >= to { return none }
      all.push(Outage { from, to })
    }

    Outages { all }
  }
}

// Several `--miss` options mean the same as one that has all of their times.
pub fn joined(options: [Outages]) -> Outages? {
  if options.is_empty() { return none }

  Outages { all: options.flat_map(option => option.all) }
}

// Returns the slots that overlap each outage, even in part.
pub fn Outages.spans(self, allowance: Allowance) -> List<Span> {
  @all.map(outage => Span {
    start: link.slots_ended_by(outage.from, allowance),
    end: link.first_slot_from(outage.to, allowance),
  })
}
