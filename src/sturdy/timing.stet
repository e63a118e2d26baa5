// Finds the allowance that a `--miss` is timed by. Only a tally that's heard should give it, but it
// takes an allowance to tell which are heard. So if the recording has several, each is tried.
import ../link { Allowance }
import ./mix { Mixed }
import ./outages { Outages }
import ./recording { Recording, Span, Statement }

// Fails if the recording is mixed by the link's own allowance, or if two could be the link's.
pub fn allowance_for(recording: Recording, outages: Outages?) -> Allowance? {
  missed = outages else return recording.allowance
  if not recording.may_have_two_allowances() { return recording.allowance }

  statements = recording.statements()
  ends = statements.filter(stated => stated.is_end)
  allowances = Set.of(statements.map(stated => stated.allowance)).keys()
  fitting = allowances.filter(rate => first_heard(statements, missed.spans(rate)) == rate)
  finishing = Set.of(allowances.filter(rate => first_heard(ends, missed.spans(rate)) == rate))

  // Then whichever is chosen, the recording turns out to be mixed or cut short.
  if finishing.is_empty() { return fitting.first() else recording.allowance }

  [only] = fitting.filter(rate => finishing.has(rate)) else fail Mixed {}
  only
}

fn first_heard(statements: [Statement], outages: [Span]) -> Allowance? {
  var ahead = statements
  for outage in outages.sorted_by(span => span.start) {
    if (try ahead.first()).slots.end <= outage.start { break }
    ahead = ahead[ahead.partition_point(stated => stated.slots.start < outage.end)..]
  }

  ahead.first()?.allowance
}
