// Finds the allowance that a `--miss` is timed by. Only a tally that's heard should give it, but it
// takes an allowance to tell which are heard. So if the recording has several, each is tried.
import ../link { Allowance }
import ./mix { Mixed }
import ./outages { Outages }
import ./recording { Recording, Span, Statement }

// What a pupil would hear, if the outages were timed by one allowance. With the link's own, and no
// old message heard, both of these are true.
data Trial {
  allowance: Allowance,
  hears_own_start: Bool,  // The first tally or end that's heard gives this allowance.
  hears_own_end: Bool,    // The first end that's heard gives it.
}

// Returns the one allowance by which the pupil hears both its own start and its own end. Fails if
// two pass, or if each that's heard to end follows another's start.
pub fn allowance_for(recording: Recording, outages: Outages?) -> Allowance? {
  missed = outages else return recording.allowance
  if not recording.may_have_two_allowances() { return recording.allowance }

  trials = try_each_allowance(recording.statements(), missed)
  if trials.any(trial => trial.hears_own_end) {
    [passed] = trials.filter(trial => trial.hears_own_start and trial.hears_own_end)
      else fail Mixed {}
    return passed.allowance
  }

  // By every allowance, the end is either missed or another stream's. So the choice only decides
  // whether playing finds the recording cut short or mixed, and one that starts well is preferred.
  trials.first_where(trial => trial.hears_own_start)?.allowance else recording.allowance
}

// The trials are in the order that the recording first gives their allowances.
fn try_each_allowance(statements: [Statement], missed: Outages) -> List<Trial> {
  ends = statements.filter(stated => stated.is_end)
  Set.of(statements.map(stated => stated.allowance)).keys().map(allowance => {
    outages = missed.spans(allowance)
    Trial {
      allowance,
      hears_own_start: first_heard(statements, outages) == allowance,
      hears_own_end: first_heard(ends, outages) == allowance,
    }
  })
}

// Returns the allowance of the first statement that no outage touches.
fn first_heard(statements: [Statement], outages: [Span]) -> Allowance? {
  var ahead = statements
  for outage in outages.sorted_by(span => span.start) {
    if (try ahead.first()).slots.end <= outage.start { break }
    ahead = ahead[ahead.partition_point(stated => stated.slots.start < outage.end)..]
  }

  ahead.first()?.allowance
}
