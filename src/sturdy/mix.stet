// Notices a recording that's made over an older one, by finding facts that contradict each other.
import ../link { Allowance }
import ./census { Census }
import ./fact { Fact }
import ./pupil { Pupil }

// The messages that the pupil hears can't all be from one stream.
pub data Mixed {}

pub type MixDetector { allowance: Allowance?, census: Census = Census() }

pub fn MixDetector.new(allowance: Allowance?) -> MixDetector { MixDetector { allowance } }

// Fails if a fact contradicts those before it, about the allowance, a stroke's points or size, or
// which strokes have been drawn and erased. `pupil` has heard just those earlier facts.
pub inline fn MixDetector.check(edit self, told: Fact, pupil: Pupil) {
  if told.stated_tally() is some(tally) and tally.allowance != @allowance { fail Mixed {} }
  if pupil.contradicts(told) or not @census.accepts(told) { fail Mixed {} }
}

// Fails if the facts have a contradiction that only shows once they've all been heard.
pub fn MixDetector.finish(self) {
  if not @census.adds_up() { fail Mixed {} }
}
