import ./fact { Tally }
import ./frame
import ./recording

// Each word is a tally of that allowance, or with a full stop an end. They start 100 slots apart.
fn chosen(words: Str, miss: Str) -> Text {
  var bytes = List<u8>()
  for i, word in words.words().list() {
    allowance = word.trim_suffix(".").to_int() else panic("a word is a number")
    tally = Tally { drawn: 0, surviving: 0, allowance }
    bytes.grow_to(100 * i, 0)
    frame.put(edit bytes, if word.ends_with(".") { :end(tally) } else { :tally(tally) })
  }

  found = recording.open(bytes) else panic("there's a word")
  missed = Outages.read(miss) else panic("the times are valid")
  allowance = allowance_for(found, missed) catch Mixed {} { return "mixed" }
  "{allowance else panic("there's a tally")}"
}

test chosen {
  "50 50 50.", "0-99"              => "50"
  "100 50 50. 100.", "1-3"         => "100"
  "100 500 500. 100.", "2-3,1-2.5" => "100"
  "500 500. 100 100.", "0-2"       => "100"
  "50 50 100 100.", "0-2"          => "100"
  "50 50 50. 100 100.", "0-2"      => "50"

  // No end is heard. Then an allowance that hears its own start is preferred to the first.
  "50 100 100.", "0-99"            => "50"
  "50 100 100", "0-1"              => "100"

  // By 500 the rest is missed, but by 100 both are heard.
  "500 100 100.", "0.1-1"          => "mixed"

  // Either today's is the short stream, or the short one was left in today's outage.
  "50 50. 100 100.", "0-2"         => "mixed"
}
