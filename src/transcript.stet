// What a stream says, for claims to use. Both ends of the link are proved to follow these
// definitions, so they agree on each message and on the slots that it takes.
import leb128
import ./lesson { Seconds }
import ./link { Allowance }
import ./message { Message, message_bytes }
import ./sketch

pub spec data Transcript { allowance: Allowance, messages: List<Message> }

pub spec fn header_bytes(allowance: Allowance) -> List<u8> {
  link.magic.bytes + leb128.encoding(allowance)
}

// A message takes a slot for each of its bytes, and a wait takes any more that it asks for.
pub spec fn slots_for(message: Message) -> Int {
  claim 1 <= message_bytes(message).size <= result

  if message is :wait(slots) { slots } else { message_bytes(message).size }
}

pub spec fn Transcript.bytes(self) -> List<u8> {
  header_bytes(@allowance) + @messages.flat_map(message_bytes)
}

// How many slots have ended when the last message is complete.
pub spec fn Transcript.slots(self) -> Int {
  header_bytes(@allowance).size + @messages.sum(slots_for)
}

pub spec fn Transcript.followed_by(self, next: Message) -> Transcript {
  Transcript { allowance: @allowance, messages: @messages + [next] }
}

pub spec fn Transcript.first(self, count: Int) -> Transcript {
  require 0 <= count <= @messages.size

  Transcript { allowance: @allowance, messages: @messages[..count] }
}

// True if its last byte has arrived by a moment. With no moment, everything has.
pub spec fn Transcript.has_arrived(self, moment: Seconds?) -> Bool {
  if moment is some(time) { 1000 * @slots() <= time.units * @allowance } else { true }
}

// How many of its messages have arrived in full by a moment.
pub spec fn Transcript.count_at(self, moment: Seconds?) -> Int {
  claim 0 <= result <= @messages.size
  decreases @messages.size

  if @messages.is_empty() or @has_arrived(moment) { return @messages.size }
  @first(@messages.size - 1).count_at(moment)
}

// True if it has one end, at the end, and nothing else that a decoder would refuse.
pub spec fn Transcript.is_playable(self) -> Bool {
  @messages.last() is some(:end)
    and (every i in 0..@messages.size - 1 { @messages[i] is not :end })
    and sketch.replay(@messages) is not none
    and @slots() <= Int.max_value()
}

// Messages arrive in order, so those that are counted are just those that have arrived.
pub proof fn counts_arrivals(sent: Transcript, moment: Seconds?, count: Int) {
  require 0 < count <= sent.messages.size

  about sent.count_at(moment), sent.first(count)
  claim (count <= sent.count_at(moment)) == sent.first(count).has_arrived(moment)

  decreases sent.messages.size

  spec earlier = sent.first(sent.messages.size - 1)
  if count < sent.messages.size { counts_arrivals(earlier, moment, count) }
}

// What a decoder finds once it has taken `count` messages.
pub proof fn next_is_playable(sent: Transcript, count: Int) {
  require sent.is_playable() and 0 <= count < sent.messages.size

  about sent.is_playable(), sent.first(count)
  spec next = sent.messages[count]
  claim sent.messages[count..].flat_map(message_bytes)
    == message_bytes(next) + sent.messages[count + 1..].flat_map(message_bytes)
  claim sent.first(count).slots() + slots_for(next) == sent.first(count + 1).slots() <= sent.slots()
  claim sketch.replay(sent.messages[..count]) is some(board)
    and sketch.after(board, next) is some(later)
    and sketch.replay(sent.messages[..count + 1]) == later

  sketch.start_is_accepted(sent.messages, count + 1)
}
