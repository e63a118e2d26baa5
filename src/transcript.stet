// What a stream says, for claims to use. Both ends of the link are proved to follow these
// definitions, so they agree on each message and on the slots that it takes.
import leb128
import ./link { Allowance }
import ./message { Message, message_bytes }

pub spec data Transcript { allowance: Allowance, messages: List<Message> }

pub spec fn header_bytes(allowance: Allowance) -> List<u8> {
  link.magic.bytes + leb128.encoding(allowance)
}

// A message takes a slot for each of its bytes, and a wait takes any more that it asks for.
pub spec fn slots_for(message: Message) -> Int {
  claim 1 <= message_bytes(message).size <= result

  if message is :wait(slots) { slots } else { message_bytes(message).size }
}

pub spec fn Transcript.bytes(self) -> List<u8> {
  header_bytes(@allowance) + @messages.flat_map(message_bytes)
}

// How many slots have ended when the last message is complete.
pub spec fn Transcript.slots(self) -> Int {
  header_bytes(@allowance).size + @messages.sum(slots_for)
}

pub spec fn Transcript.followed_by(self, next: Message) -> Transcript {
  Transcript { allowance: @allowance, messages: @messages + [next] }
}
