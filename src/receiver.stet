// The pupil's end of the link, which works out when each message of a stream arrives.
must only panic explicitly

import cursor { Cursor }
import ./link { Allowance }
import ./message { Message, message_bytes }
import ./transcript { header_bytes, slots_for }

pub type Receiver {
  input: Cursor,
  pub readonly allowance: Allowance,
  pub readonly slot: Int,  // How many slots had ended when the last message was complete.
}

pub table StreamError | message: Str {
  not_a_stream        | "that isn't a whiteboard stream"
  bad_allowance       | "the stream's allowance is out of range"
  over_allowance      | "the stream goes over its allowance"
  too_long            | "the stream lasts too long"
  bytes_after_end     | "the stream has bytes after its end"
}

pub spec fn Receiver.unread(self) -> [u8] { @input.rest }

pub fn Receiver.new(stream: [u8]) -> Receiver {
  // Any header that a sender writes is accepted, and takes the slots that it took there.
  claim every allowance: Allowance {
    if stream.starts_with(header_bytes(allowance)) {
      succeeds
        and result.allowance == allowance
        and result.slot == header_bytes(allowance).size
        and stream == header_bytes(allowance) + result.unread()
    }
  }

  var input = cursor.new(stream)
  magic = input.bytes(link.magic.size) catch _ { fail StreamError.not_a_stream }
  if magic != link.magic.bytes { fail StreamError.not_a_stream }

  allowance = Allowance.of(message.read_size(edit input)) else fail StreamError.bad_allowance
  Receiver { slot: input.position(), input, allowance }
}

pub fn Receiver.bytes_read(self) -> Size { @input.position() }

pub fn Receiver.receive(edit self) -> Message {
  // No stream can make its bytes arrive faster than one in each slot.
  claim if succeeds {
    0 < old @input.rest.size - @input.rest.size <= @slot - old @slot
  }

  // Any message that a sender writes is accepted, and takes the slots that it took there, unless
  // it's an end that isn't last, or the slots can't be counted.
  claim every sent: Message {
    if (old self).unread().starts_with(message_bytes(sent))
        and (sent is not :end or (old self).unread() == message_bytes(sent))
        and old @slot + slots_for(sent) <= Int.max_value() {
      succeeds
        and result == sent
        and @slot == old @slot + slots_for(sent)
        and (old self).unread() == message_bytes(sent) + @unread()
    }
  }

  unread = @input.remaining()
  next = message.read(edit @input)
  size = unread - @input.remaining()
  slots = if next is :wait(pause) { pause } else { size }
  if slots < size { fail StreamError.over_allowance }
  if next is :end and not @input.is_at_end() { fail StreamError.bytes_after_end }

  @slot = @slot.checked_add(slots) else fail StreamError.too_long
  next
}
