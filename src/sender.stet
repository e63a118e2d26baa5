// The teacher's end of the link. Every byte of a stream is written here, and pays for its slot.
import leb128
import ./lesson { StrokeId }
import ./link { Allowance, Slot }
import ./message { Age, Message }
import ./transcript { Transcript }

pub type Sender {
  pub readonly bytes: List<u8>,
  pub readonly slot: Int,                     // The first slot that's still free.
  pub readonly is_on_board: List<Bool> = [],  // For each stroke that has been sent.
  pub readonly sent: ProofOnly<Transcript>,   // Every message so far.
}
  // The bytes and the count of slots are just those of the messages that have been sent.
  claim @bytes == @sent.bytes() and @slot == @sent.slots()

  // So the count of slots can't overflow.
  claim @slot <= 1_000_000_000_000_000_000 + @bytes.size

  // The stream is never ahead of its allowance, and can't make up for quiet time with a burst.
  claim @bytes.size <= @slot
  claim every method { 0 <= @bytes.size - old @bytes.size <= @slot - old @slot }

pub fn Sender.new(allowance: Allowance) -> Sender {
  claim result.sent == Transcript { allowance, messages: [] } and result.is_on_board.is_empty()

  var bytes = copy link.magic.bytes
  leb128.put(edit bytes, u64(allowance))
  Sender { slot: bytes.size, bytes, sent: proof_only(Transcript { allowance, messages: [] }) }
}

pub fn Sender.age_of(self, id: StrokeId) -> Age {
  require id < @is_on_board.size

  @is_on_board.size - 1 - id
}

// Returns true if `next` would have arrived by the time that slot `due` starts.
pub fn Sender.has_room(self, next: Message, due: Slot) -> Bool {
  message.encode(next).size <= due - @slot
}

pub fn Sender.send(edit self, next: Message) {
  proved require next is not :wait(_)  // Its length is for `wait_until` to work out.

  // A refinement only refers to a stroke that has been sent, and hasn't been erased.
  proved require if next is :refine(age, _, _) {
    age < @is_on_board.size and @is_on_board[@is_on_board.size - 1 - age]
  }

  // An erasure only refers to a stroke that has been sent.
  proved require if next is :erase(age) { age < @is_on_board.size }

  claim @sent == (old @sent).followed_by(next)
  claim @bytes == old @bytes + message.encode(next)
  claim @slot == old @slot + message.encode(next).size

  // The record of what's on the board, which that rule relies on, follows the messages exactly.
  claim @is_on_board.size == old @is_on_board.size + if next is :stroke(_, _) { 1 } else { 0 }
  claim every id, was_on_board in old @is_on_board {
    @is_on_board[id]
      == (was_on_board and not (next is :erase(age) and id + age + 1 == @is_on_board.size))
  }

  encoded = message.encode(next)
  @slot += encoded.size
  @bytes.extend(encoded)
  @sent = proof_only(@sent.followed_by(next))
  match next {
    :stroke(_, _) => @is_on_board.push(true)
    :erase(age) => @is_on_board[@is_on_board.size - 1 - age] = false
    :end | :wait(_) | :refine(_, _, _) => {}
  }
}

// Leaves the link idle until slot `due`. The message that says so goes in the first idle slots.
pub fn Sender.wait_until(edit self, due: Slot) {
  claim @slot == max(old @slot, due)
  claim @is_on_board == old @is_on_board
  claim @sent
    == if old @slot >= due { old @sent } else { (old @sent).followed_by(:wait(due - old @slot)) }

  if @slot >= due { return }
  pause: Message = :wait(due - @slot)
  @bytes.extend(message.encode(pause))
  @sent = proof_only(@sent.followed_by(pause))
  @slot = due
}
