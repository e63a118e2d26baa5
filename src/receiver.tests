import ./geometry { Offset }
import ./link { Slot }
import ./sender { Sender }

const dot: Message = :stroke(Offset { x: 0, y: 0 }, [])

test "both ends agree on when each message arrives" (allowance: Allowance, due_slots: List<Slot>) {
  var sender = Sender(allowance), sent_by = List<Int>()
  for due in due_slots {
    sender.wait_until(due)
    sender.send(dot)
    expect sender.slot >= due + 2 and sender.bytes.size <= sender.slot
    sent_by.push(sender.slot)
  }

  sender.send(:end)

  var receiver = Receiver(sender.bytes), received_by = List<Int>()
  loop {
    next = receiver.receive()
    if next is :end { break }
    if next == dot { received_by.push(receiver.slot) }
  }

  expect receiver.allowance == allowance
  expect received_by == sent_by
}

test "a message has room only if its last byte comes before the slot that's due" {
  sender = Sender(10)
  expect sender.bytes == concat(["WB1", [10]]) and sender.slot == 4
  expect sender.has_room(dot, 6) and not sender.has_room(dot, 5)
}

fn receive_all(stream: [u8]) {
  var receiver = Receiver(stream)
  while receiver.receive() is not :end {}
}

test "a stream that breaks the link's rules is refused" {
  longest_wait = message.encode(:wait((1 << 62) - 1))
  expect receive_all(concat(["WB1", [10, 4, 0]])) succeeds
  expect receive_all("") fails StreamError.not_a_stream
  expect receive_all("0 stroke 1,1") fails StreamError.not_a_stream
  expect receive_all(concat(["WB1", [0, 0]])) fails StreamError.bad_allowance
  expect receive_all(concat(["WB1", [10, 0x84, 0, 0]])) fails StreamError.over_allowance
  expect receive_all(concat(["WB1", [10, 0, 0]])) fails StreamError.bytes_after_end
  expect receive_all(concat(["WB1", [10], longest_wait, longest_wait])) fails StreamError.too_long
  expect receive_all(concat(["WB1", [10, 4]])) fails message.ReadError.cut_short
}
