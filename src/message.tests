const small = Offset { x: -1, y: 3 }
const large = Offset { x: 4, y: -100 }

test "the format, worked by hand" {
  expect encode(:end) == [0]
  expect encode(:wait(31)) == [124]
  expect encode(:wait(32)) == [128, 1]
  expect encode(:stroke(large, [Step { skipped: 9, offset: small }])) == [5, 72, 199, 1, 9, 31]
  expect encode(:erase(2)) == [10]
  expect encode(:refine(1, 6, small)) == [7, 6, 31]
}

fn decode(bytes: [u8]) -> Message {
  var input = cursor.new(bytes)
  read(edit input)
}

test "a message reads back, and the reader stops where it ends" (message: Message, rest: List<u8>) {
  bytes = encode(message) + rest
  var input = cursor.new(bytes)
  expect read(edit input) == message
  expect input.rest == rest
}

test "any part of a message is cut short" (message: Message) {
  bytes = encode(message)
  for size in 0..bytes.size { expect decode(bytes[..size]) fails :cut_short }
}

test "a number that's out of range is refused" {
  expect decode([0xff; 11]) fails :number_too_large
  expect decode([0xfe, 0xff, 0xff, 0xff, 0xff, 0xff, 0xff, 0xff, 0xff, 1]) fails :number_too_large
  expect decode([1, 64, 0xff, 0xff, 0xff, 0xff, 0x7f]) fails :number_too_large
}

test "a huge count of points takes no memory" {
  expect decode([0xfd, 0xff, 0xff, 0xff, 0xff, 0xff, 0xff, 0x7f, 0]) fails :cut_short
}
