// Plays a stream up to a moment, to find what a pupil has by then.
must only panic explicitly

import ./board { Board }
import ./lesson { Seconds }
import ./link { Allowance }
import ./message
import ./receiver { Receiver }

pub data Playback {
  board: Board,
  allowance: Allowance,
  bytes_received: Size,  // The header, and the messages that have arrived in full.
  is_cut_short: Bool,    // The stream stopped before that moment, and without its end message.
}

// With no moment, this plays the whole stream.
pub fn play(stream: [u8], until: Seconds?) -> Playback {
  var receiver = Receiver(stream), board = Board(), bytes_received = 0, is_cut_short = false
  last_slot = until.map(time => link.slots_ended_by(time, receiver.allowance)) else Int.max_value()
  while receiver.slot <= last_slot {
    bytes_received = receiver.bytes_read()
    next = receiver.receive() catch message.ReadError.cut_short {
      is_cut_short = true
      break
    }

    if receiver.slot > last_slot { break }
    board.apply(next)
    if next is :end {
      bytes_received = receiver.bytes_read()
      break
    }
  }

  Playback { board, allowance: receiver.allowance, bytes_received, is_cut_short }
}
