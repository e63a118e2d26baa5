// Plays a stream up to a moment, to find what a pupil has by then.
must only panic explicitly

import sorted
import ./board { Board }
import ./lesson { Seconds, StrokeId }
import ./link { Allowance }
import ./message { message_bytes }
import ./receiver { Receiver }
import ./sketch { replay }
import ./transcript { Transcript }

pub data Playback {
  board: Board,
  arrivals: List<Arrival>,  // Of the strokes and erasures that made the board, in order.
  allowance: Allowance,
  bytes_received: Size,  // The header, and the messages that have arrived in full.
  is_cut_short: Bool,    // The stream stopped before that moment, and without its end message.
}

// `slot` is how many slots had ended when the change was complete.
pub data Arrival { slot: Int, change: Change }
pub type Change = draw(StrokeId) | erase(StrokeId)

// With no moment, this plays the whole stream.
pub fn play(stream: [u8], until: Seconds?) -> Playback {
  // No stream, however damaged, can crash it or keep it going forever. The exception is a stroke of
  // 2^48 points, which wouldn't fit in memory.
  claim never panics except [sorted.SortedMap.count_one_more]
  claim terminates

  // No stream can deliver more than its allowance for each second so far.
  claim if succeeds and until is some(time) {
    1000 * result.bytes_received <= time.units * result.allowance
  }

  // The board is made of just the messages that have arrived by that moment.
  claim every sent: Transcript {
    if stream == sent.bytes() and sent.is_playable() {
      succeeds
        and result.allowance == sent.allowance
        and not result.is_cut_short
        and replay(sent.messages[..sent.count_at(until)]) == result.board.sketches()
    }
  }

  var receiver = Receiver(stream), board = Board(), bytes_received = 0, is_cut_short = false
  var arrivals = List<Arrival>()
  last_slot = until.map(time => link.slots_ended_by(time, receiver.allowance)) else Int.max_value()
  spec var count = 0
  while receiver.slot <= last_slot {
    decreases receiver.unread().size
    invariant not is_cut_short and count >= 0
    invariant receiver.bytes_read() <= receiver.slot and bytes_received <= last_slot
    invariant every sent: Transcript {
      if stream == sent.bytes() and sent.is_playable() {
        count < sent.messages.size
          and count <= sent.count_at(until)
          and receiver.slot == sent.first(count).slots()
          and receiver.unread() == sent.messages[count..].flat_map(message_bytes)
          and replay(sent.messages[..count]) == board.sketches()
      }
    }

    bytes_received = receiver.bytes_read()
    next = receiver.receive() catch message.ReadError.cut_short {
      is_cut_short = true
      break
    }

    if receiver.slot > last_slot { break }
    board.apply(next)
    spec count += 1

    newest = board.strokes.size - 1
    match next {
      :stroke(_, _) => arrivals.push(Arrival { slot: receiver.slot, change: :draw(newest) })
      :erase(age) => arrivals.push(Arrival { slot: receiver.slot, change: :erase(newest - age) })
      :refine(_, _, _) | :wait(_) => {}
      :end => {
        bytes_received = receiver.bytes_read()
        break
      }
    }
  }

  Playback { board, arrivals, allowance: receiver.allowance, bytes_received, is_cut_short }
}
