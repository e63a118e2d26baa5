// The link's clock. Each second is split into as many equal slots as the allowance has bytes, and a
// slot carries at most one byte. Slot 0 starts when the lesson does.
import ./lesson { Seconds, Thousandths }

// Bytes per second. With the limit on Seconds, this keeps a count of slots within 64 bits.
pub type Allowance = Int where 1 <= it <= 1_000_000_000, "has to be from 1 to 1000000000"

// A slot of a lesson, which is also the number of slots before it.
pub type Slot = Int where 0 <= it <= 1_000_000_000_000_000_000

// A stream begins with these bytes and then its allowance, which take up slots like any others.
pub const magic = "WB1"

// Returns the first slot that starts at or after `time`.
pub fn first_slot_from(time: Seconds, allowance: Allowance) -> Slot {
  claim 1000 * (result - 1) < time.units * allowance <= 1000 * result

  Int((i128(time.units) * allowance + 999) / 1000)
}

// Returns the number of slots that have ended by `time`.
pub fn slots_ended_by(time: Seconds, allowance: Allowance) -> Slot {
  claim 1000 * result <= time.units * allowance < 1000 * (result + 1)

  Int(i128(time.units) * allowance / 1000)
}

// Returns the first time, to the millisecond, by which this many slots have ended.
pub fn time_after(slots: Int, allowance: Allowance) -> Thousandths {
  Thousandths.units(slots.mul_div(1000, allowance, :up) else panic("no stream lasts 2^63 ms"))
}

// Any one second, wherever it starts, has just as many slots as the allowance has bytes.
pub proof fn each_second_has_its_allowance(from: Seconds, to: Seconds, allowance: Allowance) {
  require to.units == from.units + 1000
  claim slots_ended_by(to, allowance) - slots_ended_by(from, allowance) == allowance
}

test first_slot_from {
  0, 10                        => 0
  0.1, 10                      => 1
  0.101, 10                    => 2
  1_000_000_000, 1_000_000_000 => 1_000_000_000_000_000_000
}

test slots_ended_by {
  0.099, 10 => 0
  0.1, 10   => 1
  2.5, 3    => 7
}

test time_after {
  4, 10 => 0.4
  1, 3  => 0.334
}
