// Measures long arithmetic. Multiplying out a long number allocates for all of its digits, so the
// bytes that a call asks for show how much of that it did, the same on every machine.

import sim

// Counts work in units of multiplying out one long number.
pub type Meter { unit_bytes: Int }

// `once` has to multiply the number out, as one close call with it does.
pub fn Meter.new(once: fn()) -> Meter { Meter { unit_bytes: sim.bytes_allocated(once) } }

// With `beyond`, it only counts what the work adds to that. If that's the same work on a shorter
// number, then whatever the other rows cost is left out.
pub fn Meter.cost_of(self, work: fn(), beyond: fn() = nothing) -> Int {
  (sim.bytes_allocated(work) - sim.bytes_allocated(beyond)) / @unit_bytes
}

pub fn nothing() {}

// The long numbers in the tests take over 800 bytes each.
pub fn expect_no_long_arithmetic(work: fn()) { expect sim.bytes_allocated(work) < 400 }
