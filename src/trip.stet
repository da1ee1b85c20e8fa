// Counts the ticks in which firmware asks for more than the limit, and says when to trip.

pub data Tolerance {
  grace: u16,   // The count that trips the pack. At 0, nothing does.
  margin: u16,  // How many milliamps a request may be over its limit without offending.
}

pub type Monitor {
  pub readonly tolerance: Tolerance = Tolerance { grace: 200, margin: 1_000 },
  pub readonly count: u16 = 0,
  pub readonly last_tick_offended: Bool = false,
}
  // The count never rests at the grace, so it can't step over it.
  claim @count == 0 or @count < @tolerance.grace

pub fn Monitor.new() -> Monitor { Monitor {} }

pub fn Monitor.set_tolerance(edit self, tolerance: Tolerance) {
  @count = 0
  @tolerance = tolerance
}

pub fn Monitor.clear_count(edit self) { @count = 0 }

// Returns whether this tick trips the pack.
pub fn Monitor.count_tick(edit self, offends: Bool) -> Bool {
  @last_tick_offended = offends
  if not offends or @tolerance.grace == 0 {
    if @count > 0 { @count -= 1 }
    return false
  }

  @count += 1
  if @count < @tolerance.grace { return false }
  @count = 0
  true
}
