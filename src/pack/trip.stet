// The trip. A tick in which firmware asks for too much is an offence, enough offences open the
// switches, and a latch then keeps them open until a reset.
part of pack

// ## Offences

// Whether a tick that began now would offend.
pub spec fn Pack.is_offending(self) -> Bool {
  @switches is :connected(requested)
    and (requested > @charge_limit() + @monitor.tolerance.margin
      or -Int(requested) > @discharge_limit() + @monitor.tolerance.margin)
}

// The offence of a tick that began now, if any. The current is held to the limit, so the cells are
// only searched once it's known that there is one.
fn Pack.offence(self, current: Milliamps) -> Offence? {
  proved require current == @current()

  claim never panics
  claim (result is not none) == @is_offending()
  claim if result is some(offence) {
    offence.requested == @requested_current()
      and if offence.requested > 0 {
        offence.limit == @charge_limit() and offence.cause == @cause_of_limit(:charging)
      } else {
        offence.limit == @discharge_limit() and offence.cause == @cause_of_limit(:discharging)
      }
  }

  :connected(requested) = @switches else return none
  if (requested - current).abs() <= @monitor.tolerance.margin { return none }
  cause = @cause_of_limit(direction_of(requested)) else panic("the pack is connected")
  Offence { requested, limit: u32(current.abs()), cause }
}

// Records the start or the end of an offence, if this tick differs from the last.
fn Pack.record_offence(edit self, offence: Offence?) {
  proved require offence is none or @switches is :connected(_)

  if offence is some(begun) {
    if not @monitor.last_tick_offended { @record.add(@ticks, :offence_began(begun)) }
  } else if @monitor.last_tick_offended and @switches is :connected(_) {
    @record.add(@ticks, :offence_ended)
  }
}

fn direction_of(requested: i32) -> Direction {
  if requested > 0 { :charging } else { :discharging }
}

// ## The count

pub data Tolerance {
  grace: u16,   // The count that trips the pack. At 0, nothing does.
  margin: u16,  // How many milliamps a request may be over its limit without offending.
}

pub type Monitor {
  pub readonly tolerance: Tolerance = Tolerance { grace: 200, margin: 1_000 },
  pub readonly count: u16 = 0,
  pub readonly last_tick_offended: Bool = false,
}
  // The count never rests at the grace, so it can't step over it.
  claim @count == 0 or @count < @tolerance.grace

fn Monitor.new() -> Monitor { Monitor {} }

fn Monitor.set_tolerance(edit self, tolerance: Tolerance) {
  @count = 0
  @tolerance = tolerance
}

fn Monitor.clear_count(edit self) { @count = 0 }

// Returns whether this tick trips the pack.
fn Monitor.count_tick(edit self, offends: Bool) -> Bool {
  @last_tick_offended = offends
  if not offends or @tolerance.grace == 0 {
    if @count > 0 { @count -= 1 }
    return false
  }

  @count += 1
  if @count < @tolerance.grace { return false }
  @count = 0
  true
}

// The count after a tick that began now, before any opening of the switches zeroes it.
spec fn Pack.next_count(self) -> Int {
  step = if @is_offending() { 1 } else { -1 }
  if @monitor.tolerance.grace == 0 { 0 } else { max(Int(@monitor.count) + step, 0) }
}

spec fn Pack.is_about_to_trip(self) -> Bool { 0 < @monitor.tolerance.grace <= @next_count() }

pub fn Pack.set_tolerance(edit self, tolerance: Tolerance) { @monitor.set_tolerance(tolerance) }

// ## The latch

const latch_ticks = 1_000  // How long a trip lasts before it can be reset.

fn Pack.trip(edit self, offence: Offence) {
  proved require @switches is :connected(_)

  @open(:faulted(:tripped(direction_of(offence.requested), @ticks), offence))
}

pub fn Pack.is_tripped(self) -> Bool {
  claim result == (@switches is :open(some(:tripped(_, _))))

  @fault() is some(:tripped(_, _))
}

// Whether a trip is on show, and is too recent to be reset.
pub fn Pack.is_too_soon_to_reset(self) -> Bool {
  @fault() is some(:tripped(_, at_tick)) and @ticks - at_tick < latch_ticks
}

// Clears a trip, and no other fault.
pub fn Pack.reset(edit self) {
  require not @is_too_soon_to_reset()

  if @is_tripped() {
    @switches = :open(none)
    @record.add(@ticks, :trip_reset)
  }
}
