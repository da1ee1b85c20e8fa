// The state that all connections share, and who may change it. A change runs on a draft, so if it
// fails or panics, the state stays as it was and the other connections carry on.
import shared_state { SharedState }
import ./pack { Pack }
import ./protocol { Command, Refusal }
import ./record { Kind }

pub shared port Shared = SharedState<State>

// Stands for one TCP connection.
pub type CallerId = distinct Int

pub type State {
  pub readonly battery: Pack,
  callers_seen: Int = 0,
  connected_by: CallerId? = none,  // Who started the latest precharge.
}
  // Only time moves charge. No request does, and nor does a caller's coming or going.
  claim every method except [advance] { @battery.has_same_books_as(old @battery) }

  // The switches are never closed with nobody in control.
  claim @battery.switches is :open(_) or @connected_by is not none

  // Only a request takes control, starts a precharge or sets a current.
  claim every method except [apply] {
    @connected_by == old @connected_by and @battery.has_no_new_request_since(old @battery)
  }

  // An injected failure lasts until a request changes it. Time and hang-ups don't mend it.
  claim every method except [apply] {
    @battery.bus_leak_milliamps == old @battery.bus_leak_milliamps
      and @battery.cells.size == old @battery.cells.size
      and every at, one in @battery.cells { one.condition == (old @battery.cells)[at].condition }
  }

  // Nor do they change a cell's capacity.
  claim every method except [apply] { @battery.has_same_capacities_as(old @battery) }

  // Only a request changes the grace or the margin.
  claim every method except [apply] { @battery.monitor.tolerance == old @battery.monitor.tolerance }

  // Neither time nor a caller's coming or going ends a trip, or lets any charge through.
  claim every method except [apply] {
    if old @battery.is_tripped() {
      @battery.switches == old @battery.switches
        and @battery.charged == old @battery.charged
        and @battery.discharged == old @battery.discharged
    }
  }

  // An event never changes, or moves to another number.
  claim every method { @battery.record.carries_on(old @battery.record) }

  // No id is given out twice, so a newcomer can't pass for the controller.
  claim every method except [join] { @callers_seen == old @callers_seen }

pub fn new(take battery: Pack) -> SharedState<State> {
  proved require battery.switches is :open(_)

  shared_state.new(State { battery })
}

pub fn State.join(edit self) -> CallerId {
  claim @callers_seen == old @callers_seen + 1 and result == CallerId(@callers_seen)
  claim identical(@battery, old @battery)

  @callers_seen += 1
  CallerId(@callers_seen)
}

// Nobody is left to obey the limits once the controller has gone.
pub fn State.leave(edit self, caller: CallerId) {
  claim never panics except [record.out_of_numbers]
  claim if old @controller() == caller {
    @battery.switches is :open(_) and @battery.has_recorded(:controller_left, since: old @battery)
  } else {
    identical(self, old self)
  }

  if @controller() == caller { @battery.lose_controller() }
}

// The caller who connected the pack controls it until the switches open.
fn State.controller(self) -> CallerId? {
  claim (result is none) == (@battery.switches is :open(_))

  if @battery.switches is :open(_) { none } else { @connected_by }
}

fn State.check_not_in_use(self, caller: CallerId) fails Refusal {
  if @battery.switches is not :open(_) and @connected_by != caller { fail Refusal.in_use }
}

pub fn State.apply(edit self, caller: CallerId, command: Command) fails Refusal {
  claim never panics except [record.out_of_numbers]

  // Nobody takes control from another caller without the switches opening first.
  claim if old @controller() is some(owner) { @connected_by == owner }

  // A refusal changes nothing.
  claim if fails { identical(self, old self) }

  // A free pack goes to whoever asks for it, unless it has tripped. Asking again changes nothing.
  claim if command is :connect {
    if old @battery.is_tripped() {
      fails Refusal.tripped
    } else if old @battery.switches is :open(_) {
      succeeds and @battery.switches == :precharging(0) and @controller() == caller
    } else {
      succeeds == (old @controller() == caller) and identical(self, old self)
    }
  }

  // Anyone can open the switches.
  claim if command is :disconnect { succeeds and @battery.switches is :open(_) }

  // Anyone's reset clears a trip that's 1,000 ticks old, and leaves the switches open. No other
  // request ends a trip, and with none on show a reset does nothing.
  claim if old @battery.switches is :open(some(:tripped(_, at_tick))) {
    if command is :reset and @battery.ticks >= at_tick + 1_000 {
      succeeds and @battery.switches == :open(none)
    } else {
      @battery.switches == old @battery.switches
        and (command is not :reset or fails Refusal.tripped)
    }
  } else if command is :reset {
    succeeds and identical(self, old self)
  }

  // No other kind of request touches the switches, or the current that was asked for.
  claim command is :connect | :disconnect | :reset | :request_current(_)
    or @battery.switches == old @battery.switches

  // A failure is injected as it was described, and into just the cell that was named.
  claim if command is :set_condition(index, _) { succeeds == (index < old @battery.cells.size) }
  claim every at, one in @battery.cells {
    one.condition
      == if command is :set_condition(index, condition) and index == at {
        condition
      } else {
        (old @battery.cells)[at].condition
      }
  }

  // So is the inverter's leak, and no other request changes it.
  claim if command is :set_bus_leak(milliamps) {
    succeeds and @battery.bus_leak_milliamps == milliamps
  } else {
    @battery.bus_leak_milliamps == old @battery.bus_leak_milliamps
  }

  // Anyone can set a cell's capacity at any time, if there's room for its charge. Each cell has the
  // last one that was accepted for it.
  claim if command is :set_capacity(index, capacity_mah) {
    if index < @battery.cells.size and @battery.cells[index].charge <= capacity_mah * 3_600_000 {
      succeeds and @battery.cells[index].capacity_mah == capacity_mah
    } else {
      fails Refusal.out_of_range
    }
  }

  claim every at, one in @battery.cells {
    one.capacity_mah == (old @battery.cells)[at].capacity_mah
      or (command is :set_capacity(index, _) and index == at)
  }

  // Wear never leaves a cell more than full, or warmer or cooler than it was.
  claim if command is :set_capacity(_, _) {
    every at, one in @battery.cells {
      one.charge <= one.capacity_mah * 3_600_000
        and one.temperature() == (old @battery.cells)[at].temperature()
    }
  }

  // Anyone can set the grace and the margin, which zeroes the count. No other request touches them,
  // or lowers the count while the main switch stays closed.
  claim if command is :set_tolerance(tolerance) {
    succeeds and @battery.monitor.tolerance == tolerance and @battery.monitor.count == 0
  } else {
    @battery.monitor.tolerance == old @battery.monitor.tolerance
      and (@battery.switches is :open(_) or @battery.monitor.count == old @battery.monitor.count)
  }

  // Only the controller sets the current.
  claim if command is :request_current(milliamps) {
    if old @controller() == caller and old @battery.switches is :connected(_) {
      succeeds and @battery.switches == :connected(milliamps)
    } else {
      fails and identical(self, old self)
    }
  }

  // A request is recorded just when it moves the switches or clears a trip.
  claim {
    spec kind: Kind? = match command {
      _ if @battery.switches == old @battery.switches => none
      :connect => :precharge_began
      :disconnect => :disconnected
      :reset => :trip_reset
      else => none
    }

    @battery.has_recorded(kind, since: old @battery)
  }

  match command {
    :connect => {
      @check_not_in_use(caller)
      if @battery.is_tripped() { fail Refusal.tripped }
      @connected_by = caller
      @battery.connect()
    }
    :disconnect => @battery.disconnect()  // Anyone may, as with an emergency stop.
    :reset => {
      if @battery.is_too_soon_to_reset() { fail Refusal.tripped }
      @battery.reset()
    }
    :request_current(milliamps) => {
      @check_not_in_use(caller)
      if @battery.switches is not :connected(_) { fail Refusal.not_connected }
      @battery.request_current(milliamps)
    }
    :set_condition(index, condition) => {
      if index >= @battery.cells.size { fail Refusal.out_of_range }
      @battery.set_condition(index, condition)
    }
    :set_bus_leak(milliamps) => @battery.set_bus_leak(milliamps)
    :set_tolerance(tolerance) => @battery.set_tolerance(tolerance)
    :set_capacity(index, capacity_mah) => {
      if index >= @battery.cells.size { fail Refusal.out_of_range }

      // The cell keeps its charge, so too small a capacity would put it over its ceiling.
      if not @battery.cells[index].fits_in(capacity_mah) { fail Refusal.out_of_range }
      @battery.set_capacity(index, capacity_mah)
    }
  }
}

pub fn State.advance(edit self, ticks: Size) {
  claim @battery.ticks == old @battery.ticks + ticks

  for _ in 0..ticks { @battery.tick() }
}
