// A string of cells in series, the switches that join it to the inverter, and the inverter's
// capacitor. This file has the pack's state, the rules that it always keeps, its readings and its
// switches. Each other subject has a part in pack/.
import ./cell { CapacityMah, Cell, Condition, Direction }
import ./faults { Cause, Fault, Offence }
import ./record { Event, Kind, Record }
import ./units { Microcoulombs, Microvolts, Milliamps }

part pack/tick, pack/precharge, pack/limits, pack/trip, pack/balancing, pack/events

const max_cells = 255  // The protocol numbers the cells with one byte.

pub type CellCount = Int where 1 <= it <= max_cells
pub type Cells = List<Cell> where 1 <= it.size <= max_cells

// The main switch is closed only in `connected`.
pub type Switches = open(fault: Fault?) | precharging(ticks: Size) | connected(requested: i32)

pub type Pack {
  pub readonly cells: Cells,
  pub readonly switches: Switches = :open(none),
  pub readonly ticks: Size = 0,
  pub readonly charged: Microcoulombs = 0,     // All that has flowed into the string.
  pub readonly discharged: Microcoulombs = 0,  // All that has flowed out of it.
  pub readonly bus_leak_milliamps: u16 = 0,    // What a faulty inverter takes from its capacitor.
  capacitor_voltage: Microvolts = 0,           // This isn't used while the main switch is closed.
  pub readonly monitor: Monitor = Monitor(),
  pub readonly record: Record = Record(),
}
  // These are the ranges that let every state fit a reply. The capacitor's is a full string, and a
  // tick of the largest precharge current. The totals' is the largest current at every tick.
  claim 0 <= @capacitor_voltage <= (4_200_000 + 84_000) * @cells.size
  claim @charged >= 0 and @discharged >= 0
  claim @charged + @discharged <= cell.max_milliamps * units.tick_ms * @ticks

  // **Accounting.** Each cell holds exactly what it began with, plus what came in, less what left.
  claim every one in @cells { one.accounted_charge() == @charged - @discharged }

  // Only time moves charge, so no request can shift any between the columns of the books. Here and
  // below, `move_charge` and `continue_precharge` are private steps of `tick`.
  claim every method except [tick, move_charge] { @has_same_books_as(old self) }

  // A cell's capacity lasts until it's set again.
  claim every method except [set_capacity] { @has_same_capacities_as(old self) }

  // **Precharge.** The main switch closes only after a precharge, with its two sides within 20 mV
  // for each cell.
  claim every method {
    if old @switches is not :connected(_) and @switches is :connected(_) {
      old @switches is :precharging(_)
        and (@cells.sum(one => one.resting_voltage()) - @capacitor_voltage).abs()
          <= 20_000 * @cells.size
    }
  }

  // A caller sees the same. The switch closes with no current flowing, and the voltage that's shown
  // for the inverter steps up by no more than that gap and what the last tick's charge adds.
  claim every method {
    if old @switches is not :connected(_) and @switches is :connected(_) {
      @current() == 0
        and @bus_voltage() == @voltage()
        and @bus_voltage() - old @bus_voltage()
          <= 20_000 * @cells.size + 100 * (@discharged - old @discharged)
    }
  }

  // A precharge ends within 5 s. `tick` counts its ticks, and nothing else sets the count back.
  claim if @switches is :precharging(ticks) { ticks * units.tick_ms < 5_000 }
  claim every method except [tick, continue_precharge] {
    if old @switches is :precharging(_) { @switches is :open(_) or @switches == old @switches }
  }

  // Until the main switch closes, the capacitor gains no more than the cells gave it.
  claim every method {
    if old @switches is not :connected(_) {
      (@capacitor_voltage - old @capacitor_voltage) * capacitance_millifarads
        <= (@discharged - old @discharged) * 1_000
    }
  }

  // The inverter's leak lasts until it's set again.
  claim every method except [set_bus_leak] { @bus_leak_milliamps == old @bus_leak_milliamps }

  // No request moves the capacitor, so opening the switches leaves it where it was. While the main
  // switch stays closed, it follows the pack.
  claim every method except [tick, move_charge] {
    if @switches is not :connected(_) { @bus_voltage() == old @bus_voltage() }
  }

  // Opening the switches zeroes the count. Only a new tolerance or a tick changes it otherwise.
  claim @switches is :connected(_) or @monitor.count == 0
  claim every method except [tick, set_tolerance] {
    @switches is :open(_) or @monitor.count == old @monitor.count
  }

  claim every method except [set_tolerance] { @monitor.tolerance == old @monitor.tolerance }
  claim every method except [tick] {
    @monitor.last_tick_offended == old @monitor.last_tick_offended
  }

  // **The latch.** Nothing but a reset ends a trip, and no charge passes the switches meanwhile.
  claim every method except [reset] {
    if old @is_tripped() {
      @switches == old @switches and @charged == old @charged and @discharged == old @discharged
    }
  }

  // **The record.** Its latest event always accounts for where the switches are.
  claim is_accounted_for(@switches, @record.history)

  // A request that moves the switches or clears a trip adds one event, and any other adds none.
  claim every pub method except [tick] {
    if is_same_position(@switches, old @switches) {
      @record.history == old @record.history
    } else {
      @record.history.last() is some(event)
        and event.ticks == @ticks
        and @record.history == old @record.history + [event]
    }
  }

pub fn Pack.new(take cells: Cells) -> Pack {
  proved require every one in cells { one.accounted_charge() == 0 }

  claim result.switches is :open(_) and result.capacitor_voltage == 0

  Pack { cells }
}

// Whether no time has passed and no charge has moved.
pub spec fn Pack.has_same_books_as(self, other: Pack) -> Bool {
  @ticks == other.ticks
    and @charged == other.charged
    and @discharged == other.discharged
    and @cells.size == other.cells.size
    and every index, one in @cells { one.has_same_books_as(other.cells[index]) }
}

pub spec fn Pack.has_same_capacities_as(self, other: Pack) -> Bool {
  @cells.size == other.cells.size
    and every index, one in @cells { one.capacity_mah == other.cells[index].capacity_mah }
}

// Whether the switches have at most gone on by themselves: nothing has begun a precharge, and the
// current that's asked for is the same, or 0 if the main switch has closed since.
pub spec fn Pack.has_no_new_request_since(self, before: Pack) -> Bool {
  match @switches {
    :open(_) => true
    :precharging(_) => before.switches is :precharging(_)
    :connected(requested) =>
      @switches == before.switches or (requested == 0 and before.switches is :precharging(_))
  }
}

// ## Readings

// The current through every cell. It's worked out from the cells as they are now, so it's never
// stale.
pub fn Pack.current(self) -> Milliamps {
  claim never panics
  claim if @switches is :open(_) { result == 0 }

  // **Obedience.** The inverter gets what it asked for, or else the limit.
  claim if @switches is :connected(requested) {
    result == max(-@discharge_limit(), min(Int(requested), @charge_limit()))
  }

  // **Gentleness.** A precharge takes what the resistor lets through, or nothing if a cell can't
  // supply that.
  claim if @switches is :precharging(_) {
    spec can_supply = can_supply_precharge(@cells, @capacitor_voltage)
    result == if can_supply { -resistor_current(@cells, @capacitor_voltage) } else { 0 }
  }

  // So there's no inrush. Even a dead short takes no more than 4.2 V / 50 Ω for each cell.
  claim if @switches is not :connected(_) { -84 * @cells.size <= result <= 0 }

  // **No harm.** Whatever is asked, no cell goes over 4.2 V, or past full or empty. Nor is one
  // pulled under 3 V by the inverter, or under 2.5 V by a precharge.
  claim every one in @cells { one.voltage(result) <= 4_200_000 and one.can_carry(result) }
  claim every one in @cells { one.voltage(result) >= 2_500_000 }
  claim if @switches is :connected(_) and result < 0 {
    every one in @cells { one.voltage(result) >= 3_000_000 }
  }

  // Nor is a cell charged when it's freezing or hot, or used at all in extreme cold or heat.
  claim every one in @cells { result <= 0 or 0 < one.temperature() < 50_000_000 }
  claim every one in @cells { result == 0 or -20_000_000 < one.temperature() < 60_000_000 }

  match @switches {
    :open(_) => 0
    :precharging(_) => -(precharge_current(@cells, @capacitor_voltage) else 0)
    :connected(requested) => Int(requested).clamp(-@discharge_limit(), @charge_limit())
  }
}

// The voltage on the pack's side of the main switch.
pub fn Pack.voltage(self) -> Microvolts {
  claim never panics
  claim result == @cells.sum(one => one.resting_voltage() + @current() * one.condition.resistance)

  current = @current()
  @cells.sum(one => one.voltage(current))
}

// The voltage that these cells would show, if they were connected and asked for this current.
spec fn voltage_under_load(cells: Cells, requested: i32) -> Int {
  most = lowest(cells, one => one.charge_limit())
  least = -lowest(cells, one => one.discharge_limit())
  current = max(least, min(Int(requested), most))
  cells.sum(one => one.resting_voltage() + current * one.condition.resistance)
}

// The voltage on the inverter's side of the main switch.
pub fn Pack.bus_voltage(self) -> Microvolts {
  // The rules on the capacitor are about the number that a caller is shown.
  claim if @switches is not :connected(_) { result == @capacitor_voltage }
  claim if @switches is :connected(_) { result == @voltage() }

  if @switches is :connected(_) { @voltage() } else { @capacitor_voltage }
}

pub fn Pack.fault(self) -> Fault? {
  if @switches is :open(fault) { fault } else { none }
}

pub fn Pack.requested_current(self) -> i32 {
  if @switches is :connected(requested) { requested } else { 0 }
}

// ## Requests

// Starts a precharge, which clears the fault on show. It does nothing unless the switches are open.
pub fn Pack.connect(edit self) {
  require not @is_tripped()

  if @switches is :open(_) {
    @switches = :precharging(0)
    @record.add(@ticks, :precharge_began)
  }
}

// The request stands until the next one, or until the switches open.
pub fn Pack.request_current(edit self, requested: i32) {
  require @switches is :connected(_)

  @switches = :connected(requested)
}

// A fault stays on show until the next `connect` or `reset`.
pub fn Pack.disconnect(edit self) {
  claim @switches is :open(_) and @fault() == old @fault()

  if @switches is not :open(_) { @open(:disconnected) }
}

// Opens the switches as a disconnect does, because the controller has gone.
pub fn Pack.lose_controller(edit self) {
  require @switches is not :open(_)

  @open(:controller_left)
}

// Every opening of the switches comes through here, for a request or for a fault.
fn Pack.open(edit self, why: Kind) {
  proved require @switches is not :open(_)
  proved require why is :disconnected | :controller_left | :faulted(_, _)

  claim if old @current() == 0 { @voltage() == old @voltage() }
  claim if old @switches is :connected(requested) {
    @capacitor_voltage == voltage_under_load(@cells, requested)
  }

  claim @switches == :open(why.fault()) and @has_recorded(why, since: old self)

  @capacitor_voltage = @bus_voltage()
  @switches = :open(why.fault())
  @monitor.clear_count()
  @record.add(@ticks, why)
}

// ## Injected failures

pub fn Pack.set_condition(edit self, index: Size, condition: Condition) {
  require index < @cells.size

  @cells[index].set_condition(condition)
}

pub fn Pack.set_capacity(edit self, index: Size, capacity_mah: CapacityMah) {
  require index < @cells.size and @cells[index].fits_in(capacity_mah)

  @cells[index].set_capacity(capacity_mah)
}

pub fn Pack.set_bus_leak(edit self, milliamps: u16) { @bus_leak_milliamps = milliamps }
