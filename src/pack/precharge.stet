// The inverter's capacitor, and the precharge that fills it through a resistor. Closing the main
// switch on an empty capacitor would be like closing it on a short.
part of pack

const precharge_resistance = 50_000  // in milliohms
const capacitance_millifarads = 10
const drain_ticks = 5_000 / units.tick_ms  // The time constant of the inverter's drain.
const max_precharge_ticks = 5_000 / units.tick_ms

// The gap that's allowed grows with the string's resistance, so the inrush doesn't.
const max_gap_per_cell = 20_000  // in microvolts

// What Ohm's law lets through the 50 Ω resistor and the cells, rounded up to a milliamp.
spec fn resistor_current(cells: [Cell], capacitor_voltage: Int) -> Int {
  gap = cells.sum(one => one.resting_voltage()) - capacitor_voltage
  max(gap, 0).ceil_div(50_000 + cells.sum(one => Int(one.condition.resistance)))
}

spec fn can_supply_precharge(cells: [Cell], capacitor_voltage: Int) -> Bool {
  every one in cells {
    resistor_current(cells, capacitor_voltage) <= one.precharge_limit()
  }
}

// How far the capacitor is below the string. It uses the resting voltage, since a failing cell's
// sag would make the gap look smaller than it is.
fn voltage_gap(cells: Cells, capacitor_voltage: Microvolts) -> Microvolts {
  cells.sum(one => one.resting_voltage()) - capacitor_voltage
}

// The current that the resistor lets out of the string, or none if some cell can't supply it. A
// diode stops it from flowing the other way.
fn precharge_current(cells: Cells, capacitor_voltage: Microvolts) -> Milliamps? {
  claim (result is not none) == can_supply_precharge(cells, capacitor_voltage)

  resistance = precharge_resistance + cells.sum(one => Int(one.condition.resistance))
  current = max(voltage_gap(cells, capacitor_voltage), 0).ceil_div(resistance)
  if cells.all(one => current <= one.precharge_limit()) { current } else { none }
}

// Ends a precharge that has now run for `ticks`, if it has succeeded or failed.
fn Pack.continue_precharge(edit self, ticks: Size) {
  proved require @switches is :precharging(_)

  next = after_precharging(@cells, @capacitor_voltage, ticks)
  if next is :open(some(fault)) {
    @open(:faulted(fault, none))
  } else {
    @switches = next
    if next is :connected(_) { @record.add(@ticks, :switch_closed) }
  }
}

fn after_precharging(cells: Cells, capacitor_voltage: Microvolts, ticks: Size) -> Switches {
  proved require capacitor_voltage >= 0

  claim never panics

  // The main switch closes as soon as its sides are close. Otherwise the precharge goes on, until
  // a cell can't supply it or it has taken 5 s.
  claim {
    spec gap = cells.sum(one => one.resting_voltage()) - capacitor_voltage
    if gap.abs() <= 20_000 * cells.size {
      result == :connected(0)
    } else if not can_supply_precharge(cells, capacitor_voltage) {
      result == :open(:weak_cell)
    } else {
      result == if ticks < 500 { :precharging(ticks) } else { :open(:precharge_timeout) }
    }
  }

  if voltage_gap(cells, capacitor_voltage).abs() <= max_gap_per_cell * cells.size {
    :connected(0)
  } else if precharge_current(cells, capacitor_voltage) is none {
    :open(:weak_cell)
  } else if ticks >= max_precharge_ticks {
    :open(:precharge_timeout)
  } else {
    :precharging(ticks)
  }
}

// The capacitor's voltage after a tick in which the resistor passed it `supplied`. The inverter
// drains it whenever the pack isn't feeding it, and a leak stops once it's empty.
fn next_capacitor_voltage(voltage: Microvolts, supplied: Milliamps, leak: Milliamps) -> Microvolts {
  drop = if supplied == 0 { voltage.ceil_div(drain_ticks) } else { 0 }
  rise = (supplied - leak) * units.tick_ms * 1_000 / capacitance_millifarads
  max(voltage - drop + rise, 0)
}
