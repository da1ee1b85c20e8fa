// The pack's time passes only here, 10 ms at a time.
part of pack

pub fn Pack.tick(edit self) {
  // The totals follow the current that was on show.
  claim @charged == old @charged + max(old @current(), 0) * units.tick_ms
  claim @discharged == old @discharged + max(-(old @current()), 0) * units.tick_ms

  // So does each cell. Just those that were shown as bleeding are bled, and each leaks as it was
  // told to.
  claim @ticks == old @ticks + 1 and @cells.size == old @cells.size
  claim every index, one in @cells {
    one.is_a_tick_after((old @cells)[index], old @current(), (old @bleeding())[index])
  }

  // **Faults.** The count's reaching the grace opens the switches, or failing that a cell at or
  // beyond -20 or 60 °C does. Nothing else here opens the main switch. Open switches stay as they
  // are, with their fault on show.
  claim if old @switches is :open(_) {
    @switches == old @switches
  } else if old @is_about_to_trip() {
    @switches is :open(some(:tripped(direction, at_tick)))
      and at_tick == @ticks
      and (direction is :charging) == (old @requested_current() > 0)
  } else if any one in @cells { not (-20_000_000 < one.temperature() < 60_000_000) } {
    @switches == :open(:temperature)
  } else if old @switches is :precharging(ticks) {
    @switches == after_precharging(@cells, @capacitor_voltage, ticks + 1)
  } else {
    @switches == old @switches
  }

  claim if @switches is :connected(_) { @monitor.count == old @next_count() }

  // Firmware that's getting all that it asked for is never tripped, whatever it did before.
  claim if old @switches is :connected(requested) and requested == old @current() {
    not @is_tripped()
  }

  // It records the start or end of an offence, then any change of the switches, and nothing else.
  claim @monitor.last_tick_offended == old @is_offending()
  claim {
    spec offended = old @offence(@current())
    @record.history
      == old @record.history
        + @as_events((old self).offence_event(offended))
        + @as_events(switching_event(old @switches, @switches, offended))
  }

  // Until the main switch closes, each milliamp that's supplied adds a millivolt to the capacitor,
  // and each that leaks takes one away. With no supply, the inverter also drains a 500th of it.
  claim if old @switches is not :connected(_) {
    spec drained = if old @current() == 0 { (old @capacitor_voltage).ceil_div(500) } else { 0 }
    spec gained = (-(old @current()) - @bus_leak_milliamps) * 1_000
    @capacitor_voltage == max(old @capacitor_voltage + gained - drained, 0)
  }

  // A fault that opens the main switch leaves the capacitor at the pack's voltage. A trip breaks a
  // current, so for that it's the voltage that would be on show if the switch had stayed closed.
  claim if old @is_about_to_trip() {
    @bus_voltage() == voltage_under_load(@cells, old @requested_current())
  } else if old @switches is :connected(_) {
    @bus_voltage() == @voltage()
  }

  // An offence is judged as the tick begins, and the switches by how it ends.
  current = @current()
  offence = @offence(current)
  @move_charge(current)
  @record_offence(offence)

  has_tripped = @monitor.count_tick(offence is not none)
  prove has_tripped == old @is_about_to_trip()
  if has_tripped and offence is some(last) {
    @trip(last)
  } else if @switches is not :open(_) and @cells.any(one => one.is_too_hot_or_cold()) {
    @open(:faulted(:temperature, none))
  } else if @switches is :precharging(ticks) {
    @continue_precharge(ticks + 1)
  }
}

// Moves the clock on, and passes a tick of the current through the cells and the capacitor.
fn Pack.move_charge(edit self, current: Milliamps) {
  proved require current == @current()

  // `tick` claims this too. It's stated here because that proof is then much quicker.
  claim @ticks == old @ticks + 1
    and @charged == old @charged + max(current, 0) * units.tick_ms
    and @discharged == old @discharged + max(-current, 0) * units.tick_ms

  bleeding = @bleeding()
  flow = current * units.tick_ms

  // These steps show that the capacitor's sums and each cell's totals can't overflow.
  spec charged = @charged
  prove -cell.max_milliamps <= current <= cell.max_milliamps
  for index, edit one in @cells {
    prove one.bled + one.leaked <= one.initial_charge + charged
    one.tick(current, bleeding[index])
  }

  if flow > 0 { @charged += flow } else { @discharged -= flow }
  @ticks += 1

  if @switches is not :connected(_) {
    @capacitor_voltage = next_capacitor_voltage(@capacitor_voltage, -current, @bus_leak_milliamps)
  }
}

// Nothing calls this. It's here to prove that no tick panics in the first thousand years of
// simulated time. The totals only grow, so a limit is needed.
pub fn tick_in_the_first_millennium(edit battery: Pack) {
  require battery.ticks * units.tick_ms <= 1_000 * 366 * 86_400_000

  claim never panics except [record.out_of_numbers]

  battery.tick()
}
