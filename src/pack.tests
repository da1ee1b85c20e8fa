import ./helpers { healthy, healthy_cell }

fn even_pack(count: CellCount, percent: cell.Percent) -> Pack {
  Pack(List.filled(count, healthy_cell(20_000, 5, percent)))
}

fn Pack.run(edit self, time: Duration) {
  for _ in 0..(time.ms() / units.tick_ms) { @tick() }
}

fn connected_pack(take cells: Cells) -> Pack {
  var battery = Pack(cells)
  battery.connect()
  battery.run(3s)
  expect battery.switches is :connected(_)
  battery
}

// For a test that stays over the limits, to see where they lead.
const never_trip = Tolerance { grace: 0, margin: 1_000 }

// ## Precharge

test "the main switch closes once the capacitor has filled, for a string of any length" {
  // A small current is rounded up by more, so a short string takes a little less time.
  (count, ticks) = each((1, 224), (16, 257), (255, 267))
  var battery = even_pack(count, 50)
  battery.connect()
  expect battery.current() == -(count * 3_800_000).ceil_div(50_000 + count * 5)

  while battery.switches is :precharging(_) {
    gap = battery.voltage() - battery.bus_voltage()
    expect gap > count * 19_000
    battery.tick()
  }

  expect battery.switches is :connected(_)
  expect battery.ticks == ticks
  expect battery.bus_voltage() == battery.voltage()

  // The cells paid for what the capacitor holds.
  expect battery.discharged * 100 == battery.capacitor_voltage
  expect battery.cells.all(one => one.initial_charge - one.charge == battery.discharged)
}

test "a precharge into a short takes only what the resistor lets through" {
  (count, milliamps) = each((1, 84), (16, 1_342), (255, 20_888))
  var battery = even_pack(count, 100)
  battery.set_bus_leak(65_535)
  battery.connect()
  expect battery.current() == -milliamps
  while battery.switches is :precharging(_) {
    expect battery.bus_voltage() == 0 and -milliamps <= battery.current() < 0
    battery.tick()
  }

  expect battery.switches == :open(:precharge_timeout)
}

test "asking again doesn't restart a precharge or open the main switch" {
  var battery = even_pack(4, 50)
  for _ in 0..4 {
    battery.connect()
    battery.run(1s)
  }

  battery.connect()
  expect battery.switches is :connected(_)
}

test "the capacitor drains while the switches are open, and has to be filled again" {
  var battery = even_pack(4, 50)
  battery.connect()
  battery.run(3s)
  battery.disconnect()
  expect battery.bus_voltage() == battery.voltage()

  battery.run(5s)
  expect battery.bus_voltage() * 100 / battery.voltage() == 36
  battery.connect()
  battery.run(1s)
  expect battery.switches is :precharging(_)
  battery.run(2s)
  expect battery.switches is :connected(_)
}

test "a capacitor that was left above the string has to fall before the switch closes" {
  var battery = connected_pack([healthy_cell(20_000, 15, 50), healthy_cell(20_000, 15, 50)])
  battery.request_current(20_000)
  battery.disconnect()
  battery.connect()
  battery.run(200ms)
  expect battery.switches is :precharging(_) and battery.current() == 0
  battery.run(200ms)
  expect battery.switches == :connected(0)
}

test "one empty cell stops the precharge before anything flows" {
  var battery = Pack([healthy_cell(20_000, 5, 90), healthy_cell(20_000, 5, 0)])
  battery.connect()
  battery.tick()
  expect battery.switches == :open(:weak_cell)
  expect battery.discharged == 0

  battery.disconnect()
  expect battery.switches == :open(:weak_cell)
}

// ## Limits

test "both limits are zero until the main switch closes" {
  var battery = even_pack(4, 50)
  expect battery.charge_limit() == 0 and battery.discharge_limit() == 0
  battery.connect()
  battery.run(1s)
  expect battery.charge_limit() == 0 and battery.discharge_limit() == 0
  battery.run(2s)
  expect battery.charge_limit() == 20_000 and battery.discharge_limit() == 40_000
}

test "one nearly full cell limits charging, though the average is low" {
  var cells = List.filled(8, healthy_cell(20_000, 5, 20))
  cells[each(0, 3, 7)] = healthy_cell(20_000, 5, 99)
  var battery = connected_pack(cells)
  expect battery.charge_limit() == 2_001
  battery.request_current(20_000)
  expect battery.current() == 2_001

  battery.request_current(-20_000)
  expect battery.current() == -20_000
}

test "a current within the limits moves exactly its charge through every cell" {
  var battery = connected_pack([healthy_cell(18_000, 4, 40), healthy_cell(22_000, 8, 60)])
  before = battery.cells
  battery.request_current(7_001)
  battery.run(10s)
  battery.request_current(-3)
  battery.run(1s)
  for index, one in battery.cells {
    expect one.charge - before[index].charge == 70_010_000 - 3_000
  }
}

test "a greedy charger is held to what the first full cell bleeds" {
  var battery = connected_pack([healthy_cell(1_000, 50, 70), healthy_cell(1_500, 20, 20)])
  battery.set_tolerance(never_trip)
  battery.request_current(i32.max_value())
  battery.run(1h)
  expect 99 <= battery.current() <= 100
  expect 4_199_900 <= battery.cells[0].voltage(battery.current()) <= 4_200_000
  expect battery.cells[1].fullness() < 470_000
}

test "a pack that was run flat can still connect to be charged" {
  var battery = connected_pack([healthy_cell(1_000, 50, 10), healthy_cell(1_500, 20, 60)])
  battery.set_tolerance(never_trip)
  battery.request_current(i32.min_value())
  battery.run(20m)
  expect battery.current() == 0
  expect 3_000_000 <= battery.cells[0].resting_voltage() <= 3_000_100

  battery.disconnect()
  battery.run(1m)
  battery.connect()
  battery.run(3s)
  expect battery.switches == :connected(0)
  expect battery.discharge_limit() == 0 and battery.charge_limit() == 1_000
}

test "of the cells that share the lowest limit, the first is named" {
  capacities = [20_000, 19_000, 19_000]
  var battery = connected_pack(capacities.map(capacity => healthy_cell(capacity, 5, 50)))
  direction = each(Direction.all)
  expect battery.cause_of_limit(direction) == Cause { index: 1, reason: :full_rating }

  battery.set_condition(2, Condition { ..healthy(5), ambient_celsius: 55 })
  expect battery.cause_of_limit(direction) == Cause { index: 2, reason: :temperature }
}

// ## Balancing

test "the fuller cells are bled down to the emptiest, and no further" {
  var battery = Pack([95, 90, 92].map(percent => healthy_cell(1_000, 5, percent)))
  expect battery.bleeding() == [true, false, true]
  battery.run(10m)
  expect battery.bleeding() == [true, false, false]
  battery.run(20m)
  expect battery.bleeding() == [false, false, false]
  expect battery.cells.map(one => one.fullness()) == [905_000, 900_000, 905_000]
  expect battery.cells.all(one => one.bled == one.initial_charge - one.charge)
}

test "level cells aren't bled, whatever their capacities" {
  expect Pack([healthy_cell(1_000, 5, 99), healthy_cell(9_000, 5, 99)]).bleeding() == [false, false]
}

test "a dead cell doesn't drag the others under 80%" {
  var battery = Pack([healthy_cell(1_000, 5, 0), healthy_cell(1_000, 5, 81)])
  battery.run(10m)
  expect battery.cells[1].fullness() == 799_999
}

test "bleeding pauses for a discharge, and for a hot cell" {
  var battery = connected_pack([healthy_cell(20_000, 5, 95), healthy_cell(20_000, 5, 90)])
  battery.request_current(-1)
  expect battery.bleeding() == [false, false]
  battery.request_current(1)
  expect battery.bleeding() == [true, false]
  battery.set_condition(0, Condition { ..healthy(5), ambient_celsius: 50 })
  expect battery.bleeding() == [false, false]
}

test "a cell is bled only between 0 and 50 degrees" {
  (ambient_celsius, is_bled) =
    each((-128, false), (-1, false), (0, false), (1, true), (49, true), (50, false), (127, false))
  var battery = Pack([95, 90, 95].map(percent => healthy_cell(20_000, 5, percent)))
  battery.set_condition(0, Condition { ..healthy(5), ambient_celsius })
  battery.run(1s)
  expect battery.cells.map(one => one.bled) == [if is_bled { 100_000 } else { 0 }, 0, 100_000]
}

test "on a charger, balancing lets every cell fill" {
  var battery = connected_pack([healthy_cell(1_000, 20, 90), healthy_cell(1_200, 30, 82)])
  battery.request_current(1_000)
  battery.run(90m)
  expect battery.cells.all(one => one.fullness() >= 994_900)
  expect battery.current() == 0 and battery.bleeding() == [false, false]
}

// ## Failures

test "a leak in the inverter times the precharge out, and a retry works once it's mended" {
  var battery = even_pack(16, 50)
  battery.set_bus_leak(each(7, 1_000, 65_535))
  battery.connect()
  battery.run(4_990ms)
  expect battery.switches is :precharging(_)
  battery.tick()
  expect battery.switches == :open(:precharge_timeout) and battery.current() == 0

  battery.set_bus_leak(0)
  battery.connect()
  battery.run(3s)
  expect battery.switches is :connected(_)
}

test "a leak in the inverter waits until the main switch opens" {
  var battery = connected_pack(List.filled(4, healthy_cell(20_000, 5, 50)))
  (voltage, discharged) = (battery.voltage(), battery.discharged)
  battery.set_bus_leak(1_000)
  battery.run(1s)
  expect battery.bus_voltage() == voltage and battery.discharged == discharged

  battery.disconnect()
  battery.tick()
  expect battery.bus_voltage() == voltage - voltage.ceil_div(500) - 1_000_000
  battery.run(150ms)
  expect battery.bus_voltage() == 0
}

test "a cell that fails under load cuts the current at once" {
  var battery = connected_pack(List.filled(16, healthy_cell(20_000, 5, 50)))
  battery.request_current(-30_000)
  battery.set_condition(9, healthy(400))
  expect battery.current() == -1_999 and battery.charge_limit() == 1_000
}

test "a cell that's too hot or cold opens the switches, and keeps them open" {
  var battery = connected_pack(List.filled(4, healthy_cell(20_000, 5, 50)))
  battery.request_current(-30_000)
  before = battery.discharged
  battery.set_condition(2, Condition { ..healthy(5), ambient_celsius: each(-21, 60) })
  for _ in 0..2 {
    battery.tick()
    expect battery.switches == :open(:temperature) and battery.discharged == before
    battery.connect()
  }
}

test "a fault leaves the capacitor at the pack's voltage, where the next precharge starts" {
  // The pack's voltage moves well away from the one at which the switch closed.
  var battery = connected_pack(List.filled(4, healthy_cell(1_000, 5, 50)))
  battery.request_current(each(-1_000, 1_000))
  battery.run(10m)
  battery.set_condition(2, Condition { ..healthy(5), ambient_celsius: 60 })
  at_rest = battery.voltage()
  expect (at_rest - 4 * 3_800_000).abs() > 400_000

  battery.tick()
  expect battery.switches == :open(:temperature) and battery.bus_voltage() == at_rest

  battery.set_condition(2, healthy(5))
  battery.connect()
  expect battery.current() == 0
  battery.tick()
  expect battery.switches == :connected(0)
}

test "a fault during a precharge leaves the capacitor as far as it had filled" {
  var battery = even_pack(4, 50)
  battery.connect()
  battery.run(500ms)
  filled = battery.bus_voltage()
  battery.set_condition(2, Condition { ..healthy(5), ambient_celsius: 60 })
  battery.tick()
  expect battery.switches == :open(:temperature)
  expect battery.bus_voltage() == filled - filled.ceil_div(500)  // It has drained for one tick.
}

test "a cell that heats itself is derated before it reaches a temperature fault" {
  var battery = connected_pack([healthy_cell(100_000, 10, 95)])
  battery.set_tolerance(never_trip)
  battery.request_current(-200_000)
  battery.run(10m)
  expect battery.switches is :connected(_)
  expect 50_000_000 < battery.cells[0].temperature() < 60_000_000
  expect 35_000 < battery.discharge_limit() < 45_000
}

// ## Wear

test "a cell that's worn down to its charge stops a charger at once, and is bled" {
  var battery = connected_pack(List.filled(2, healthy_cell(20_000, 5, 50)))
  battery.request_current(20_000)
  battery.set_capacity(1, 10_000)
  expect battery.current() < 10 and battery.bleeding() == [false, true]
  for _ in 0..100 {
    expect 4_199_900 <= battery.cells[1].voltage(battery.current()) <= 4_200_000
    battery.tick()
  }

  battery.set_capacity(1, 20_000)
  expect battery.current() == 20_000 and battery.bleeding() == [false, false]
}

test "a cell that grows until it rests under its floor stops a discharge at once" {
  var battery = connected_pack([healthy_cell(20_000, 5, 50), healthy_cell(1_000, 5, 50)])
  battery.request_current(-1_000)
  battery.set_capacity(1, 100_000)
  expect battery.cells[1].resting_voltage() < 3_000_000
  expect battery.current() == 0 and battery.charge_limit() == 20_000
}

test "a precharge follows a voltage that moves just as the main switch was about to close" {
  var battery = even_pack(16, 50)
  battery.connect()
  battery.run(2_560ms)  // It would close at the next tick.
  battery.set_capacity(3, each(10_000, 100_000))
  while battery.switches is :precharging(_) { battery.tick() }
  expect battery.switches is :connected(_)
  expect (battery.voltage() - battery.capacitor_voltage).abs() <= 16 * 20_000
}

// ## The trip

// Its limits are 20 A and 40 A.
fn pack_with_tolerance(grace: u16, margin: u16) -> Pack {
  var battery = connected_pack(List.filled(2, healthy_cell(20_000, 5, 50)))
  battery.set_tolerance(Tolerance { grace, margin })
  battery
}

test "the most extreme requests trip at exactly the grace, however long that is" {
  grace = each(u16(1), u16(2), u16(65_535))
  var battery = pack_with_tolerance(grace, 65_535)
  battery.request_current(each(i32.min_value(), i32.max_value()))
  for _ in 1..grace { battery.tick() }
  expect battery.switches is :connected(_) and battery.monitor.count == grace - 1
  battery.tick()
  expect battery.fault() is some(:tripped(_, _)) and battery.monitor.count == 0
}

test "a disconnect zeroes the count, and so does setting the same tolerance again" {
  var battery = pack_with_tolerance(200, 0)
  battery.request_current(-40_001)
  battery.run(1s)
  expect battery.monitor.count == 100
  if each(true, false) {
    battery.disconnect()
  } else {
    battery.set_tolerance(battery.monitor.tolerance)
  }

  expect battery.monitor.count == 0
}

test "a trip outranks a temperature fault in the same tick" {
  grace = each(u16(1), u16(2))
  var battery = pack_with_tolerance(grace, 0)
  battery.request_current(1)
  battery.set_condition(1, Condition { ..healthy(5), ambient_celsius: 60 })
  battery.tick()
  expect battery.fault() == if grace == 1 { :tripped(:charging, 301) } else { :temperature }
}

test "a trip leaves the capacitor at the pack's voltage under load, as a disconnect does" {
  var tripped = pack_with_tolerance(1, 0)
  tripped.request_current(each(-500_000, 500_000))
  var disconnected = copy tripped
  disconnected.set_tolerance(never_trip)
  disconnected.tick()
  disconnected.disconnect()
  tripped.tick()
  expect tripped.bus_voltage() == disconnected.bus_voltage()
  expect (tripped.bus_voltage() - tripped.voltage()).abs() >= 200_000
}

// ## The record

fn Pack.events_from(self, number: u64) -> List<(Int, Kind)> {
  @record.page(number).events.map(event => (Int(event.ticks), event.kind))
}

test "each change of the switches is recorded once, and a request that changes nothing isn't" {
  var battery = even_pack(16, 50)
  battery.disconnect()
  for _ in 0..3 {
    battery.connect()
    battery.reset()
    battery.run(2s)
  }

  battery.request_current(5)
  battery.disconnect()
  battery.disconnect()
  battery.connect()
  battery.lose_controller()
  expect battery.events_from(1) == [
    (0, :precharge_began),
    (257, :switch_closed),
    (600, :disconnected),
    (600, :precharge_began),
    (600, :controller_left),
  ]
}

test "each fault that ends a precharge is recorded" {
  (condition, ticks, fault) = each(
    (healthy(5), 500, Fault.precharge_timeout),
    (healthy(65_535), 1, Fault.weak_cell),
    (Condition { ..healthy(5), ambient_celsius: 60 }, 1, Fault.temperature),
  )
  var battery = even_pack(16, 50)
  battery.set_bus_leak(1_000)
  battery.set_condition(0, condition)
  battery.connect()
  battery.run(6s)
  expect battery.events_from(2) == [(ticks, :faulted(fault, none))]
}

test "an offence that's cut off by the switches has no end, and the next has its own start" {
  var battery = pack_with_tolerance(200, 0)
  offence = Offence {
    requested: 20_001,
    limit: 20_000,
    cause: Cause { index: 0, reason: :full_rating },
  }

  for _ in 0..2 {
    battery.request_current(20_001)
    battery.tick()
    battery.set_tolerance(battery.monitor.tolerance)  // The same offence goes on.
    battery.tick()
    battery.request_current(0)
    battery.disconnect()
    battery.connect()
    battery.tick()
  }

  expect battery.events_from(3)[..5] == [
    (301, :offence_began(offence)),
    (302, :disconnected),
    (302, :precharge_began),
    (303, :switch_closed),
    (304, :offence_began(offence)),
  ]
}

test "an offence begins or ends before a temperature fault in the same tick, which has no cause" {
  offence = Offence {
    requested: 500_000,
    limit: 0,
    cause: Cause { index: 1, reason: :temperature },
  }

  (first, second, kind) =
    each((0, 500_000, Kind.offence_began(offence)), (500_000, 0, Kind.offence_ended))
  var battery = pack_with_tolerance(200, 0)
  battery.request_current(i32(first))
  battery.tick()
  battery.request_current(i32(second))
  battery.set_condition(1, Condition { ..healthy(5), ambient_celsius: 60 })
  battery.run(1s)
  expect battery.events_from(3).last_items(2) == [(302, kind), (302, :faulted(:temperature, none))]
}

test "a trip records the limit as its tick began, though the tick lowers it" {
  var battery = connected_pack([healthy_cell(1_000, 5, 50), healthy_cell(1_000, 100, 3)])
  battery.set_condition(1, Condition { ..healthy(100), leak_milliamps: 65_535 })
  battery.set_tolerance(Tolerance { grace: 2, margin: 0 })
  battery.request_current(-2_000)
  var offences = List<Offence>()
  for _ in 0..2 {
    cause = Cause { index: 1, reason: :voltage_or_charge }
    offences.push(Offence { requested: -2_000, limit: u32(battery.discharge_limit()), cause })
    battery.tick()
  }

  expect offences[0].limit > offences[1].limit > battery.cells[1].discharge_limit()
  expect battery.events_from(3) == [
    (301, :offence_began(offences[0])),
    (302, :faulted(:tripped(:discharging, 302), offences[1])),
  ]
}
