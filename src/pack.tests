fn even_pack(count: CellCount, percent: cell.Percent) -> Pack {
  Pack(List.filled(count, Cell(20_000, 5, percent)))
}

fn Pack.run(edit self, time: Duration) {
  for _ in 0..(time.ms() / units.tick_ms) { @tick() }
}

// ## Precharge

test "the main switch closes once the capacitor has filled, for a string of any length" {
  // A small current is rounded up by more, so a short string takes a little less time.
  (count, ticks) = each((1, 224), (16, 257), (255, 267))
  var battery = even_pack(count, 50)
  battery.connect()
  expect battery.current() == -(count * 3_800_000).ceil_div(50_000 + count * 5)

  while battery.switches is :precharging(_) {
    gap = battery.voltage() - battery.bus_voltage()
    expect gap > count * 19_000
    battery.tick()
  }

  expect battery.switches is :connected
  expect battery.ticks == ticks
  expect battery.bus_voltage() == battery.voltage()

  // The cells paid for what the capacitor holds.
  expect battery.discharged * 100 == battery.capacitor_voltage
  expect battery.cells.all(one => one.initial_charge - one.charge == battery.discharged)
}

test "asking again doesn't restart a precharge or open the main switch" {
  var battery = even_pack(4, 50)
  for _ in 0..4 {
    battery.connect()
    battery.run(1s)
  }

  battery.connect()
  expect battery.switches is :connected
}

test "the capacitor drains while the switches are open, and has to be filled again" {
  var battery = even_pack(4, 50)
  battery.connect()
  battery.run(3s)
  battery.disconnect()
  expect battery.bus_voltage() == battery.voltage()

  battery.run(5s)
  expect battery.bus_voltage() * 100 / battery.voltage() == 36
  battery.connect()
  battery.run(1s)
  expect battery.switches is :precharging(_)
  battery.run(2s)
  expect battery.switches is :connected
}

test "one empty cell stops the precharge before anything flows" {
  var battery = Pack([Cell(20_000, 5, 90), Cell(20_000, 5, 0)])
  battery.connect()
  battery.tick()
  expect battery.switches == :open(:weak_cell)
  expect battery.discharged == 0

  battery.disconnect()
  expect battery.switches == :open(:weak_cell)
}
