// A caller sets a cell's capacity, and the readings and the limits follow.
import tasks
import server/scenarios { close, write_bytes }
import /test/replies { Causes, Event, Reading, Status }
import /test/requests { framed }
import ./client {
  advance, call, connect, hold_current, read_causes, read_cells, read_events, read_kinds,
  request_current, set_capacity, set_condition, with_connected_pack, with_server,
}

test "a worn cell is fuller, is bled, and sets both limits" with scenarios {
  with_server([], () => {
    var expected = read_cells("a")
    expect expected[3] is Reading {
      capacity_mah: 21_732,
      resistance: 7,
      charge: 41_464_656_000,
      voltage: 3_820_000,
      ..,
    }

    expect set_capacity("a", 3, 14_000)
      is Status { switches: :open, ticks: 0, voltage: 61_056_040, .. }
    expected[3] = Reading {
      ..expected[3],
      capacity_mah: 14_000,
      voltage: 4_022_711,
      is_bleeding: true,
    }

    expect read_cells("a") == expected and expected.count(it => it.is_bleeding) == 1
    expect read_events("a", 0).is_empty()

    _ = connect("a")
    expect advance("a", 300)
      is Status { switches: :connected, charge_limit: 14_000, discharge_limit: 28_000, .. }
    expect read_causes("a") is Causes { charge: (3, 1), discharge: (3, 1), .. }
  })
}

test "firmware that ignores a worn cell's limit trips, and mending it leaves the trip"
    with scenarios {
  with_connected_pack(() => {
    _ = request_current("a", -36_000)
    expect set_capacity("rig", 3, 14_000)
      is Status { switches: :connected, requested: -36_000, current: -28_000, .. }
    expect advance("a", 199).switches is :connected
    expect read_causes("a").count == 199
    expect advance("a", 1).fault == 5
    events = [
      Event { number: 3, ticks: 301, kind: 7, offence: (-36_000, 28_000, 3, 1) },
      Event { number: 4, ticks: 500, kind: 5, fault: 5, offence: (-36_000, 28_000, 3, 1) },
    ]
    expect read_events("rig", 3) == events

    expect set_capacity("rig", 3, 20_000).fault == 5
    expect read_events("rig", 3) == events
    expect read_cells("rig")[3].voltage == 3_850_074
  })
}

test "a cell that's worn until it's nearly full limits charging by its voltage" with scenarios {
  with_server([], () => {
    _ = set_capacity("a", 3, 12_000)
    _ = advance("a", 100)
    expect read_cells("a")[3] is Reading { charge: 41_464_556_000, bled: 100_000, .. }
    _ = connect("a")
    expect advance("a", 300) is Status { charge_limit: 5_741, discharge_limit: 24_000, .. }
    expect read_causes("a") is Causes { charge: (3, 3), discharge: (3, 1), .. }
  })
}

test "a larger cell is emptier, and the inverter's side follows at once" with scenarios {
  with_connected_pack(() => {
    expect set_capacity("a", 3, 100_000) is Status {
      switches: :connected,
      voltage: 60_463_594,
      bus_voltage: 60_463_594,
      charge_limit: 18_321,
      discharge_limit: 36_642,
      ..,
    }

    expect read_cells("a")[3] is Reading { voltage: 3_430_354, charge: 41_464_050_640, .. }
  })
}

test "a cell that grows until it rests under its floor trips firmware that keeps drawing"
    with scenarios {
  with_server(["--charge", "6"], () => {
    _ = connect("a")
    _ = advance("a", 300)
    expect request_current("a", -5_000) is Status { current: -5_000, discharge_limit: 16_653, .. }
    expect set_capacity("a", 3, 100_000) is Status { current: 0, discharge_limit: 0, .. }
    expect read_cells("a")[3].voltage == 2_995_570

    expect advance("a", 200).fault == 5
    expect read_events("a", 3) == [
      Event { number: 3, ticks: 301, kind: 7, offence: (-5_000, 0, 3, 3) },
      Event { number: 4, ticks: 500, kind: 5, fault: 5, offence: (-5_000, 0, 3, 3) },
    ]
  })
}

test "a drained cell can be worn to less than it began with, and keeps its heat" with scenarios {
  with_connected_pack(() => {
    _ = hold_current(-30_000, 60_000)
    _ = request_current("a", 0)
    expect set_capacity("a", 3, 8_000)
      is Status { charge_limit: 8_000, discharge_limit: 16_000, .. }
    expect read_cells("a")[3] is Reading {
      voltage: 4_014_723,
      millidegrees: 38_563,
      charge: 23_464_050_640,
      initial_charge: 41_464_656_000,
      ..,
    }

    expect set_condition("a", 3, milliohms: 400)
      is Status { charge_limit: 463, discharge_limit: 2_536, .. }
    expect read_cells("a")[3].capacity_mah == 8_000
  })
}

test "a cell that isn't there, or a capacity outside the range, is refused" with scenarios {
  with_server([], () => {
    start = read_cells("a")
    expect call("a", requests.set_capacity(16, 20_000)) == [5]
    for capacity_mah in [0, 999, 100_001, 4_294_967_295] {
      expect call("a", requests.set_capacity(3, u32(capacity_mah))) == [5]
    }

    expect read_cells("a") == start

    too_long = write_bytes("a", framed(requests.set_capacity(3, 100_001) + [0]), 1s)
    expect too_long.bytes() == [0, 1, 1] and too_long.is_closed()
  })
}

test "a capacity with no room for the cell's charge is refused" with scenarios {
  with_server([], () => {
    start = read_cells("a")
    expect call("a", requests.set_capacity(3, each(u32(1_000), u32(11_517)))) == [5]
    expect read_cells("a") == start

    _ = set_capacity("a", 3, 11_518)
    expect read_cells("a")[3] is Reading { capacity_mah: 11_518, voltage: 4_199_996, .. }
  })
}

test "wear leaves a precharge and the count alone, and outlasts its caller" with scenarios {
  with_server([], () => {
    _ = connect("a")
    before = advance("a", 100)
    during = set_capacity("rig", 3, 14_000)
    expect during.switches is :precharging and during.bus_voltage == before.bus_voltage
    close("rig")
    expect advance("a", 200) is Status { switches: :connected, discharge_limit: 28_000, .. }

    _ = hold_current(-36_000, 150)
    expect set_capacity("b", 3, 21_732).current == -36_000
    expect read_causes("a").count == 150 and read_kinds("a") == [1, 2, 7]
    _ = advance("a", 1)
    expect read_causes("a").count == 149 and read_kinds("a") == [1, 2, 7, 8]
  })
}

test "callers who wear cells during a charge each get their own, or a refusal" with scenarios {
  with_connected_pack(() => {
    _ = request_current("a", 10_000)
    (_, _, tight) = simulate(
      only: [],
      () => tasks.all(
        () => advance("a", 1_001),
        () => set_capacity("b", 4, 15_000),
        // This fits only until the charge begins.
        () => call("c", requests.set_capacity(3, 11_518)),
      ),
    )

    readings = read_cells("a")
    expect readings[4].capacity_mah == 15_000
    expect readings[3].capacity_mah == if tight == [5] { 21_732 } else { 11_518 }
    expect readings.all(it => it.charge <= it.capacity_mah * 3_600_000 and it.voltage <= 4_200_000)
  })
}
