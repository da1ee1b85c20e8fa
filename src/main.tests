// These tests are scenes, which run the real main on a simulated network and clock. Start here for
// a pack's ordinary use. scenes/ has the client that they share, and a file for each other subject.
import server/scenarios { checkpoint, run_command, send_sigterm }
import /test/replies { Causes, Event, Reading, Status }
import /test/requests
import ./scenes/client {
  advance, call_for_status, connect, disconnect, hold_current, read_causes, read_cells, read_events,
  read_status, request_current, reset, set_capacity, set_condition, set_tolerance,
  with_connected_pack, with_running_server, with_server,
}

// ## Using the pack

test "a caller polls the cells" with scenarios {
  with_server(["--cells", "4"], () => {
    readings = read_cells("a")
    expect readings.size == 4
    for reading in readings {
      expect 3_780_000 <= reading.voltage <= 3_820_000
      expect 18_000 <= reading.capacity_mah <= 22_000
      expect 20_000 <= reading.millidegrees <= 30_000
      expect 4 <= reading.resistance <= 8
      expect 47 <= reading.charge / (reading.capacity_mah * 36_000) <= 53
    }
  })
}

test "a caller precharges, connects and disconnects" with scenarios {
  with_server([], () => {
    start = read_status("a")
    expect start is Status { switches: :open, fault: 0, ticks: 0, bus_voltage: 0, current: 0, .. }

    begun = connect("a")
    expect begun.switches is :precharging and -1_220 <= begun.current <= -1_210
    halfway = advance("a", 100)
    expect halfway.switches is :precharging and halfway.ticks == 100
    expect halfway.bus_voltage * 100 / halfway.voltage == 86
    _ = read_cells("a")

    done = advance("a", 200)
    expect done.switches is :connected and done.bus_voltage == done.voltage
    expect disconnect("a") is Status { switches: :open, fault: 0, .. }
  })
}

test "a caller draws and supplies current, and is held to the limits" with scenarios {
  with_server([], () => {
    _ = connect("a")
    ready = advance("a", 300)
    smallest = read_cells("a").map(it => it.capacity_mah).min() else panic("there are cells")
    expect ready.charge_limit == smallest and ready.discharge_limit == 2 * smallest

    drawing = request_current("a", -10_000)
    expect drawing.current == -10_000 and drawing.voltage < ready.voltage
    expect advance("a", 100).discharged == ready.discharged + 10_000_000

    greedy = request_current("a", 500_000)
    expect greedy.requested == 500_000 and greedy.current == smallest
    expect advance("a", 100).charged == smallest * 1_000
    _ = read_cells("a")

    expect disconnect("a") is Status { current: 0, requested: 0, charge_limit: 0, .. }
  })
}

test "a nearly full pack balances itself with nobody connected" with scenarios {
  with_server(["--charge", "90"], () => {
    _ = advance("a", 1_000)
    readings = read_cells("a")
    expect readings.any(it => it.is_bleeding)
    expect readings.min_by(it => it.voltage)?.is_bleeding == false
    for it in readings {
      expect it.bled == if it.is_bleeding { 1_000_000 } else { 0 }
    }
  })
}

// ## Making it fail

test "a caller makes one cell fail, and the inverter sees the limits fall" with scenarios {
  with_server([], () => {
    _ = connect("inverter")
    _ = advance("rig", 300)

    failing = set_condition("rig", 3, milliohms: 512, celsius: -5, leak_milliamps: 258)
    expect failing.charge_limit == 0 and 1_500 < failing.discharge_limit < 1_610
    _ = advance("rig", 100)
    expect read_cells("inverter")[3]
      is Reading { resistance: 512, millidegrees: -5_000, leaked: 258_000, .. }

    _ = set_condition("rig", 3, milliohms: 5, celsius: 70)
    expect advance("rig", 1) is Status { switches: :open, fault: 3, .. }
  })
}

test "README.md's example trips the pack, and the record blames the failing cell" with scenarios {
  with_server([], () => {
    expect connect("a") is Status { switches: :precharging, current: -1_215, .. }
    expect advance("a", 300) is Status { switches: :connected, discharge_limit: 36_642, .. }
    expect request_current("a", -30_000).current == -30_000
    expect set_condition("a", 3, milliohms: 400).current == -2_049
    expect advance("a", 200) is Status { switches: :open, fault: 5, .. }
    expect read_events("a", 0) == [
      Event { number: 1, ticks: 0, kind: 1 },
      Event { number: 2, ticks: 257, kind: 2 },
      Event { number: 3, ticks: 301, kind: 7, offence: (-30_000, 2_049, 3, 3) },
      Event { number: 4, ticks: 500, kind: 5, fault: 5, offence: (-30_000, 2_049, 3, 3) },
    ]
  })
}

test "a failed precharge says why" with scenarios {
  (failure, fault) =
    each((requests.set_bus_leak(256), 1), (requests.set_condition(0, milliohms: 65_535), 2))
  with_server([], () => {
    _ = call_for_status("a", failure)
    _ = connect("a")
    status = advance("a", 500)
    expect status.switches is :open and status.fault == fault
  })
}

test "a cell that has leaked until it's empty can't supply a precharge, even once it's mended"
    with scenarios {
  with_server(["--charge", "5"], () => {
    _ = set_condition("a", 3, milliohms: 6, leak_milliamps: 65_535)
    _ = advance("a", 30_000)
    _ = set_condition("a", 3, milliohms: 6)
    expect read_cells("a")[3]
      is Reading { charge: 0, voltage: 2_800_000, leaked: 6_258_816_000, .. }

    _ = connect("a")
    expect advance("a", 1) is Status { switches: :open, fault: 2, discharged: 0, .. }
    expect reset("a").fault == 2
  })
}

// ## Starting and stopping

test "the options pick the cells, and a restart gives the same ones" with scenarios {
  with_server(["--cells", "3", "--charge", "20", "--seed", "7"], () => {
    first = read_cells("a")
    expect first.map(it => it.charge) == factory.build_pack(3, 20, 7).cells.map(it => it.charge)
    _ = connect("a")
    _ = advance("a", 300)
    scenarios.kill()
    scenarios.start([
      "--listen", "127.0.0.1:8090", "--speed=0", "--cells=3", "--charge=20", "--seed=7",
    ])
    expect read_cells("b") == first
  })
}

test "a restart clears a trip and the record, restores the tolerance, and undoes wear"
    with scenarios {
  with_connected_pack(() => {
    _ = set_tolerance("a", grace: 1, margin: 0)
    _ = set_capacity("a", 3, 14_000)
    expect hold_current(14_001, 1).fault == 4

    scenarios.start([])  // It keeps its options.
    expect read_status("b") is Status { ticks: 0, fault: 0, .. }
    expect read_causes("b") is Causes { grace: 200, margin: 1_000, .. }
    expect read_events("b", 0).is_empty() and read_cells("b")[3].capacity_mah == 21_732
    _ = connect("b")
    expect read_events("b", 0) == [Event { number: 1, ticks: 0, kind: 1 }]
  })
}

test "a bad or missing option ends the program with exit code 2" with scenarios {
  scenarios.run(main, autostart: false, () => {
    for option in ["--cells 0", "--cells 256", "--charge 101", "--speed 1001"] {
      expect run_command("--listen 127.0.0.1:8090 {option}").exit_code == 2
    }

    expect run_command("").exit_code == 2
  })
}

test "a second server on the same port ends with exit code 1, and the first carries on"
    with scenarios {
  with_server([], () => {
    expect run_command("--listen 127.0.0.1:8090").exit_code == 1
    expect read_status("a").switches is :open
  })
}

test "a shutdown doesn't wait for an idle caller" with scenarios {
  with_running_server([], () => {
    _ = read_cells("a")
    since = checkpoint()
    send_sigterm()
    expect since.exit_codes() == [0]
    expect checkpoint().at - since.at < 1000
  })
}
