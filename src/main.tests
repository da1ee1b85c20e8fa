// These tests run the real main on a simulated network and clock. They write and read the bytes
// themselves, as README.md lays them out.
import tasks
import server/scenarios { checkpoint, close, send_sigterm, wait, write_bytes }
import /test/replies { Reading, Status }
import /test/requests { framed }
import ./scenes/client {
  advance, call, call_for_status, connect, disconnect, read_cells, read_status, request_current,
  set_condition, with_running_server, with_server,
}

test "a caller polls the cells" with scenarios {
  with_server(["--cells", "4"], () => {
    readings = read_cells("a")
    expect readings.size == 4
    for reading in readings {
      expect 3_780_000 <= reading.voltage <= 3_820_000
      expect 18_000 <= reading.capacity_mah <= 22_000
      expect 20_000 <= reading.millidegrees <= 30_000
      expect 4 <= reading.resistance <= 8
      expect 47 <= reading.charge / (reading.capacity_mah * 36_000) <= 53
    }
  })
}

test "the options pick the cells, and a restart gives the same ones" with scenarios {
  with_server(["--cells", "3", "--charge", "20", "--seed", "7"], () => {
    first = read_cells("a")
    expect first.map(it => it.charge) == factory.build_pack(3, 20, 7).cells.map(it => it.charge)
    _ = connect("a")
    _ = advance("a", 300)
    scenarios.kill()
    scenarios.start([
      "--listen", "127.0.0.1:8090", "--speed=0", "--cells=3", "--charge=20", "--seed=7",
    ])
    expect read_cells("b") == first
  })
}

test "a caller precharges, connects and disconnects" with scenarios {
  with_server([], () => {
    start = read_status("a")
    expect start is Status { switches: :open, fault: 0, ticks: 0, bus_voltage: 0, current: 0, .. }

    begun = connect("a")
    expect begun.switches is :precharging and -1_220 <= begun.current <= -1_210
    halfway = advance("a", 100)
    expect halfway.switches is :precharging and halfway.ticks == 100
    expect halfway.bus_voltage * 100 / halfway.voltage == 86
    _ = read_cells("a")

    done = advance("a", 200)
    expect done.switches is :connected and done.bus_voltage == done.voltage
    expect disconnect("a") is Status { switches: :open, fault: 0, .. }
  })
}

test "a caller draws and supplies current, and is held to the limits" with scenarios {
  with_server([], () => {
    _ = connect("a")
    ready = advance("a", 300)
    smallest = read_cells("a").map(it => it.capacity_mah).min() else panic("there are cells")
    expect ready.charge_limit == smallest and ready.discharge_limit == 2 * smallest

    drawing = request_current("a", -10_000)
    expect drawing.current == -10_000 and drawing.voltage < ready.voltage
    expect advance("a", 100).discharged == ready.discharged + 10_000_000

    greedy = request_current("a", 500_000)
    expect greedy.requested == 500_000 and greedy.current == smallest
    expect advance("a", 100).charged == smallest * 1_000
    _ = read_cells("a")

    expect disconnect("a") is Status { current: 0, requested: 0, charge_limit: 0, .. }
  })
}

test "a caller makes one cell fail, and the inverter sees the limits fall" with scenarios {
  with_server([], () => {
    _ = connect("inverter")
    _ = advance("rig", 300)

    failing = set_condition("rig", 3, milliohms: 512, celsius: -5, leak_milliamps: 258)
    expect failing.charge_limit == 0 and 1_500 < failing.discharge_limit < 1_610
    _ = advance("rig", 100)
    expect read_cells("inverter")[3]
      is Reading { resistance: 512, millidegrees: -5_000, leaked: 258_000, .. }

    _ = set_condition("rig", 3, milliohms: 5, celsius: 70)
    expect advance("rig", 1) is Status { switches: :open, fault: 3, .. }
  })
}

test "a nearly full pack balances itself with nobody connected" with scenarios {
  with_server(["--charge", "90"], () => {
    _ = advance("a", 1_000)
    readings = read_cells("a")
    expect readings.any(it => it.is_bleeding)
    expect readings.min_by(it => it.voltage)?.is_bleeding == false
    for it in readings {
      expect it.bled == if it.is_bleeding { 1_000_000 } else { 0 }
    }
  })
}

fn read_books(connection: Str) -> List<(Int, Int, Int)> {
  read_cells(connection).map(it => (it.charge, it.bled, it.leaked))
}

test "no request but an advance moves time or charge" with scenarios {
  others = requests.samples.filter(it => it != requests.advance(1))
  with_server(["--charge", "90"], () => {
    _ = connect("a")
    _ = advance("a", 300)
    books = read_books("a")

    // The samples end with a disconnect, so the last request starts a precharge.
    for request in others + [requests.connect] {
      expect call("a", request)[0] == 0
      expect read_books("a") == books and read_status("a").ticks == 300
    }

    close("a")
    wait(1s)
    expect read_books("b") == books and read_status("b").ticks == 300
  })
}

test "a failed precharge says why" with scenarios {
  (failure, fault) =
    each((requests.set_bus_leak(256), 1), (requests.set_condition(0, milliohms: 65_535), 2))
  with_server([], () => {
    _ = call_for_status("a", failure)
    _ = connect("a")
    status = advance("a", 500)
    expect status.switches is :open and status.fault == fault
  })
}

test "a cell that isn't there, or no resistance, is refused" with scenarios {
  with_server([], () => {
    _ = connect("a")
    expect call("a", requests.set_condition(16, milliohms: 5)) == [5]
    expect call("a", requests.set_condition(15, milliohms: 0)) == [5]
    expect read_status("a").switches is :precharging

    too_long = requests.set_condition(15, milliohms: 0) + [0]
    expect call("a", too_long) == [1]
  })
}

test "callers who advance at once lose no tick" with scenarios {
  with_server(["--cells", "2"], () => {
    _ = simulate(only: [], () => tasks.map_index(3, i => advance("caller-{i}", 1_001)))
    expect read_status("a").ticks == 3_003
    expect advance("a", 0).ticks == 3_003
  })
}

test "the pack connects by itself in real time" with scenarios {
  with_running_server([], () => {
    _ = connect("a")
    wait(2s)
    expect read_status("a").switches is :precharging
    wait(1s)
    expect read_status("a").switches is :connected
  })
}

test "simulated time keeps pace with the speed" with scenarios {
  speed = each(0, 1, 60)
  with_running_server(["--speed", "{speed}"], () => {
    first = read_status("a").ticks
    wait(4_900ms)  // The call took the other 100 ms.

    // A reading is up to one wake of the clock behind.
    expect (read_status("a").ticks - first - 500 * speed).abs() <= speed
  })
}

test "a frame may arrive in pieces, or together with the next" with scenarios {
  with_server(["--cells", "1"], () => {
    poll = framed(requests.read_cells)
    whole = write_bytes("a", poll, 1s).bytes()
    expect write_bytes("b", poll[..1], 1s).bytes().is_empty()
    expect write_bytes("b", concat([poll[1..], poll]), 1s).bytes() == whole + whole
  })
}

test "a malformed frame closes the connection" with scenarios {
  frames: List<List<u8>> = [
    framed([]),
    framed([0xff]),  // There's no such opcode.
    framed(requests.read_cells + [0]),
    framed(requests.advance(0)[..2]),
    [0, 17],  // These two are sizes that no request has.
    [0xff, 0xff],
    [0x16, 0x03, 0x01, 0, 1, 0x02],  // This is TLS, but isn't how a client begins.
    concat(["hello there\r\n"]),
  ]
  with_server([], () => {
    for index, frame in frames {
      reply = write_bytes("caller-{index}", frame, 1s)
      expect reply.bytes() == [0, 1, 1]
      expect reply.is_closed()
    }
  })
}

test "a shutdown doesn't wait for an idle caller" with scenarios {
  with_running_server([], () => {
    _ = read_cells("a")
    since = checkpoint()
    send_sigterm()
    expect since.exit_codes() == [0]
    expect checkpoint().at - since.at < 1000
  })
}
