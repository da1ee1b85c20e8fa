// One caller controls the pack, until someone disconnects it or that caller goes away.
import tasks
import server/scenarios { close, wait, write_bytes }
import /test/replies { Event, Status }
import /test/requests
import ./client {
  advance, call, connect, disconnect, read_events, read_status, request_current, with_server,
}

// ## Taking control

test "of the callers who connect at once, just one gets the pack" with scenarios {
  with_server([], () => {
    codes =
      simulate(only: [], () => tasks.map_index(3, i => call("caller-{i}", requests.connect)[0]))
    expect codes.sorted() == [0, 3, 3]
  })
}

test "only the controller sets the current, and only once it's connected" with scenarios {
  with_server([], () => {
    expect call("a", requests.current(-1)) == [4]
    _ = connect("a")
    expect call("a", requests.current(-1)) == [4]
    _ = advance("a", 300)
    expect call("b", requests.current(-1)) == [3]
    expect read_status("a").current == 0
  })
}

test "anyone may open the switches, which frees the pack" with scenarios {
  with_server([], () => {
    _ = connect("a")
    expect call("b", requests.connect) == [3]
    expect connect("a").switches is :precharging
    expect disconnect("b").switches is :open
    expect connect("b").switches is :precharging
    expect call("a", requests.connect) == [3]
  })
}

test "an emergency stop wins a race with a request for current" with scenarios {
  with_server([], () => {
    _ = connect("a")
    _ = advance("a", 300)
    _ = simulate(
      only: [],
      () => tasks.all(() => call("a", requests.current(-9)), () => disconnect("b")),
    )
    expect read_status("a") is Status { switches: :open, current: 0, requested: 0, .. }
  })
}

test "a former controller has no hold on the next one's pack" with scenarios {
  with_server([], () => {
    _ = connect("former")
    _ = advance("former", 300)
    _ = request_current("former", 9_000)
    _ = disconnect("next")
    _ = connect("next")
    expect advance("next", 500) is Status { switches: :connected, requested: 0, .. }
    _ = request_current("next", -7)

    expect call("former", requests.current(9_000)) == [3]
    close("former")
    wait(1s)
    expect read_status("next") is Status { switches: :connected, current: -7, .. }
  })
}

// ## Going away

test "the switches open when the controller goes away, and not when a watcher does" with scenarios {
  with_server([], () => {
    _ = connect("inverter")
    expect advance("watcher", 300).switches is :connected
    close("watcher")
    wait(1s)
    expect read_status("inverter").switches is :connected

    match each(0..3) {
      0 => close("inverter")
      1 => _ = write_bytes("inverter", [0xff, 0xff], 1s)
      else => wait(61s)
    }

    expect read_status("newcomer").switches is :open
    expect read_events("newcomer", 3) == [Event { number: 3, ticks: 300, kind: 4 }]
  })
}

test "a controller who speaks once a minute keeps the pack" with scenarios {
  with_server([], () => {
    _ = connect("inverter")
    _ = advance("inverter", 300)
    for _ in 0..3 {
      wait(59s)
      expect request_current("inverter", -1).switches is :connected
    }
  })
}

test "a controller who stops partway through a frame or a precharge loses the pack" with scenarios {
  ticks = each(u16(100), u16(300))
  with_server([], () => {
    _ = connect("inverter")
    _ = advance("inverter", ticks)
    _ = write_bytes("inverter", [0, 5, 0x05], 1s)
    if each(true, false) {
      close("inverter")
      wait(1s)
    } else {
      wait(58s)
      expect read_status("watcher").switches is not :open
      wait(2s)
    }

    expect read_status("newcomer").switches is :open
  })
}
