// Firmware that ignores the limits trips the pack, and the record says why.
import tasks
import server/scenarios { close, wait }
import /test/replies { Causes, Event, Status }
import /test/requests
import ./client {
  advance, call, connect, disconnect, hold_current, read_causes, read_events, read_kinds,
  request_current, reset, set_condition, set_tolerance, with_connected_pack, with_running_server,
  with_server,
}

// ## The trip

test "firmware that draws far too much trips the pack after 200 ticks" with scenarios {
  with_connected_pack(() => {
    expect hold_current(-500_000, 199) is Status { switches: :connected, current: -36_642, .. }
    expect read_causes("a").count == 199
    expect advance("a", 1)
      is Status { switches: :open, fault: 5, current: 0, discharged: 73_889_360, .. }
    expect read_events("rig", 0) == greedy_run()
  })
}

test "one long advance leaves the same record of a trip" with scenarios {
  with_connected_pack(() => {
    expect hold_current(-500_000, 5_000).discharged == 73_889_360
    expect read_events("rig", 0) == greedy_run()
    expect read_events("rig", 0) == greedy_run()  // Reading removes nothing.
  })
}

fn greedy_run() -> List<Event> {
  [
    Event { number: 1, ticks: 0, kind: 1 },
    Event { number: 2, ticks: 257, kind: 2 },
    Event { number: 3, ticks: 301, kind: 7, offence: (-500_000, 36_642, 4, 1) },
    Event { number: 4, ticks: 500, kind: 5, fault: 5, offence: (-500_000, 36_642, 4, 1) },
  ]
}

test "offences in both directions add up, and the last one names the fault" with scenarios {
  with_connected_pack(() => {
    _ = hold_current(500_000, 150)
    _ = hold_current(0, 50)
    expect hold_current(-500_000, 99).switches is :connected
    expect read_causes("a").count == 199
    expect advance("a", 1).fault == 5
    expect read_events("rig", 3) == [
      Event { number: 3, ticks: 301, kind: 7, offence: (500_000, 18_321, 4, 1) },
      Event { number: 4, ticks: 451, kind: 8 },
      Event { number: 5, ticks: 501, kind: 7, offence: (-500_000, 36_642, 4, 1) },
      Event { number: 6, ticks: 600, kind: 5, fault: 5, offence: (-500_000, 36_642, 4, 1) },
    ]
  })
}

test "a request may be over its limit by the margin, and no more" with scenarios {
  with_connected_pack(() => {
    _ = set_tolerance("rig", grace: 1, margin: 1_000)
    expect hold_current(19_321, 100).switches is :connected
    expect read_causes("a") is Causes { count: 0, grace: 1, margin: 1_000, .. }
    expect read_events("rig", 3).is_empty()

    expect hold_current(19_322, 1) is Status { switches: :open, fault: 4, charged: 18_504_210, .. }
    expect read_events("rig", 3) == [
      Event { number: 3, ticks: 401, kind: 7, offence: (19_322, 18_321, 4, 1) },
      Event { number: 4, ticks: 401, kind: 5, fault: 4, offence: (19_322, 18_321, 4, 1) },
    ]
  })
}

test "with a grace of 0, an offence is recorded but nothing trips" with scenarios {
  with_connected_pack(() => {
    _ = set_tolerance("rig", grace: 0, margin: 0)
    expect set_condition("rig", 5, milliohms: 6, celsius: 5).charge_limit == 9_926
    expect read_causes("rig") is Causes { charge: (5, 2), discharge: (4, 1), .. }
    expect hold_current(500_000, 6_000) is Status { switches: :connected, current: 11_135, .. }
    expect read_causes("rig") is Causes { count: 0, grace: 0, margin: 0, .. }
    expect read_events("rig", 3)
      == [Event { number: 3, ticks: 301, kind: 7, offence: (500_000, 9_926, 5, 2) }]
  })
}

// ## The latch

test "a trip lasts until a reset, which has to wait 1,000 ticks" with scenarios {
  with_connected_pack(() => {
    _ = hold_current(-500_000, 200)
    expect call("a", requests.connect) == [6] and call("b", requests.connect) == [6]
    expect call("a", requests.current(-1)) == [4] and call("b", requests.current(-1)) == [4]
    expect disconnect("a").fault == 5
    expect set_tolerance("a", grace: 0, margin: 0).fault == 5

    _ = advance("a", 999)
    expect call("a", requests.reset) == [6]
    _ = advance("a", 1)
    expect reset("a") is Status { switches: :open, fault: 0, .. }

    _ = connect("b")
    expect advance("b", 300) is Status { switches: :connected, requested: 0, .. }
    expect read_events("rig", 5) == [
      Event { number: 5, ticks: 1_500, kind: 6 },
      Event { number: 6, ticks: 1_500, kind: 1 },
      Event { number: 7, ticks: 1_751, kind: 2 },
    ]
  })
}

test "a trip outlasts its controller, and doesn't wear off" with scenarios {
  with_connected_pack(() => {
    tripped = hold_current(500_000, 200)
    close("a")
    wait(1s)
    later = advance("b", 5_000)
    expect later.fault == 4 and later.charged == tripped.charged
    expect call("b", requests.connect) == [6]
    expect reset("b").fault == 0
    expect read_kinds("b") == [1, 2, 7, 5, 6]
  })
}

test "with no trip on show, a reset changes nothing" with scenarios {
  with_connected_pack(() => {
    offending = hold_current(-500_000, 100)
    expect reset("b") == offending

    _ = set_condition("b", 3, milliohms: 5, celsius: 70)
    overheated = advance("b", 1)
    expect overheated.fault == 3 and reset("b") == overheated
    expect read_events("b", 4) == [Event { number: 4, ticks: 401, kind: 5, fault: 3 }]
  })
}

// ## The cause

test "the limits have causes only while the pack is connected" with scenarios {
  with_server([], () => {
    unconnected = Causes { charge: (0, 0), discharge: (0, 0), count: 0, grace: 200, margin: 1_000 }
    expect read_causes("rig") == unconnected
    _ = connect("a")
    expect read_causes("rig") == unconnected
    _ = advance("a", 300)
    expect read_causes("rig") == Causes { ..unconnected, charge: (4, 1), discharge: (4, 1) }
    _ = hold_current(-500_000, 200)
    expect read_causes("rig") == unconnected
  })
}

test "firmware that backs off in time from a failing cell isn't tripped" with scenarios {
  with_connected_pack(() => {
    _ = request_current("a", -30_000)
    expect set_condition("rig", 3, milliohms: 400)
      is Status { charge_limit: 950, discharge_limit: 2_049, .. }
    expect read_causes("rig") is Causes { charge: (3, 3), discharge: (3, 3), .. }

    _ = advance("a", 80)
    expect hold_current(-1_000, 30).switches is :connected
    expect read_causes("rig").count == 50
    expect read_events("rig", 3) == [
      Event { number: 3, ticks: 301, kind: 7, offence: (-30_000, 2_049, 3, 3) },
      Event { number: 4, ticks: 381, kind: 8 },
    ]
  })
}

// ## The record

test "the latest 1,000 events are kept, and read 100 at a time" with scenarios {
  with_server([], () => {
    for _ in 0..600 {
      _ = connect("a")
      _ = disconnect("a")
    }

    expect read_events("a", 0)
      == List.filled_by(100, i => Event { number: 201 + i, ticks: 0, kind: [1, 3][i % 2] })
    expect read_events("a", 1_150).size == 51
    _ = reset("a")
    expect read_events("a", 1_201).is_empty() and read_events("a", u64.max_value()).is_empty()
    expect read_causes("a")
      == Causes { charge: (0, 0), discharge: (0, 0), count: 0, grace: 200, margin: 1_000 }
  })
}

test "a trip in real time is recorded at its true tick" with scenarios {
  with_running_server(["--speed", each("1", "7")], () => {
    _ = connect("a")
    wait(3s)
    start = request_current("a", -500_000).ticks
    wait(3s)
    expect read_events("a", 3).map(it => (it.kind, it.ticks - start)) == [(7, 1), (5, 200)]
  })
}

test "callers who advance, reset and connect at once leave one event for each change"
    with scenarios {
  with_server(["--cells", "2"], () => {
    _ = connect("a")
    _ = advance("a", 300)
    _ = request_current("a", -500_000)
    codes = simulate(only: [], () => tasks.map_index(3, i => {
      _ = advance("caller-{i}", 1_200)
      _ = reset("caller-{i}")
      call("caller-{i}", requests.connect)[0]
    }))

    expect codes.sorted() == [0, 3, 3]
    _ = advance("a", 300)
    expect read_kinds("a") == [1, 2, 7, 5, 6, 1, 2] and read_events("a", 4)[0].ticks == 500
  })
}
