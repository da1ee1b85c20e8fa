// The pack's time moves with the clock or by an advance, and in no other way.
import tasks
import server/scenarios { close, wait }
import /test/requests
import ./client {
  advance, call, connect, read_cells, read_status, with_running_server, with_server,
}

test "the pack connects by itself in real time" with scenarios {
  with_running_server([], () => {
    _ = connect("a")
    wait(2s)
    expect read_status("a").switches is :precharging
    wait(1s)
    expect read_status("a").switches is :connected
  })
}

test "simulated time keeps pace with the speed" with scenarios {
  speed = each(0, 1, 60)
  with_running_server(["--speed", "{speed}"], () => {
    first = read_status("a").ticks
    wait(4_900ms)  // The call took the other 100 ms.

    // A reading is up to one wake of the clock behind.
    expect (read_status("a").ticks - first - 500 * speed).abs() <= speed
  })
}

test "callers who advance at once lose no tick" with scenarios {
  with_server(["--cells", "2"], () => {
    _ = simulate(only: [], () => tasks.map_index(3, i => advance("caller-{i}", 1_001)))
    expect read_status("a").ticks == 3_003
    expect advance("a", 0).ticks == 3_003
  })
}

fn read_books(connection: Str) -> List<(Int, Int, Int)> {
  read_cells(connection).map(it => (it.charge, it.bled, it.leaked))
}

test "no request but an advance moves time or charge" with scenarios {
  others = requests.samples.filter(it => it != requests.advance(1))
  with_server(["--charge", "90"], () => {
    _ = connect("a")
    _ = advance("a", 300)
    books = read_books("a")

    // The samples end with a disconnect, so the last request starts a precharge.
    for request in others + [requests.connect] {
      expect call("a", request)[0] == 0
      expect read_books("a") == books and read_status("a").ticks == 300
    }

    close("a")
    wait(1s)
    expect read_books("b") == books and read_status("b").ticks == 300
  })
}
