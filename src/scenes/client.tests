// The scenes' client. A scene runs the real main on a simulated network and clock, and names each
// connection, which opens when it's first used.
import server/scenarios { write_bytes }
import /src/main
import /test/replies { Causes, Event, Reading, Status }
import /test/requests { framed }

// ## Starting the server

pub fn with_running_server(options: [Str], scenario: fn()) {
  scenarios.run(main.main, settings: ["--listen", "127.0.0.1:8090"] + options, scenario)
}

// The pack's time moves only when the test advances it.
pub fn with_server(options: [Str], scenario: fn()) {
  with_running_server(["--speed", "0"] + options, scenario)
}

// Caller "a" controls the default pack, at tick 300.
pub fn with_connected_pack(scenario: fn()) {
  with_server([], () => {
    _ = connect("a")
    expect advance("a", 300) is Status { charge_limit: 18_321, discharge_limit: 36_642, .. }
    scenario()
  })
}

// ## Calls

// Sends one request on the named connection, and returns the body of the reply.
pub fn call(connection: Str, request: [u8]) -> List<u8> {
  reply = write_bytes(connection, framed(request), 1s).bytes()
  expect reply.be16(0) == u16(reply.size - 2)
  copy reply[2..]
}

// Sends the requests in one write, and returns the bodies of the replies.
pub fn call_together(connection: Str, batch: [List<u8>]) -> List<List<u8>> {
  frames = requests.framed_together(batch)
  replies.split_frames(write_bytes(connection, frames, 1s).bytes())
}

pub fn call_for_status(connection: Str, request: [u8]) -> Status {
  replies.parse_status(call(connection, request))
}

// ## Reads

pub fn read_status(connection: Str) -> Status { call_for_status(connection, requests.read_status) }

pub fn read_cells(connection: Str) -> List<Reading> {
  replies.parse_cells(call(connection, requests.read_cells))
}

pub fn read_causes(connection: Str) -> Causes {
  replies.parse_causes(call(connection, requests.read_causes))
}

pub fn read_events(connection: Str, from: u64) -> List<Event> {
  replies.parse_events(call(connection, requests.read_events(from)))
}

pub fn read_kinds(connection: Str) -> List<Int> { read_events(connection, 0).map(it => it.kind) }

// ## Changes, which have to succeed

pub fn connect(connection: Str) -> Status { call_for_status(connection, requests.connect) }

pub fn disconnect(connection: Str) -> Status { call_for_status(connection, requests.disconnect) }

pub fn reset(connection: Str) -> Status { call_for_status(connection, requests.reset) }

pub fn request_current(connection: Str, milliamps: i32) -> Status {
  call_for_status(connection, requests.current(milliamps))
}

pub fn advance(connection: Str, ticks: u16) -> Status {
  call_for_status(connection, requests.advance(ticks))
}

pub fn set_condition(
  connection: Str,
  index: u8,
  milliohms: u16,
  celsius: i8 = 25,
  leak_milliamps: u16 = 0,
) -> Status {
  call_for_status(connection, requests.set_condition(index, milliohms, celsius, leak_milliamps))
}

pub fn set_tolerance(connection: Str, grace: u16, margin: u16) -> Status {
  call_for_status(connection, requests.set_tolerance(grace, margin))
}

pub fn set_capacity(connection: Str, index: u8, capacity_mah: u32) -> Status {
  call_for_status(connection, requests.set_capacity(index, capacity_mah))
}

// Caller "a" requests the current, and then advances.
pub fn hold_current(milliamps: i32, ticks: u16) -> Status {
  _ = request_current("a", milliamps)
  advance("a", ticks)
}
