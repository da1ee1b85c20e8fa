// Starts the built server with the longest string, and calls it. A script begins in an empty
// folder, with the program in PROGRAM and a free port in PORT.
import exec
import net
import settings
import ./replies { Event, Status }
import ./requests

pub const cell_count = 255
pub const longest_ticks = 65_535
pub const longest_advance: List<u8> = requests.advance(longest_ticks)

// `take_control` advances this far, which is time enough for the precharge.
pub const connecting_ticks = 500

pub fn with_server<E>(
  check: fn(net.Port) fails E,
  speed: Int = 0,
  limits: List<exec.ResourceLimit> = [],
  variables: List<exec.EnvVar> = [],
) {
  program = Env.get("PROGRAM") else panic("PROGRAM isn't set")
  port = settings.port("PORT") else panic("PORT isn't set")
  command = exec.any_program(program, [
    "--listen=127.0.0.1:{port}",
    "--cells={cell_count}",
    "--charge=90",
    "--speed={speed}",
  ])
  start = exec.Start { output: :pipe, error: :inherit, limits, settings: variables }
  :started(server) = exec.start(command, start) else panic("the server didn't start")
  if Exec.stream(server, :output)?.next() is none { panic("the server didn't start") }

  check(port)
  if exec.stop(server, :term, 10s) is not :exited(0) { panic("the server didn't stop cleanly") }
}

pub fn dial(port: net.Port) -> net.Conn { net.connect("127.0.0.1", port) }

pub fn dial_many(port: net.Port, count: Size) -> List<net.Conn> {
  var callers = List<net.Conn>()
  for _ in 0..count { callers.push(dial(port)) }
  callers
}

pub fn send(caller: net.Conn, request: [u8]) { caller.add(requests.framed(request)) }

// Returns the body of the next reply, which may be a refusal.
pub fn receive(caller: net.Conn) -> List<u8> {
  var frame = List<u8>()
  loop {
    frame.extend(caller.next() else panic("the server hung up"))
    if frame.be16(0) is some(size) and frame.size == size + 2 { break }
  }

  copy frame[2..]
}

pub fn call(caller: net.Conn, request: [u8]) -> List<u8> {
  send(caller, request)
  receive(caller)
}

// The request has to succeed.
pub fn call_for_status(caller: net.Conn, request: [u8]) -> Status {
  replies.parse_status(call(caller, request))
}

pub fn read_status(caller: net.Conn) -> Status { call_for_status(caller, requests.read_status) }

// Returns every kept event, and checks that there are no gaps.
pub fn read_record(caller: net.Conn) -> List<Event> {
  var events = List<Event>(), next = 0
  loop {
    page = replies.parse_events(call(caller, requests.read_events(u64(next))))
    if page.is_empty() { return events }
    for event in page {
      if next > 0 and event.number != next { panic("the record has a gap") }
      next = event.number + 1
      events.push(event)
    }
  }
}

// Returns a new caller who controls the pack, with its main switch closed.
pub fn take_control(port: net.Port) -> net.Conn {
  inverter = dial(port)
  _ = call_for_status(inverter, requests.connect)
  status = call_for_status(inverter, requests.advance(connecting_ticks))
  if status.switches is not :connected { panic("the pack didn't connect") }
  inverter
}
