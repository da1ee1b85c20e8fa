// Starts the built server with the longest string, and calls it. A script begins in an empty
// folder, with the program in PROGRAM and a free port in PORT.
import error
import exec
import net
import settings

pub const cell_count = 255
pub const status_size = 51
pub const event_size = 28

pub fn send(caller: net.Conn, request: [u8]) {
  caller.add(concat([u16(request.size).be_bytes(), request]))
}

// Returns the body of the next reply.
pub fn receive_any(caller: net.Conn) -> List<u8> {
  var frame = List<u8>()
  loop {
    frame.extend(caller.next() else panic("the server hung up"))
    if frame.be16(0) is some(size) and frame.size == size + 2 { break }
  }

  copy frame[2..]
}

// Returns the body of a reply that has to be a success.
pub fn receive(caller: net.Conn) -> List<u8> {
  body = receive_any(caller)
  if body[0] != 0 { panic("refused with code {body[0]}") }
  body
}

pub fn call(caller: net.Conn, request: [u8]) -> List<u8> {
  send(caller, request)
  receive(caller)
}

pub fn u32_at(body: [u8], at: Int) -> Int { Int(body.be32(at) else panic("the reply is short")) }
pub fn u64_at(body: [u8], at: Int) -> Int { Int(body.be64(at) else panic("the reply is short")) }

pub fn with_server(
  speed: Int,
  limits: List<exec.ResourceLimit>,
  check: fn(net.Port) fails error.Error,
  variables: List<exec.EnvVar> = [],
) {
  program = Env.get("PROGRAM") else panic("PROGRAM isn't set")
  port = settings.port("PORT") else panic("PORT isn't set")
  command = exec.any_program(program, [
    "--listen=127.0.0.1:{port}",
    "--cells={cell_count}",
    "--charge=90",
    "--speed={speed}",
  ])
  start = exec.Start { output: :pipe, error: :inherit, limits, settings: variables }
  :started(server) = exec.start(command, start) else panic("the server didn't start")
  if Exec.stream(server, :output)?.next() is none { panic("the server didn't start") }

  check(port)
  if exec.stop(server, :term, 10s) is not :exited(0) { panic("the server didn't stop cleanly") }
}
