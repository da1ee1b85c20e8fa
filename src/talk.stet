// Handles one connection: it reads each frame, carries out the request, and sends the reply.
import net
import shared_state
import tasks
import server/listener
import ./pacing
import ./protocol { Refusal, Request }
import ./state { CallerId, Shared }
import ./stray { is_stray }

pub const options: listener.Options = listener.Options {
  shutdown_timeout: 4s,
  files_per_connection: 0,
  memory_per_connection: 256 << 10,  // A session may hold 64 KB each of requests and replies.
  queues_new_callers: false,         // A newcomer may have come to open the switches.
  evict_when_full: :any_idle,        // This only lasts until a caller's first request has arrived.
  limits: tasks.Limits { cpu: :per_slice(10s), memory: 1 << 20 },

  // We serve no HTTP. This turns off the listener's own check for stray HTTP, TLS and STUN, which
  // would also catch some valid requests. `check_not_stray` does that job in its place.
  http: true,
}

// The cleanup runs however the connection ends.
unique type Session { caller: CallerId } cleanup leave(caller)

fn leave(caller: CallerId) {
  shared_state.change(Shared, (shared, _) => shared.leave(caller))
}

pub fn handle_connection(edit connection: listener.Connection) {
  session = Session { caller: shared_state.change(Shared, (shared, _) => shared.join()) }
  var frame = read_frame(edit connection)

  // This comes before any refusal, since a stray's first two bytes often read as too large a size.
  check_not_stray(connection, frame)

  // The caller's place is now its own, however slowly its later requests arrive.
  connection.evict_when_full = :never

  loop {
    {
      reply = answer(edit connection, session.caller, frame.request())
      connection.send(reply)
    } catch Refusal(refusal) {
      connection.send(protocol.refusal_frame(refusal))

      // The caller may be speaking some other protocol.
      if refusal is :malformed { return }
    }

    frame = read_frame(edit connection)
  }
}

// The body is none if the size is more than any request has. It may never come, so it isn't read.
type Frame { size: u16, body: List<u8>? }

fn read_frame(edit connection: listener.Connection) -> Frame {
  connection.mark_idle()  // A shutdown doesn't wait for a connection that is between requests.
  size = connection.read_exact(2).be16(0) else panic("two bytes were read")
  if size > protocol.max_request_size { return Frame { size, body: none } }
  Frame { size, body: connection.read_exact(size) }
}

fn Frame.request(self) -> Request { protocol.parse_request(@body else fail Refusal.malformed) }

// Ends the connection with no reply if all that has arrived so far looks like another protocol.
fn check_not_stray(connection: listener.Connection, first: Frame) {
  opening = concat([first.size.be_bytes(), first.body else [], connection.buffered()])
  if is_stray(opening) { fail listener.EndReason.closed }
}

fn answer(edit connection: listener.Connection, caller: CallerId, request: Request) -> List<u8> {
  match request {
    :read_status => read_status()
    :read_cells => shared_state.read(Shared, shared => protocol.cells_frame(shared.battery))
    :read_causes => shared_state.read(Shared, shared => protocol.causes_frame(shared.battery))
    :read_events(from) =>
      shared_state.read(Shared, shared => protocol.events_frame(shared.battery, from))
    :advance(ticks) => {
      connection.flush()  // Earlier replies needn't wait for it.
      pacing.advance(ticks, () => check_not_reset(connection)) catch pacing.CutShort(_) {
        fail listener.EndReason.draining
      }

      read_status()
    }
    :change(command) => shared_state.change(Shared, (shared, _) => {
      shared.apply(caller, command)
      protocol.status_frame(shared.battery)
    })
  }
}

// Fails if the connection has been reset, and doesn't wait. A plain close is let pass, since it
// looks the same as a caller who has sent its last request and is still reading the replies.
fn check_not_reset(connection: listener.Connection) {
  if Net.peek(connection.socket) is :broken { fail listener.EndReason.aborted }
}

fn read_status() -> List<u8> {
  shared_state.read(Shared, shared => protocol.status_frame(shared.battery))
}

// The listener calls this whenever a connection ends, unless handle_connection returned normally.
pub fn send_goodbye(socket: net.Conn, reason: listener.EndReason) {
  match reason {
    :full => _ = Net.write(socket, protocol.refusal_frame(:server_full))
    :draining | :idle | :too_long | :stopped(_) | :closed | :aborted => {}
  }
}
