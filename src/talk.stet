// Handles one connection: it reads each frame, carries out the request, and sends the reply.
import net
import shared_state
import tasks
import server/listener
import ./pacing
import ./protocol { Refusal, Request }
import ./state { CallerId, Shared }
import ./stray { is_stray }

pub const options: listener.Options = listener.Options {
  shutdown_timeout: 4s,
  files_per_connection: 0,
  memory_per_connection: 256 << 10,  // A session may hold 64 KB each of requests and replies.
  queues_new_callers: false,         // A newcomer may have come to open the switches.
  evict_when_full: :any_idle,        // This only lasts until a caller's first request has arrived.
  http: true,                        // The listener's test for strays would catch valid requests.
  limits: tasks.Limits { cpu: :per_slice(10s), memory: 1 << 20 },
}

// The cleanup runs however the connection ends.
unique type Session { caller: CallerId, is_new: Bool = true } cleanup leave(caller)

fn leave(caller: CallerId) {
  shared_state.change(Shared, (shared, _) => shared.leave(caller))
}

pub fn handle_connection(edit connection: listener.Connection) {
  var session = Session { caller: shared_state.change(Shared, (shared, _) => shared.join()) }
  loop {
    connection.mark_idle()  // A shutdown doesn't wait for a connection that is between requests.
    reply = {
      request = read_request(edit connection, edit session)
      answer(edit connection, session.caller, request)
    } catch Refusal(refusal) {
      connection.send(protocol.refusal_frame(refusal))

      // The caller may be speaking some other protocol.
      if refusal is :malformed { return }
      continue
    }

    connection.send(reply)
  }
}

fn read_request(edit connection: listener.Connection, edit session: Session) -> Request {
  size = connection.read_exact(2).be16(0) else panic("two bytes were read")
  is_oversized = size > protocol.max_request_size
  body = if is_oversized { List<u8>() } else { connection.read_exact(size) }

  if session.is_new {
    opening = concat([size.be_bytes(), body, connection.buffered()])
    if is_stray(opening) { fail listener.EndReason.closed }

    // The caller's place is now its own, however slowly its later requests arrive.
    connection.evict_when_full = :never
    session.is_new = false
  }

  if is_oversized { fail Refusal.malformed }
  protocol.parse_request(body)
}

fn answer(edit connection: listener.Connection, caller: CallerId, request: Request) -> List<u8> {
  match request {
    :read_status => read_status()
    :read_cells => shared_state.read(Shared, shared => protocol.cells_frame(shared.battery))
    :read_causes => shared_state.read(Shared, shared => protocol.causes_frame(shared.battery))
    :read_events(from) =>
      shared_state.read(Shared, shared => protocol.events_frame(shared.battery, from))
    :advance(ticks) => {
      connection.flush()  // Earlier replies needn't wait for it.
      pacing.advance(ticks, () => check_not_reset(connection)) catch pacing.CutShort(_) {
        fail listener.EndReason.draining
      }

      read_status()
    }
    :change(command) => shared_state.change(Shared, (shared, _) => {
      shared.apply(caller, command)
      protocol.status_frame(shared.battery)
    })
  }
}

// Fails if the connection has been reset, and doesn't wait. A plain close is let pass, since it
// looks the same as a caller who has sent its last request and is still reading the replies.
fn check_not_reset(connection: listener.Connection) {
  if Net.peek(connection.socket) is :broken { fail listener.EndReason.aborted }
}

fn read_status() -> List<u8> {
  shared_state.read(Shared, shared => protocol.status_frame(shared.battery))
}

// The listener calls this whenever a connection ends, unless handle_connection returned normally.
pub fn send_goodbye(socket: net.Conn, reason: listener.EndReason) {
  match reason {
    :full => _ = Net.write(socket, protocol.refusal_frame(:server_full))
    :draining | :idle | :too_long | :stopped(_) | :closed | :aborted => {}
  }
}
