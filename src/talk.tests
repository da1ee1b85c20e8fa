// These tests serve with the real options, but with room for just one caller.
import server/scenarios { close, wait, write_bytes }
import /test/replies
import /test/requests { framed }
import ./factory

fn serve_one_caller() -> u8 {
  with Shared = state.new(factory.build_pack(1, 50, 1)) {
    has_listened = listener.serve(
      "127.0.0.1",
      scenarios.port,
      listener.Options { ..options, max_connections: 1 },
      _ => {},
      connection => handle_connection(edit connection),
      send_goodbye,
    )
    if has_listened { 0 } else { 1 }
  }
}

const read_status_frame: List<u8> = framed(requests.read_status)
const server_full_frame: List<u8> = framed(replies.server_full)

fn send_as_newcomer(frame: [u8]) -> List<u8> {
  reply = write_bytes("newcomer", frame, 1s).bytes()
  close("newcomer")
  reply
}

test "a full server keeps a caller who has been served, at any pace" with scenarios {
  firsts = [
    requests.read_status,
    requests.connect,
    requests.current(1),
    requests.set_condition(0, milliohms: 0),
  ]
  seconds = [requests.read_cells, requests.advance(1), requests.set_condition(0, milliohms: 5)]
  first = framed(firsts[each(0..firsts.size)])
  second = framed(seconds[each(0..seconds.size)])
  pause = each(6s, 25s, 55s)
  scenarios.run(serve_one_caller, () => {
    var reply = write_bytes("served", first, 1s)
    for byte in second {
      wait(pause)
      expect send_as_newcomer(read_status_frame) == server_full_frame
      reply = write_bytes("served", [byte], 1s)
    }

    expect reply.bytes().get(2) == 0 and not reply.is_closed()
  })
}

test "a full server drops a caller who has sent nothing, and says why" with scenarios {
  scenarios.run(serve_one_caller, () => {
    _ = write_bytes("silent", [], 6s)
    expect send_as_newcomer(read_status_frame).get(2) == 0
    goodbye = write_bytes("silent", [], 1s)
    expect goodbye.bytes() == server_full_frame and goodbye.is_closed()
  })
}

const longest_frame: List<u8> = framed(requests.read_events(0))

test "a first request that stalls at any byte gives way after 5 s, and not before" with scenarios {
  start = longest_frame[..each(0..longest_frame.size)]
  piece_size = each(1, longest_frame.size)
  scenarios.run(serve_one_caller, () => {
    _ = write_bytes("stalled", [], 10ms)
    for piece in start.chunks(piece_size) { _ = write_bytes("stalled", piece, 10ms) }

    wait(4_500ms)
    expect send_as_newcomer(read_status_frame) == server_full_frame
    wait(1s)
    expect send_as_newcomer(read_status_frame).get(2) == 0
    goodbye = write_bytes("stalled", [], 1s)
    expect goodbye.bytes() == server_full_frame and goodbye.is_closed()
  })
}

test "a first request has 5 s in all, however its bytes trickle in" with scenarios {
  scenarios.run(serve_one_caller, () => {
    _ = write_bytes("slow", longest_frame[..2], 2s)
    _ = write_bytes("slow", longest_frame[2..3], 1s)
    expect send_as_newcomer(read_status_frame) == server_full_frame  // It's been 3 s.
    wait(900ms)  // That call took the other 100 ms.

    _ = write_bytes("slow", longest_frame[3..4], 2s)
    expect send_as_newcomer(read_status_frame).get(2) == 0  // It's been 6 s.
    goodbye = write_bytes("slow", [], 1s)
    expect goodbye.bytes() == server_full_frame and goodbye.is_closed()
  })
}

test "a first request that stalls at any byte is answered if nobody needs the room" with scenarios {
  at = each(0..longest_frame.size)
  scenarios.run(serve_one_caller, () => {
    expect write_bytes("stalled", longest_frame[..at], 55s).bytes().is_empty()
    expect write_bytes("stalled", longest_frame[at..], 1s).bytes().get(2) == 0
  })
}
