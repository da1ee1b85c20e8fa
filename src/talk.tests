// These tests serve with the real options, but with room for just one caller.
import server/scenarios { wait, write_bytes }
import ./factory

fn serve_one_caller() -> u8 {
  with Shared = state.new(factory.build_pack(1, 50, 1)) {
    has_listened = listener.serve(
      "127.0.0.1",
      scenarios.port,
      listener.Options { ..options, max_connections: 1 },
      _ => {},
      connection => handle_connection(edit connection),
      send_goodbye,
    )
    if has_listened { 0 } else { 1 }
  }
}

const read_status_frame: List<u8> = [0, 1, 0x01]
const server_full_frame: List<u8> = [0, 1, 2]

test "a full server keeps a controller who is slow over a request" with scenarios {
  scenarios.run(serve_one_caller, () => {
    _ = write_bytes("inverter", [0, 1, 0x03], 1s)
    _ = write_bytes("inverter", [0, 7], 1s)
    for byte in [u8(0x11), 0, 0, 5, 25, 0] {
      _ = write_bytes("inverter", [byte], 1s)
      wait(25s)
      expect write_bytes("newcomer", read_status_frame, 1s).bytes() == server_full_frame
      scenarios.close("newcomer")
    }

    expect write_bytes("inverter", [0], 1s).bytes().starts_with([0, 51, 0, 1])
  })
}
