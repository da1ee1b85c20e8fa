// Requests are read however they arrive, and bad ones are refused.
import server/scenarios { write_bytes }
import /test/requests { framed }
import ./client { call, connect, read_status, with_server }

test "a frame may arrive in pieces, or together with the next" with scenarios {
  with_server(["--cells", "1"], () => {
    poll = framed(requests.read_cells)
    whole = write_bytes("a", poll, 1s).bytes()
    expect write_bytes("b", poll[..1], 1s).bytes().is_empty()
    expect write_bytes("b", concat([poll[1..], poll]), 1s).bytes() == whole + whole
  })
}

test "a malformed frame closes the connection" with scenarios {
  frames: List<List<u8>> = [
    framed([]),
    framed([0xff]),  // There's no such opcode.
    framed(requests.read_cells + [0]),
    framed(requests.advance(0)[..2]),
    [0, 17],  // These two are sizes that no request has.
    [0xff, 0xff],
    [0x16, 0x03, 0x01, 0, 1, 0x02],  // This is TLS, but isn't how a client begins.
    concat(["hello there\r\n"]),
  ]
  with_server([], () => {
    for index, frame in frames {
      reply = write_bytes("caller-{index}", frame, 1s)
      expect reply.bytes() == [0, 1, 1]
      expect reply.is_closed()
    }
  })
}

test "a cell that isn't there, or no resistance, is refused" with scenarios {
  with_server([], () => {
    _ = connect("a")
    expect call("a", requests.set_condition(16, milliohms: 5)) == [5]
    expect call("a", requests.set_condition(15, milliohms: 0)) == [5]
    expect read_status("a").switches is :precharging

    too_long = requests.set_condition(15, milliohms: 0) + [0]
    expect call("a", too_long) == [1]
  })
}
