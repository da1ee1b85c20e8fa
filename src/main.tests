// These tests run the real main on a simulated network and clock. They write and read the bytes
// themselves, as README.md lays them out.
import cursor
import server/scenarios { checkpoint, send_sigterm, write_bytes }

fn with_server(options: [Str], scenario: fn()) {
  scenarios.run(main, settings: ["--listen", "127.0.0.1:8090"] + options, scenario)
}

// Sends one request on the named connection, and returns the body of the reply.
fn call(connection: Str, request: [u8]) -> List<u8> {
  reply = write_bytes(connection, concat([u16(request.size).be_bytes(), request]), 1s).bytes()
  expect reply.be16(0) == u16(reply.size - 2)
  copy reply[2..]
}

data Reading { voltage: Int, capacity_mah: Int, resistance: Int, charge: Int }

fn read_cells(connection: Str) -> List<Reading> {
  body = call(connection, [0x02])
  var fields = cursor.new(body), readings = List<Reading>()
  expect fields.u8() == 0
  for _ in 0..Int(fields.u8()) {
    readings.push(Reading {
      voltage: fields.be32(),
      capacity_mah: fields.be32(),
      resistance: fields.be16(),
      charge: Int(fields.be64()),
    })
  }

  expect fields.is_at_end()
  readings
}

test "a caller polls the cells" with scenarios {
  with_server(["--cells", "4"], () => {
    readings = read_cells("a")
    expect readings.size == 4
    for reading in readings {
      expect 3_780_000 <= reading.voltage <= 3_820_000
      expect 18_000 <= reading.capacity_mah <= 22_000
      expect 4 <= reading.resistance <= 8
      expect 47 <= reading.charge / (reading.capacity_mah * 36_000) <= 53
    }
  })
}

test "a frame may arrive in pieces, or together with the next" with scenarios {
  with_server(["--cells", "1"], () => {
    whole = write_bytes("a", [0, 1, 0x02], 1s).bytes()
    expect write_bytes("b", [0], 1s).bytes().is_empty()
    expect write_bytes("b", [1, 0x02, 0, 1, 0x02], 1s).bytes() == whole + whole
  })
}

test "a malformed frame closes the connection" with scenarios {
  frames: List<List<u8>> = [[0, 0], [0, 1, 0xff], [0, 2, 0x02, 0], [0, 17], [0xff, 0xff]]
  with_server([], () => {
    for index, frame in frames {
      reply = write_bytes("caller-{index}", frame, 1s)
      expect reply.bytes() == [0, 1, 1]
      expect reply.is_closed()
    }
  })
}

test "a shutdown doesn't wait for an idle caller" with scenarios {
  with_server([], () => {
    _ = read_cells("a")
    since = checkpoint()
    send_sigterm()
    expect since.exit_codes() == [0]
    expect checkpoint().at - since.at < 1000
  })
}
