// HTTP, TLS and STUN are turned away, and valid requests aren't taken for them.
import server/scenarios { close, write_bytes }
import /test/replies { Causes, Event }
import /test/requests { framed }
import ./client {
  advance, call, call_together, connect, disconnect, read_causes, read_events, read_kinds,
  read_status, with_connected_pack, with_server,
}

const stun_cookie: List<u8> = [0x21, 0x12, 0xa4, 0x42]

fn stun_header(start: [u8]) -> List<u8> { concat([start, stun_cookie, List.filled(12, u8(0))]) }

// ## Strays

// Each stray is sent in the given pieces, on a new connection.
fn expect_strays_ignored(strays: [List<List<u8>>]) {
  ticks = each(u16(0), u16(300))  // The pack is precharging, or connected.
  with_server([], () => {
    _ = connect("a")
    _ = advance("a", ticks)
    reads: List<List<u8>> = [requests.read_cells, requests.read_causes, requests.read_events(0)]
    before = call_together("a", reads)
    for pieces in strays {
      for index, piece in pieces {
        reply = write_bytes("page", piece, 1s)
        expect reply.bytes().is_empty() and reply.is_closed() == (index == pieces.size - 1)
      }

      close("page")
      expect call_together("a", reads) == before
    }
  })
}

test "real HTTP, TLS and STUN get no reply, and change nothing" with scenarios {
  client_hello: List<u8> = [0x16, 0x03, 0x01, 0x02, 0, 0x01, 0, 0x01, 0xfc, 0x03, 0x03]
  expect_strays_ignored([
    [stun_header([0, 1, 0x04, 0])],  // Read as frames, this would ask to disconnect.
    [stun_header([0, 1, 0, 0])],
    [stun_header([1, 1, 0, 0])],
    [stun_header([0, 20, 0, 1, 0, 0])],  // Over TCP, it may have its size in front.
    [client_hello + List.filled(506, u8(0))],
    [concat(["GET /"])],
    [concat(["GET / HTTP/1.1\r\n\r\n"])],
    [concat(["GET / HTTP/1.1\r\nHost: pack\r\n\r\n"])],
    [concat(["POST /stop HTTP/1.0\r\nContent-Length: 3\r\n\r\n", framed(requests.disconnect)])],
    [concat(["GET /", "a".repeat(9_000), " HTTP/1.1\r\n\r\n"])],
    [concat(["CONNECT pack:443 HTTP/1.1\r\n\r\n"])],
    [concat(["PRI * HTTP/2.0\r\n\r\nSM\r\n\r\n"])],
  ])
}

test "STUN isn't taken for any request, however the bytes of that frame are split" with scenarios {
  var strays = List<List<List<u8>>>()
  for request in requests.samples {
    header = stun_header([0, u8(request.size), request[0], 0])
    for at in 0..min(2 + request.size, 8) { strays.push([header[..at], header[at..]]) }
  }

  expect_strays_ignored(strays)
}

test "HTTP or TLS whose first piece is too short to recognize is malformed" with scenarios {
  piece = each(concat(["GE"]), concat([[0x16, 0x03]]))
  with_connected_pack(() => {
    before = read_status("a")
    reply = write_bytes("page", piece, 1s)
    expect reply.bytes() == [0, 1, 1] and reply.is_closed()
    expect read_status("a") == before
  })
}

test "STUN that pauses after the bytes of a whole request passes for that request" with scenarios {
  header = stun_header([0, 1, 0x04, 0])
  with_connected_pack(() => {
    // These three bytes are an emergency stop, which mustn't wait to see what follows.
    expect framed(requests.disconnect) == header[..3]
    expect disconnect("page").switches is :open

    reply = write_bytes("page", header[3..], 1s)
    expect reply.bytes() == [0, 1, 1] and reply.is_closed()
    expect read_events("a", 3) == [Event { number: 3, ticks: 300, kind: 3 }]
  })
}

// ## Valid requests that look like strays

test "a request with STUN's cookie in bytes 5 to 8 is answered, unless it opens a connection"
    with scenarios {
  (lookalike, is_in_range) = each(
    (requests.set_condition(0, milliohms: 8_466, celsius: -92, leak_milliamps: 16_896), true),
    (requests.set_capacity(3, 554_869_826), false),
  )
  expect framed(lookalike)[4..8] == stun_cookie
  with_server([], () => {
    before = connect("a")
    reply = write_bytes("page", framed(lookalike), 1s)
    expect reply.bytes().is_empty() and reply.is_closed()
    expect read_status("a") == before

    // Only a connection's first bytes are judged.
    answer = call("a", lookalike)
    expect if is_in_range { answer[0] == 0 } else { answer == [5] }
  })
}

test "a grace and a margin that spell STUN's cookie are set like any others" with scenarios {
  request = requests.set_tolerance(grace: 0x2112, margin: 0xa442)
  with_server([], () => {
    answers = if each(false, true) {
      call_together("a", [requests.connect, request])
    } else {
      [call("a", requests.connect), call("a", request)]
    }

    expect answers == List.filled(2, call("a", requests.read_status))
    expect read_status("a").switches is :precharging
    expect read_causes("a") is Causes { grace: 8_466, margin: 42_050, .. }
    expect read_kinds("a") == [1]
  })
}

test "a current or an event's number that spells the cookie leaves the controller its pack"
    with scenarios {
  with_server([], () => {
    before = connect("a")
    if each(false, true) {
      expect call("a", requests.current(554_869_826)) == [4]
    } else {
      expect read_events("a", 0x2112_a442_0000_0000).is_empty()
    }

    expect before.switches is :precharging and read_status("a") == before
  })
}

test "a first request may have the cookie where framed STUN does" with scenarios {
  with_server([], () => {
    expect read_events("a", 142_046_675_456).is_empty()
    expect read_events("b", 142_046_675_711).is_empty()
  })
}

// Every kind of request that has room for `mark` among its numbers, with it at every offset.
fn requests_with(mark: [u8]) -> List<List<u8>> {
  var marked = List<List<u8>>()
  for request in requests.samples {
    for at in 1..=request.size - mark.size {
      marked.push(concat([request[..at], mark, request[at + mark.size..]]))
    }
  }

  marked
}

test "valid requests are answered whatever they spell, but for a cookie in bytes 5 to 8"
    with scenarios {
  marks: List<List<u8>> = [stun_cookie, [0x16, 0x03, 0x01], concat([" /"]), concat([" HTTP/1\n"])]
  mark = marks[each(0..marks.size)]
  is_together = each(false, true)

  // These put the marked request at every offset where one can begin, up to the tenth byte.
  leads: List<List<List<u8>>> = [
    [],
    [requests.read_status, requests.read_status],
    [requests.read_status, requests.read_status, requests.read_status],
  ]
  with_server(["--cells", "1"], () => {
    for lead in leads + requests.samples.map(it => List.filled(1, it)) {
      for request in requests_with(mark) {
        batch = lead + [request, requests.read_status]
        if requests.framed_together(batch)[4..].starts_with(stun_cookie) { continue }

        answers = if is_together {
          call_together("a", batch)
        } else {
          batch.map(it => call("a", it))
        }

        expect answers.size == batch.size and answers[answers.size - 1][0] == 0
        close("a")
      }
    }
  })
}
