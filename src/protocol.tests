table body_size(opcode: u8) -> Int? {
  0x01..=0x04  => 1
  0x06 or 0x07 => 1
  0x05 or 0x13 => 5
  0x08         => 9
  0x10 or 0x12 => 3
  0x11         => 7
  else         => none
}

test "a request is accepted exactly when it has the size for its opcode" {
  for opcode in 0..256 {
    for size in 1..=max_request_size {
      body = concat([[u8(opcode)], List.filled(size - 1, u8(1))])
      if body_size(u8(opcode)) == size {
        _ = parse_request(body)
      } else {
        expect parse_request(body) fails :malformed
      }
    }
  }
}

test "a current keeps its sign" (milliamps: i32) {
  body = concat([[0x05], twos_complement(milliamps).be_bytes()])
  expect parse_request(body) == :change(:request_current(milliamps))
}
