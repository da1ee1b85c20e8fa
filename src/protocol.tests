import /test/requests

table body_size(opcode: u8) -> Int? {
  0x01..=0x04  => 1
  0x06 or 0x07 => 1
  0x05 or 0x13 => 5
  0x08         => 9
  0x10 or 0x12 => 3
  0x11         => 7
  0x14         => 6
  else         => none
}

test "a request is well formed exactly when it has the size for its opcode" {
  for opcode in 0..256 {
    for size in 1..=max_request_size {
      body = concat([[u8(opcode)], List.filled(size - 1, u8(1))])
      if body_size(u8(opcode)) != size {
        expect parse_request(body) fails :malformed
      } else if opcode == 0x14 {
        expect parse_request(body) fails :out_of_range  // 0x01010101 mAh is too much.
      } else {
        _ = parse_request(body)
      }
    }
  }
}

test "a wrong size outranks a bad value" {
  body = each(requests.set_condition(0, milliohms: 0), requests.set_capacity(0, 999))
  expect parse_request(body) fails :out_of_range
  expect parse_request(body + [0]) fails :malformed
  expect parse_request(body[..body.size - 1]) fails :malformed
}

test "a current keeps its sign" (milliamps: i32) {
  body = concat([[0x05], twos_complement(milliamps).be_bytes()])
  expect parse_request(body) == :change(:request_current(milliamps))
}

test "every capacity from 1,000 to 100,000 mAh is accepted, and none around them" {
  for capacity_mah in 0..=101_000 {
    body = concat([[0x14, 255], u32(capacity_mah).be_bytes()])
    if 1_000 <= capacity_mah <= 100_000 {
      expect parse_request(body) == :change(:set_capacity(255, capacity_mah))
    } else {
      expect parse_request(body) fails :out_of_range
    }
  }
}
