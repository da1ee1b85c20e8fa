// Writes the body of each kind of request, as README.md lays it out. It shares nothing with the
// server, whose tests rely on it.

pub const read_status: List<u8> = [0x01]
pub const read_cells: List<u8> = [0x02]
pub const connect: List<u8> = [0x03]
pub const disconnect: List<u8> = [0x04]

pub fn current(milliamps: i32) -> List<u8> { concat([[0x05], u32.wrap(milliamps).be_bytes()]) }

pub const reset: List<u8> = [0x06]
pub const read_causes: List<u8> = [0x07]

pub fn read_events(from: u64) -> List<u8> { concat([[0x08], from.be_bytes()]) }

pub fn advance(ticks: u16) -> List<u8> { concat([[0x10], ticks.be_bytes()]) }

pub fn set_condition(
  index: u8,
  milliohms: u16,
  celsius: i8 = 25,
  leak_milliamps: u16 = 0,
) -> List<u8> {
  concat([[0x11, index], milliohms.be_bytes(), [u8.wrap(celsius)], leak_milliamps.be_bytes()])
}

pub fn set_bus_leak(milliamps: u16) -> List<u8> { concat([[0x12], milliamps.be_bytes()]) }

pub fn set_tolerance(grace: u16, margin: u16) -> List<u8> {
  concat([[0x13], grace.be_bytes(), margin.be_bytes()])
}

pub fn set_capacity(index: u8, capacity_mah: u32) -> List<u8> {
  concat([[0x14, index], capacity_mah.be_bytes()])
}

// Puts a body's size in front of it.
pub fn framed(body: [u8]) -> List<u8> { concat([u16(body.size).be_bytes(), body]) }

pub fn framed_together(bodies: [List<u8>]) -> List<u8> { bodies.flat_map(it => framed(it)) }

// A request of each kind. The controller of a connected pack can send them all in this order, and
// none is refused.
pub const samples: List<List<u8>> = [
  read_status,
  read_cells,
  connect,
  current(-5_000),
  advance(1),
  set_condition(0, milliohms: 9, celsius: 30, leak_milliamps: 65_535),
  set_bus_leak(65_535),
  set_tolerance(grace: 1, margin: 0),
  set_capacity(0, 50_000),
  reset,
  read_causes,
  read_events(0),
  disconnect,
]
