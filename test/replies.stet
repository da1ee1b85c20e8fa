// Reads the body of each kind of reply, as README.md lays it out. It shares nothing with the
// server, whose tests rely on it. A refusal, or a reply of the wrong size, fails the test.
import cursor

// Two refusals, as whole replies.
pub const server_full: List<u8> = [2]
pub const out_of_range: List<u8> = [5]

// A fault, and two kinds of event.
pub const tripped_discharging = 5
pub const disconnected = 3
pub const controller_left = 4

pub type Position = open | precharging | connected

pub data Status {
  switches: Position,
  fault: Int,
  ticks: Int,
  voltage: Int,
  bus_voltage: Int,
  current: Int,
  requested: Int,
  charge_limit: Int,
  discharge_limit: Int,
  charged: Int,
  discharged: Int,
}

pub data Reading {
  is_bleeding: Bool,
  voltage: Int,
  millidegrees: Int,
  capacity_mah: Int,
  resistance: Int,
  charge: Int,
  initial_charge: Int,
  bled: Int,
  leaked: Int,
}

// Each limit has a cell and a reason.
pub data Causes { charge: (u8, u8), discharge: (u8, u8), count: Int, grace: Int, margin: Int }

pub data Event {
  number: Int,
  ticks: Int,
  kind: Int,
  fault: Int = 0,
  offence: (i32, u32, u8, u8) = (0, 0, 0, 0),  // The request, the limit, its cell and its reason.
}

pub fn parse_status(body: [u8]) -> Status {
  var fields = cursor.new(body)
  status = next_status(edit fields)
  check_at_end(fields)
  status
}

// It also checks that the readings add up to the status that came with them.
pub fn parse_cells(body: [u8]) -> List<Reading> {
  var fields = cursor.new(body), readings = List<Reading>()
  status = next_status(edit fields)
  for _ in 0..Int(fields.u8()) { readings.push(next_reading(edit fields)) }

  check_at_end(fields)
  if readings.sum(it => it.voltage) != status.voltage { panic("the voltages don't add up") }
  for it in readings {
    if it.charge != it.initial_charge + status.charged - status.discharged - it.bled - it.leaked {
      panic("a cell's charge doesn't add up")
    }
  }

  readings
}

// The frame's size, the status, the count and the readings.
pub fn cells_frame_size(cell_count: Size) -> Int { 2 + 51 + 1 + 47 * cell_count }

pub fn parse_causes(body: [u8]) -> Causes {
  var fields = cursor.new(body)
  _ = next_status(edit fields)
  causes = Causes {
    charge: (fields.u8(), fields.u8()),
    discharge: (fields.u8(), fields.u8()),
    count: fields.be16(),
    grace: fields.be16(),
    margin: fields.be16(),
  }

  check_at_end(fields)
  causes
}

pub fn parse_events(body: [u8]) -> List<Event> {
  var fields = cursor.new(body), events = List<Event>()
  _ = next_status(edit fields)
  for _ in 0..Int(fields.u8()) { events.push(next_event(edit fields)) }

  check_at_end(fields)
  events
}

// Returns the bodies of frames that came one after another.
pub fn split_frames(frames: [u8]) -> List<List<u8>> {
  var fields = cursor.new(frames), bodies = List<List<u8>>()
  while not fields.is_at_end() { bodies.push(fields.bytes(fields.be16())) }
  bodies
}

fn next_status(edit fields: cursor.Cursor) -> Status {
  code = fields.u8()
  if code != 0 { panic("refused with code {code}") }
  Status {
    switches: Position.all[fields.u8()],
    fault: fields.u8(),
    ticks: Int(fields.be64()),
    voltage: fields.be32(),
    bus_voltage: fields.be32(),
    current: i32.wrap(fields.be32()),
    requested: i32.wrap(fields.be32()),
    charge_limit: fields.be32(),
    discharge_limit: fields.be32(),
    charged: Int(fields.be64()),
    discharged: Int(fields.be64()),
  }
}

fn next_reading(edit fields: cursor.Cursor) -> Reading {
  Reading {
    is_bleeding: fields.u8() == 1,
    voltage: fields.be32(),
    millidegrees: i32.wrap(fields.be32()),
    capacity_mah: fields.be32(),
    resistance: fields.be16(),
    charge: Int(fields.be64()),
    initial_charge: Int(fields.be64()),
    bled: Int(fields.be64()),
    leaked: Int(fields.be64()),
  }
}

fn next_event(edit fields: cursor.Cursor) -> Event {
  Event {
    number: Int(fields.be64()),
    ticks: Int(fields.be64()),
    kind: fields.u8(),
    fault: fields.u8(),
    offence: (i32.wrap(fields.be32()), fields.be32(), fields.u8(), fields.u8()),
  }
}

fn check_at_end(fields: cursor.Cursor) {
  if not fields.is_at_end() { panic("the reply is too long") }
}
