// The bytes on the wire, which README.md lays out. Every number is big-endian.
import cursor
import ./cell { CapacityMah, Cell, Condition, Reason }
import ./faults { Cause, Fault, Offence }
import ./pack { Pack, Switches, Tolerance }
import ./record { Event, Kind }
import ./units { Milliohms }

pub const max_request_size = 16

pub type Request =
  | read_status
  | read_cells
  | read_causes
  | read_events(from: u64)
  | advance(ticks: u16)
  | change(Command)

pub type Command =
  | connect
  | disconnect
  | reset
  | request_current(milliamps: i32)
  | set_condition(index: u8, condition: Condition)
  | set_bus_leak(milliamps: u16)
  | set_tolerance(Tolerance)
  | set_capacity(index: u8, capacity_mah: CapacityMah)

pub table Refusal | code: u8 {
  malformed       | 1
  server_full     | 2
  in_use          | 3
  not_connected   | 4
  out_of_range    | 5
  tripped         | 6
}

const ok_code: u8 = 0

pub fn parse_request(body: [u8]) -> Request fails Refusal {
  claim never panics
  claim if succeeds { asks_for(body, result) }

  var fields = cursor.new(body)
  request = read_fields(edit fields) catch cursor.Error(_) { fail Refusal.malformed }

  // A wrong size outranks a bad value, since a malformed frame has to close the connection.
  if not fields.is_at_end() { fail Refusal.malformed }
  request else fail Refusal.out_of_range
}

// Reads every field that the opcode calls for, and then returns none if a value is out of range.
fn read_fields(edit fields: cursor.Cursor) -> Request? {
  match fields.u8() {
    0x01 => :read_status
    0x02 => :read_cells
    0x03 => :change(:connect)
    0x04 => :change(:disconnect)
    0x05 => :change(:request_current(i32.wrap(fields.be32())))
    0x06 => :change(:reset)
    0x07 => :read_causes
    0x08 => :read_events(fields.be64())
    0x10 => :advance(fields.be16())
    0x11 => :change(:set_condition(fields.u8(), try read_condition(edit fields)))
    0x12 => :change(:set_bus_leak(fields.be16()))
    0x13 => :change(:set_tolerance(Tolerance { grace: fields.be16(), margin: fields.be16() }))
    0x14 => :change(:set_capacity(fields.u8(), try CapacityMah.of(fields.be32())))
    else => fail Refusal.malformed
  }
}

fn read_condition(edit fields: cursor.Cursor) -> Condition? {
  resistance = fields.be16()
  ambient_celsius = i8.wrap(fields.u8())
  leak_milliamps = fields.be16()
  Condition { resistance: try Milliohms.of(resistance), ambient_celsius, leak_milliamps }
}

pub fn refusal_frame(refusal: Refusal) -> List<u8> { frame([refusal.code]) }

pub fn status_frame(battery: Pack) -> List<u8> {
  claim never panics
  claim result.size == 2 + 51 and result.be16(0) == 51 and shows_status(result[2..], battery)

  frame(status(battery))
}

// The readings follow a status, so that a caller sees both as they were at one instant.
pub fn cells_frame(battery: Pack) -> List<u8> {
  claim never panics
  claim result.size == 2 + 52 + 47 * battery.cells.size and result.be16(0) == u16(result.size - 2)
  claim shows_status(result[2..], battery) and result[2 + 51] == battery.cells.size
  claim every index, one in battery.cells {
    shows_cell(result, 2 + 52 + 47 * index, one, battery.current(), battery.bleeding()[index])
  }

  var body = status(battery)
  current = battery.current()
  bleeding = battery.bleeding()
  body.push(u8(battery.cells.size))
  for index, one in battery.cells {
    invariant body.size == 52 + 47 * index
    invariant shows_status(body, battery) and body[51] == battery.cells.size
    invariant every done in 0..index {
      shows_cell(body, 52 + 47 * done, battery.cells[done], current, bleeding[done])
    }

    body.push(if bleeding[index] { 1 } else { 0 })
    body.put_be32(u32(one.voltage(current)))
    body.put_be32(twos_complement(one.temperature().floor_div(1_000)))
    body.put_be32(u32(one.capacity_mah))
    body.put_be16(u16(one.condition.resistance))
    body.put_be64(u64(one.charge))
    body.put_be64(u64(one.initial_charge))
    body.put_be64(u64(one.bled))
    body.put_be64(u64(one.leaked))
  }

  frame(body)
}

pub fn causes_frame(battery: Pack) -> List<u8> {
  claim never panics
  claim result.size == 2 + 61 and result.be16(0) == 61 and shows_status(result[2..], battery)
  claim shows_cause(result, 2 + 51, battery.cause_of_limit(:charging))
    and shows_cause(result, 2 + 53, battery.cause_of_limit(:discharging))
    and result.be16(2 + 55) == battery.monitor.count
    and result.be16(2 + 57) == battery.monitor.tolerance.grace
    and result.be16(2 + 59) == battery.monitor.tolerance.margin

  var body = status(battery)
  put_cause(edit body, battery.cause_of_limit(:charging))
  put_cause(edit body, battery.cause_of_limit(:discharging))
  body.put_be16(battery.monitor.count)
  body.put_be16(battery.monitor.tolerance.grace)
  body.put_be16(battery.monitor.tolerance.margin)
  frame(body)
}

pub fn events_frame(battery: Pack, from: u64) -> List<u8> {
  claim never panics
  claim {
    spec asked = battery.record.page(from)
    result.size == 2 + 52 + 28 * asked.events.size
      and result.be16(0) == u16(result.size - 2)
      and shows_status(result[2..], battery)
      and result[2 + 51] == asked.events.size
      and every index, event in asked.events {
        shows_event(result, 2 + 52 + 28 * index, asked.first_number + u64(index), event)
      }
  }

  var body = status(battery)
  page = battery.record.page(from)
  body.push(u8(page.events.size))
  for index, event in page.events {
    invariant body.size == 52 + 28 * index
    invariant shows_status(body, battery) and body[51] == page.events.size
    invariant every done in 0..index {
      shows_event(body, 52 + 28 * done, page.first_number + u64(done), page.events[done])
    }

    body.extend(event_bytes(page.first_number + u64(index), event))
  }

  frame(body)
}

fn event_bytes(number: u64, event: Event) -> List<u8> {
  claim result.size == 28 and shows_event(result, 0, number, event)

  offence = event.kind.offence()
  var bytes = List<u8>()
  bytes.put_be64(number)
  bytes.put_be64(u64(event.ticks))
  bytes.push(kind_code(event.kind))
  bytes.push(fault_code(event.kind.fault()))
  bytes.put_be32(twos_complement(offence?.requested else 0))
  bytes.put_be32(offence?.limit else 0)
  put_cause(edit bytes, offence?.cause)
  bytes
}

fn put_cause(edit body: List<u8>, cause: Cause?) {
  body.push(cause?.index else 0)
  body.push(reason_code(cause?.reason))
}

fn status(battery: Pack) -> List<u8> {
  claim result.size == 51 and shows_status(result, battery)

  var body: List<u8> = [ok_code, switches_code(battery.switches), fault_code(battery.fault())]
  body.put_be64(u64(battery.ticks))
  body.put_be32(u32(battery.voltage()))
  body.put_be32(u32(battery.bus_voltage()))
  body.put_be32(twos_complement(battery.current()))
  body.put_be32(twos_complement(battery.requested_current()))
  body.put_be32(u32(battery.charge_limit()))
  body.put_be32(u32(battery.discharge_limit()))
  body.put_be64(u64(battery.charged))
  body.put_be64(u64(battery.discharged))
  body
}

table switches_code(switches: Switches) -> u8 {
  :open(_)        => 0
  :precharging(_) => 1
  :connected(_)   => 2
}

table fault_code(fault: Fault?) -> u8 {
  none                            => 0
  some(:precharge_timeout)        => 1
  some(:weak_cell)                => 2
  some(:temperature)              => 3
  some(:tripped(:charging, _))    => 4
  some(:tripped(:discharging, _)) => 5
}

table reason_code(reason: Reason?) -> u8 {
  none                     => 0
  some(:full_rating)       => 1
  some(:temperature)       => 2
  some(:voltage_or_charge) => 3
}

table kind_code(kind: Kind) -> u8 {
  :precharge_began  => 1
  :switch_closed    => 2
  :disconnected     => 3
  :controller_left  => 4
  :faulted(_, _)    => 5
  :trip_reset       => 6
  :offence_began(_) => 7
  :offence_ended    => 8
}

fn twos_complement(number: Int) -> u32 { u32.wrap(i32(number)) }

fn frame(body: [u8]) -> List<u8> { concat([u16(body.size).be_bytes(), body]) }

// ## What the bytes mean
// These follow the tables in README.md, and share nothing with the code that reads and writes them.

spec fn asks_for(body: [u8], request: Request) -> Bool {
  match request {
    :read_status => body == [0x01]
    :read_cells => body == [0x02]
    :change(:connect) => body == [0x03]
    :change(:disconnect) => body == [0x04]
    :change(:request_current(milliamps)) =>
      body.size == 5 and body[0] == 0x05 and has_i32(body, 1, milliamps)
    :change(:reset) => body == [0x06]
    :read_causes => body == [0x07]
    :read_events(from) => body.size == 9 and body[0] == 0x08 and body.be64(1) == from
    :advance(ticks) => body.size == 3 and body[0] == 0x10 and body.be16(1) == ticks
    :change(:set_condition(index, condition)) => body.size == 7
      and body[0] == 0x11
      and body[1] == index
      and body.be16(2) == u16(condition.resistance)
      and i8.wrap(body[4]) == condition.ambient_celsius
      and body.be16(5) == condition.leak_milliamps
    :change(:set_bus_leak(milliamps)) =>
      body.size == 3 and body[0] == 0x12 and body.be16(1) == milliamps
    :change(:set_tolerance(tolerance)) => body.size == 5
      and body[0] == 0x13
      and body.be16(1) == tolerance.grace
      and body.be16(3) == tolerance.margin
    :change(:set_capacity(index, capacity_mah)) =>
      body.size == 6 and body[0] == 0x14 and body[1] == index and has_u32(body, 2, capacity_mah)
  }
}

spec fn shows_status(body: [u8], battery: Pack) -> Bool {
  (switches, fault, requested) = match battery.switches {
    :open(none) => (0, 0, 0)
    :open(some(:precharge_timeout)) => (0, 1, 0)
    :open(some(:weak_cell)) => (0, 2, 0)
    :open(some(:temperature)) => (0, 3, 0)
    :open(some(:tripped(:charging, _))) => (0, 4, 0)
    :open(some(:tripped(:discharging, _))) => (0, 5, 0)
    :precharging(_) => (1, 0, 0)
    :connected(milliamps) => (2, 0, Int(milliamps))
  }

  body.size >= 51
    and body[0] == 0
    and body[1] == switches
    and body[2] == fault
    and has_u64(body, 3, battery.ticks)
    and has_u32(body, 11, battery.voltage())
    and has_u32(body, 15, battery.bus_voltage())
    and has_i32(body, 19, battery.current())
    and has_i32(body, 23, requested)
    and has_u32(body, 27, battery.charge_limit())
    and has_u32(body, 31, battery.discharge_limit())
    and has_u64(body, 35, battery.charged)
    and has_u64(body, 43, battery.discharged)
}

spec fn shows_cell(body: [u8], at: Int, one: Cell, current: Int, is_bleeding: Bool) -> Bool {
  0 <= at <= body.size - 47
    and body[at] == (if is_bleeding { 1 } else { 0 })
    and has_u32(body, at + 1, one.resting_voltage() + current * one.condition.resistance)
    and has_i32(body, at + 5, one.temperature().floor_div(1_000))
    and has_u32(body, at + 9, one.capacity_mah)
    and body.be16(at + 13) == u16(one.condition.resistance)
    and has_u64(body, at + 15, one.charge)
    and has_u64(body, at + 23, one.initial_charge)
    and has_u64(body, at + 31, one.bled)
    and has_u64(body, at + 39, one.leaked)
}

spec fn shows_cause(body: [u8], at: Int, cause: Cause?) -> Bool {
  (cell_number, reason) = match cause {
    none => (0, 0)
    some(Cause { index, reason: :full_rating }) => (Int(index), 1)
    some(Cause { index, reason: :temperature }) => (Int(index), 2)
    some(Cause { index, reason: :voltage_or_charge }) => (Int(index), 3)
  }

  0 <= at <= body.size - 2 and body[at] == cell_number and body[at + 1] == reason
}

spec fn shows_event(body: [u8], at: Int, number: u64, event: Event) -> Bool {
  no_offence: Offence? = none
  (kind, fault, offence) = match event.kind {
    :precharge_began => (1, 0, no_offence)
    :switch_closed => (2, 0, no_offence)
    :disconnected => (3, 0, no_offence)
    :controller_left => (4, 0, no_offence)
    :faulted(:precharge_timeout, behind) => (5, 1, behind)
    :faulted(:weak_cell, behind) => (5, 2, behind)
    :faulted(:temperature, behind) => (5, 3, behind)
    :faulted(:tripped(:charging, _), behind) => (5, 4, behind)
    :faulted(:tripped(:discharging, _), behind) => (5, 5, behind)
    :trip_reset => (6, 0, no_offence)
    :offence_began(begun) => (7, 0, some(begun))
    :offence_ended => (8, 0, no_offence)
  }

  0 <= at <= body.size - 28
    and body.be64(at) == number
    and has_u64(body, at + 8, event.ticks)
    and body[at + 16] == kind
    and body[at + 17] == fault
    and has_i32(body, at + 18, offence?.requested else 0)
    and has_u32(body, at + 22, offence?.limit else 0)
    and shows_cause(body, at + 26, offence?.cause)
}

spec fn has_u32(body: [u8], at: Int, number: Int) -> Bool {
  body.be32(at) is some(field) and field == number
}

spec fn has_i32(body: [u8], at: Int, number: Int) -> Bool {
  body.be32(at) is some(field) and i32.wrap(field) == number
}

spec fn has_u64(body: [u8], at: Int, number: Int) -> Bool {
  body.be64(at) is some(field) and field == number
}
