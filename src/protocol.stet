// The bytes on the wire, which README.md lays out. Every number is big-endian.
import cursor
import ./pack { Pack }

pub const max_request_size = 16

pub type Request = read_cells

pub table Refusal | code: u8 {
  malformed       | 1
  server_full     | 2
}

const ok_code: u8 = 0

pub fn parse_request(body: [u8]) -> Request fails Refusal {
  var fields = cursor.new(body)
  request = read_request(edit fields) catch cursor.Error(_) { fail Refusal.malformed }
  if not fields.is_at_end() { fail Refusal.malformed }
  request
}

fn read_request(edit fields: cursor.Cursor) -> Request {
  match fields.u8() {
    0x02 => :read_cells
    else => fail Refusal.malformed
  }
}

pub fn refusal_frame(refusal: Refusal) -> List<u8> { frame([refusal.code]) }

pub fn cells_frame(battery: Pack) -> List<u8> {
  var body: List<u8> = [ok_code, u8(battery.cells.size)]
  for each_cell in battery.cells {
    body.put_be32(u32(each_cell.resting_voltage()))
    body.put_be32(u32(each_cell.capacity_mah))
    body.put_be16(u16(each_cell.resistance))
    body.put_be64(u64(each_cell.charge))
  }

  frame(body)
}

fn frame(body: [u8]) -> List<u8> { concat([u16(body.size).be_bytes(), body]) }
