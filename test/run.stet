// Runs the built server at its largest: the longest string, the top speed, the longest advance,
// many callers and too many.
import exec
import net
import tasks
import ./client {
  call, cell_count, event_size, receive, receive_any, send, status_size, u32_at, u64_at,
  with_server,
}

const reading_size = 47
const few_files = 128

fn check_cells(body: [u8]) {
  if body.size != status_size + 1 + cell_count * reading_size { panic("the size is wrong") }

  through_string = u64_at(body, 35) - u64_at(body, 43)
  for reading in body[status_size + 1..].chunks(reading_size) {
    if u32_at(reading, 1) > 4_200_000 { panic("a cell is over its ceiling") }

    lost = u64_at(reading, 31) + u64_at(reading, 39)
    if u64_at(reading, 15) != u64_at(reading, 23) + through_string - lost {
      panic("a cell's charge doesn't add up")
    }
  }
}

fn check_many_polls_of_a_full_pack(port: net.Port) {
  inverter = net.connect("127.0.0.1", port)
  _ = call(inverter, [0x03])
  if call(inverter, [0x10, 0x01, 0xf4])[1] != 2 { panic("the pack didn't connect") }
  _ = call(inverter, [0x13, 0, 0, 0, 0])  // A trip would stop the pack from filling.
  _ = call(inverter, [0x05, 0x7f, 0xff, 0xff, 0xff])
  if call(inverter, [0x10, 0xff, 0xff])[1] != 2 { panic("the pack stopped charging") }

  var watchers = List<net.Conn>()
  for _ in 0..200 { watchers.push(net.connect("127.0.0.1", port)) }
  for caller in watchers { send(caller, [0x02]) }
  for caller in watchers { check_cells(receive(caller)) }
}

// Adds 1,000 events.
fn fill_the_record(caller: net.Conn) {
  for _ in 0..500 {
    _ = call(caller, [0x03])
    _ = call(caller, [0x04])
  }
}

// Returns every kept event, and checks that there are 1,000 with no gaps.
fn read_a_full_record(caller: net.Conn) -> List<List<u8>> {
  var events = List<List<u8>>(), next = 0
  loop {
    body = call(caller, concat([[0x08], u64(next).be_bytes()]))
    if body[status_size] == 0 { break }
    for event in body[status_size + 1..].chunks(event_size) {
      if next > 0 and u64_at(event, 0) != next { panic("the record has a gap") }
      next = u64_at(event, 0) + 1
      events.push(event)
    }
  }

  if events.size != 1_000 { panic("{events.size} events were kept") }
  events
}

// The last cell trips the pack after the longest grace, at the end of the longest advance.
fn check_the_latest_trip(port: net.Port) {
  inverter = net.connect("127.0.0.1", port)
  fill_the_record(inverter)
  _ = call(inverter, [0x03])
  _ = call(inverter, [0x10, 0x01, 0xf4])
  _ = call(inverter, [0x11, 254, 0x01, 0x90, 25, 0, 0])
  _ = call(inverter, [0x13, 0xff, 0xff, 0xff, 0xff])
  _ = call(inverter, [0x05, 0x80, 0, 0, 0])
  if call(inverter, [0x07])[status_size + 2] != 254 { panic("the wrong cell was blamed") }
  if call(inverter, [0x10, 0xff, 0xff])[2] != 5 { panic("the pack didn't trip") }

  trip = read_a_full_record(net.connect("127.0.0.1", port))[999]
  if u64_at(trip, 8) != 500 + 0xffff or trip[26] != 254 { panic("the trip's event is wrong") }
}

fn set_capacity(caller: net.Conn, index: Int, capacity_mah: Int) -> List<u8> {
  send(caller, concat([[0x14, u8(index)], u32(capacity_mah).be_bytes()]))
  receive_any(caller)
}

// Under a greedy charger, every cell is worn as far as its charge allows, and then made as large as
// it can be. The longest advance follows each.
fn check_the_extremes_of_wear(port: net.Port) {
  inverter = net.connect("127.0.0.1", port)
  _ = call(inverter, [0x03])
  _ = call(inverter, [0x10, 0x01, 0xf4])
  _ = call(inverter, [0x13, 0, 0, 0, 0])
  _ = call(inverter, [0x05, 0x7f, 0xff, 0xff, 0xff])

  before = call(inverter, [0x02])
  for index in 0..cell_count {
    least = u64_at(before, status_size + 1 + index * reading_size + 15).ceil_div(3_600_000)
    if set_capacity(inverter, index, least - 1) != [5] { panic("a cell was overfilled") }
    if set_capacity(inverter, index, least)[0] != 0 { panic("a cell wasn't worn") }
  }

  _ = call(inverter, [0x10, 0xff, 0xff])
  check_cells(call(inverter, [0x02]))

  for index in 0..cell_count { _ = set_capacity(inverter, index, 100_000) }
  if set_capacity(inverter, cell_count, 100_000) != [5] { panic("a missing cell was set") }
  if u32_at(call(inverter, [0x01]), 19) < 50_000 { panic("the current didn't follow") }
  _ = call(inverter, [0x10, 0xff, 0xff])
  check_cells(call(inverter, [0x02]))
}

// If an advance held up other callers, every poll would see a whole number of them.
fn check_polls_during_long_advances(port: net.Port) {
  watcher = net.connect("127.0.0.1", port)
  var rigs = List<net.Conn>()
  for _ in 0..4 { rigs.push(net.connect("127.0.0.1", port)) }
  for rig in rigs { send(rig, [0x10, 0xff, 0xff]) }

  var ticks = 0, has_seen_partway = false
  while ticks < rigs.size * 0xffff {
    ticks = u64_at(call(watcher, [0x01]), 3)
    if ticks % 0xffff != 0 { has_seen_partway = true }
  }

  if not has_seen_partway { panic("an advance held up the polls") }
}

// Sends `request` on a new connection. Returns that connection, or none if the server said that it
// was full and hung up.
fn try_join(port: net.Port, request: [u8]) -> net.Conn? {
  caller = net.connect("127.0.0.1", port)
  send(caller, request)
  reply = receive_any(caller)
  if reply[0] == 0 { return caller }
  if reply != [2] { panic("refused with code {reply[0]}") }
  if caller.next() is not none { panic("a full server sent more than its refusal") }
  none
}

// The server has few files, so the callers use them up.
fn check_a_full_server(port: net.Port) {
  inverter = net.connect("127.0.0.1", port)
  _ = call(inverter, [0x03])
  connected = call(inverter, [0x10, 0x01, 0xf4])
  if connected[1] != 2 { panic("the pack didn't connect") }

  var watchers = List<net.Conn>()
  while try_join(port, [0x01]) is some(caller) {
    watchers.push(caller)
    if watchers.size >= few_files { panic("nobody was refused") }
  }

  // The refused request does nothing, and those who were in first are still served. The wait is
  // longer than the 5 s after which a listener can be set to evict an idle caller.
  _ = tasks.sleep(6s)
  if try_join(port, [0x04]) is not none { panic("a full server took another caller") }
  if call(inverter, [0x01]) != connected { panic("a refused caller changed the pack") }
  for caller in watchers { _ = call(caller, [0x01]) }

  // There's room again once they've gone.
  watchers.clear()
  for _ in 0..100 {
    if try_join(port, [0x01]) is not none { return }
    _ = tasks.sleep(100ms)
  }

  panic("the server stayed full")
}

// The server has few files, and callers who stop partway through a first request use them up.
fn check_a_server_full_of_stalled_callers(port: net.Port) {
  inverter = net.connect("127.0.0.1", port)
  _ = call(inverter, [0x03])
  if call(inverter, [0x10, 0x01, 0x2c])[1] != 2 { panic("the pack didn't connect") }

  var stalled = List<net.Conn>()
  for _ in 0..few_files {
    caller = net.connect("127.0.0.1", port)
    _ = Net.write(caller, [0, 5, 0x05])  // The last ones find it full, and may be reset.
    stalled.push(caller)
  }

  _ = tasks.sleep(6s)
  if call(net.connect("127.0.0.1", port), [0x04])[1] != 0 { panic("the switches stayed closed") }

  events = call(inverter, concat([[0x08], u64(0).be_bytes()]))
  if events.last_items(event_size)[16] != 3 { panic("the disconnect wasn't recorded") }
  stalled.clear()
}

// The server has little memory. Everyone whom it takes then polls without reading, which makes a
// session hold as many replies as it ever does. A full record still has to take the controller's
// leaving.
fn check_callers_who_fall_behind(port: net.Port) {
  inverter = net.connect("127.0.0.1", port)
  tester = net.connect("127.0.0.1", port)
  fill_the_record(tester)
  _ = call(inverter, [0x03])

  polls = 1_000
  var watchers = List<net.Conn>()
  while try_join(port, [0x01]) is some(caller) { watchers.push(caller) }
  for caller in watchers {
    caller.add(concat(List.filled(polls, concat([[0, 1, 0x02]]))))
  }

  _ = tasks.sleep(3s)

  Net.shutdown(inverter)
  if inverter.next() is not none { panic("the controller got a reply too many") }
  if read_a_full_record(tester)[999][16] != 4 { panic("the controller's leaving was lost") }

  for caller in watchers {
    var owed = polls * (2 + status_size + 1 + cell_count * reading_size)
    while owed > 0 {
      bytes = (caller.next() catch _ { none }) else panic("a caller who was served was dropped")
      owed -= bytes.size
    }
  }
}

fn main() {
  with_server(1_000, [], check_many_polls_of_a_full_pack)
  with_server(0, [], check_polls_during_long_advances)
  with_server(0, [], check_the_latest_trip)
  with_server(0, [], check_the_extremes_of_wear)
  file_limit = exec.ResourceLimit { resource: :files, soft: few_files, hard: few_files }
  with_server(0, [file_limit], check_a_full_server)
  with_server(0, [file_limit], check_a_server_full_of_stalled_callers)
  little_memory = exec.EnvVar { name: "STET_MEMORY", value: "16M" }
  with_server(0, [], check_callers_who_fall_behind, variables: [little_memory])
}
