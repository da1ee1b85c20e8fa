// Runs the built server at its largest: the longest string, the top speed, the longest advance,
// many callers and too many.
import exec
import net
import tasks
import ./client {
  call, call_for_status, cell_count, connecting_ticks, dial, dial_many, longest_advance,
  longest_ticks, read_record, read_status, receive, send, take_control, with_server,
}
import ./replies { Event }
import ./requests

const last_cell = cell_count - 1
const few_files = 128

// Parsing them checks that each cell's charge adds up.
fn check_cells(body: [u8]) {
  readings = replies.parse_cells(body)
  if readings.size != cell_count { panic("{readings.size} cells were read") }
  if readings.any(it => it.voltage > 4_200_000) { panic("a cell is over its ceiling") }
}

// Returns a caller who controls the pack, and asks for all the charging current that there is.
fn start_a_greedy_charger(port: net.Port) -> net.Conn {
  charger = take_control(port)
  _ = call_for_status(charger, requests.set_tolerance(grace: 0, margin: 0))  // It never trips.
  _ = call_for_status(charger, requests.current(i32.max_value()))
  charger
}

// Adds 1,000 events.
fn fill_the_record(caller: net.Conn) {
  for _ in 0..500 {
    _ = call_for_status(caller, requests.connect)
    _ = call_for_status(caller, requests.disconnect)
  }
}

fn read_last_of_a_full_record(caller: net.Conn) -> Event {
  events = read_record(caller)
  if events.size != 1_000 { panic("{events.size} events were kept") }
  events[999]
}

// ## The largest pack

fn check_many_polls_of_a_full_pack(port: net.Port) {
  charger = start_a_greedy_charger(port)
  if call_for_status(charger, longest_advance).switches is not :connected {
    panic("the pack stopped charging")
  }

  watchers = dial_many(port, 200)
  for caller in watchers { send(caller, requests.read_cells) }
  for caller in watchers { check_cells(receive(caller)) }
}

// If an advance held up other callers, every poll would see a whole number of them.
fn check_polls_during_long_advances(port: net.Port) {
  watcher = dial(port)
  rigs = dial_many(port, 4)
  for rig in rigs { send(rig, longest_advance) }

  var ticks = 0, has_seen_partway = false
  while ticks < rigs.size * longest_ticks {
    ticks = read_status(watcher).ticks
    if ticks % longest_ticks != 0 { has_seen_partway = true }
  }

  if not has_seen_partway { panic("an advance held up the polls") }
}

// The last cell trips the pack after the longest grace, at the end of the longest advance.
fn check_the_latest_trip(port: net.Port) {
  fill_the_record(dial(port))
  inverter = take_control(port)
  _ = call_for_status(inverter, requests.set_condition(last_cell, milliohms: 400))
  _ = call_for_status(inverter, requests.set_tolerance(grace: longest_ticks, margin: 65_535))
  _ = call_for_status(inverter, requests.current(i32.min_value()))

  (weakest_cell, _) = replies.parse_causes(call(inverter, requests.read_causes)).discharge
  if weakest_cell != last_cell { panic("the wrong cell was blamed") }
  if call_for_status(inverter, longest_advance).fault != replies.tripped_discharging {
    panic("the pack didn't trip")
  }

  trip = read_last_of_a_full_record(dial(port))
  (_, _, blamed_cell, _) = trip.offence
  if trip.ticks != connecting_ticks + longest_ticks or blamed_cell != last_cell {
    panic("the trip's event is wrong")
  }
}

// Under a greedy charger, every cell is worn as far as its charge allows, and then made as large as
// it can be. The longest advance follows each.
fn check_the_extremes_of_wear(port: net.Port) {
  charger = start_a_greedy_charger(port)
  for index, reading in replies.parse_cells(call(charger, requests.read_cells)) {
    least_mah = u32(reading.charge.ceil_div(3_600_000))
    if call(charger, requests.set_capacity(u8(index), least_mah - 1)) != replies.out_of_range {
      panic("a cell was overfilled")
    }

    _ = call_for_status(charger, requests.set_capacity(u8(index), least_mah))
  }

  _ = call_for_status(charger, longest_advance)
  check_cells(call(charger, requests.read_cells))

  for index in 0..cell_count {
    _ = call_for_status(charger, requests.set_capacity(u8(index), 100_000))
  }

  if call(charger, requests.set_capacity(last_cell + 1, 100_000)) != replies.out_of_range {
    panic("a missing cell was set")
  }

  if read_status(charger).current < 50_000 { panic("the current didn't follow") }
  _ = call_for_status(charger, longest_advance)
  check_cells(call(charger, requests.read_cells))
}

// ## Too many callers

// Sends `request` on a new connection. Returns that connection, or none if the server said that it
// was full and hung up.
fn try_join(port: net.Port, request: [u8]) -> net.Conn? {
  caller = dial(port)
  reply = call(caller, request)
  if reply != replies.server_full {
    _ = replies.parse_status(reply)  // It mustn't be any other refusal.
    return caller
  }

  if caller.next() is not none { panic("a full server sent more than its refusal") }
  none
}

// The server has few files, so the callers use them up.
fn check_a_full_server(port: net.Port) {
  inverter = take_control(port)
  connected = read_status(inverter)

  var watchers = List<net.Conn>()
  while try_join(port, requests.read_status) is some(caller) {
    watchers.push(caller)
    if watchers.size >= few_files { panic("nobody was refused") }
  }

  // The refused request does nothing, and those who were in first are still served. The wait is
  // longer than the 5 s after which a listener can be set to evict an idle caller.
  _ = tasks.sleep(6s)
  if try_join(port, requests.disconnect) is not none { panic("a full server took another caller") }
  if read_status(inverter) != connected { panic("a refused caller changed the pack") }
  for caller in watchers { _ = read_status(caller) }

  // There's room again once they've gone.
  watchers.clear()
  for _ in 0..100 {
    if try_join(port, requests.read_status) is not none { return }
    _ = tasks.sleep(100ms)
  }

  panic("the server stayed full")
}

// The server has few files, and callers who stop partway through a first request use them up.
fn check_a_server_full_of_stalled_callers(port: net.Port) {
  inverter = take_control(port)
  frame = requests.framed(requests.current(0))

  var stalled = List<net.Conn>()
  for _ in 0..few_files {
    caller = dial(port)
    _ = Net.write(caller, frame[..3])  // The last ones find it full, and may be reset.
    stalled.push(caller)
  }

  _ = tasks.sleep(6s)
  if call_for_status(dial(port), requests.disconnect).switches is not :open {
    panic("the switches stayed closed")
  }

  if read_record(inverter).last()?.kind != replies.disconnected {
    panic("the disconnect wasn't recorded")
  }

  stalled.clear()
}

// The server has little memory. Everyone whom it takes then polls without reading, which makes a
// session hold as many replies as it ever does. A full record still has to take the controller's
// leaving.
fn check_callers_who_fall_behind(port: net.Port) {
  inverter = dial(port)
  tester = dial(port)
  fill_the_record(tester)
  _ = call_for_status(inverter, requests.connect)

  polls = List.filled(1_000, requests.read_cells)
  var watchers = List<net.Conn>()
  while try_join(port, requests.read_status) is some(caller) { watchers.push(caller) }
  for caller in watchers { caller.add(requests.framed_together(polls)) }

  _ = tasks.sleep(3s)

  Net.shutdown(inverter)
  if inverter.next() is not none { panic("the controller got a reply too many") }
  if read_last_of_a_full_record(tester).kind != replies.controller_left {
    panic("the controller's leaving was lost")
  }

  for caller in watchers {
    var owed = polls.size * replies.cells_frame_size(cell_count)
    while owed > 0 {
      bytes = (caller.next() catch _ { none }) else panic("a caller who was served was dropped")
      owed -= bytes.size
    }
  }
}

fn main() {
  with_server(check_many_polls_of_a_full_pack, speed: 1_000)
  with_server(check_polls_during_long_advances)
  with_server(check_the_latest_trip)
  with_server(check_the_extremes_of_wear)

  file_limit = exec.ResourceLimit { resource: :files, soft: few_files, hard: few_files }
  with_server(check_a_full_server, limits: [file_limit])
  with_server(check_a_server_full_of_stalled_callers, limits: [file_limit])

  little_memory = exec.EnvVar { name: "STET_MEMORY", value: "16M" }
  with_server(check_callers_who_fall_behind, variables: [little_memory])
}
