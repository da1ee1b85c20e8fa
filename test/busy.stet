// Runs the built server while long advances keep it busy. Work takes no time in a scene, so only
// this can show what happens partway through one.
import net
import tasks
import ./client { call, event_size, send, status_size, u32_at, u64_at, with_server }

const longest_advance: List<u8> = [0x10, 0xff, 0xff]
const longest_ticks = 0xffff
const batch_ticks = 500  // Other callers are served after each.

// Starts the longest advance on each of `count` connections, which all arrive at once.
fn start_advances(port: net.Port, count: Size) -> List<net.Conn> {
  var rigs = List<net.Conn>()
  for _ in 0..count { rigs.push(net.connect("127.0.0.1", port)) }
  for rig in rigs { send(rig, longest_advance) }
  rigs
}

// There's more to do than the shutdown has time for. The first advance that's answered has to show
// all of its ticks, the second all of both, and so on.
fn check_a_shutdown_during_advances() {
  var rigs = List<net.Conn>()
  with_server(0, [], port => { rigs = start_advances(port, 100) })

  var answers = List<Int>()
  for rig in rigs {
    // A caller who isn't answered finds its connection closed, or reset.
    frame = (rig.next() catch _ { none }) else continue
    answers.push(u64_at(frame[2..], 3))
  }

  for index, ticks in answers.sorted() {
    if ticks < (index + 1) * longest_ticks { panic("part of an advance was called a success") }
  }
}

// Returns a caller who controls the pack and is drawing an amp.
fn take_control(port: net.Port) -> net.Conn {
  inverter = net.connect("127.0.0.1", port)
  _ = call(inverter, [0x03])
  _ = call(inverter, [0x10, 0x01, 0xf4])
  _ = call(inverter, [0x05, 0xff, 0xff, 0xfc, 0x18])
  inverter
}

// Returns the tick that's on show once the switches have opened.
fn wait_until_open(watcher: net.Conn, latest_tick: Int) -> Int {
  for _ in 0..10_000 {
    status = call(watcher, [0x01])
    if u64_at(status, 3) > latest_tick { panic("the pack ran on with no controller") }
    if status[1] == 0 { return u64_at(status, 3) }
    _ = tasks.sleep(1ms)
  }

  panic("the switches stayed closed")
}

// Checks that the switches open within a batch of the reset, and returns the tick then on show.
fn reset_controller(inverter: net.Conn, watcher: net.Conn) -> Int {
  net.reset(inverter)
  wait_until_open(watcher, u64_at(call(watcher, [0x01]), 3) + batch_ticks)
}

// When a caller closes its sending side.
type HalfClose = not_at_all | with_its_requests | while_being_served

// The controller sends `backlog` and reads none of the replies.
fn check_a_reset(port: net.Port, backlog: [List<u8>], half_close: HalfClose) {
  watcher = net.connect("127.0.0.1", port)
  inverter = take_control(port)
  for request in backlog { send(inverter, request) }
  if half_close is :with_its_requests { Net.shutdown(inverter) }
  _ = tasks.sleep(20ms)  // The server starts on it.
  if half_close is :while_being_served {
    Net.shutdown(inverter)
    _ = tasks.sleep(20ms)
  }

  _ = reset_controller(inverter, watcher)
}

// Whatever the controller's session is doing, a reset opens the switches within a batch of ticks.
fn check_resets(port: net.Port) {
  requests: List<List<u8>> = [[0x01], [0x02], [0x03], [0x10, 0x01, 0xf4], longest_advance]
  for request in requests {
    for count in [1, 2, 1_000] {
      for half_close in HalfClose.all {
        check_a_reset(port, List.filled(count, request), half_close)
      }
    }
  }
}

fn read_to_end(caller: net.Conn) -> List<u8> {
  var replies = List<u8>()
  while caller.next() is some(bytes) { replies.extend(bytes) }
  replies
}

// A caller may pipe a whole run in and close its sending side. That isn't a hang-up.
fn check_a_piped_run(port: net.Port) {
  inverter = take_control(port)
  before = call(inverter, [0x01])
  for _ in 0..2 { send(inverter, longest_advance) }
  Net.shutdown(inverter)

  replies = read_to_end(inverter)
  if replies.size != 2 * (2 + before.size) { panic("a piped run lost a reply") }

  drawn = u64_at(replies.last_items(before.size), 43) - u64_at(before, 43)
  if drawn != 2 * longest_ticks * 10_000 { panic("a piped run lost the pack") }
}

// Connects, draws 10 A through the longest advance, and closes its sending side.
fn start_a_piped_run(port: net.Port) -> net.Conn {
  run = net.connect("127.0.0.1", port)
  run.add(concat([
    [0, 1, 0x03],
    [0, 3, 0x10, 0x01, 0x2c],
    [0, 5, 0x05, 0xff, 0xff, 0xd8, 0xf0],
    [0, 3, 0x10, 0xff, 0xff],
  ]))
  Net.shutdown(run)
  run
}

// The ticks of the record's events of kind 4.
fn read_leavings(caller: net.Conn) -> List<Int> {
  body = call(caller, concat([[0x08], u64(0).be_bytes()]))
  var ticks = List<Int>()
  for event in body[status_size + 1..].chunks(event_size) {
    if event[16] == 4 { ticks.push(u64_at(event, 8)) }
  }

  ticks
}

fn check_a_killed_run(port: net.Port) {
  watcher = net.connect("127.0.0.1", port)
  run = start_a_piped_run(port)
  while u64_at(call(watcher, [0x01]), 3) <= 1_000 {}

  opened_at = reset_controller(run, watcher)
  _ = tasks.sleep(50ms)
  if read_leavings(watcher) != [opened_at] { panic("a killed run's event is wrong") }
  if u64_at(call(watcher, [0x03]), 3) != opened_at { panic("a killed run's advance went on") }
}

fn check_a_finished_run(port: net.Port) {
  replies = read_to_end(start_a_piped_run(port))
  if replies.size != 4 * (2 + status_size) { panic("a piped run lost a reply") }

  last = replies.last_items(status_size)
  if u64_at(last, 3) != 65_835 or last[1] != 2 or i32.wrap(u32_at(last, 19)) != -10_000 {
    panic("a piped run was cut short")
  }

  if read_leavings(net.connect("127.0.0.1", port)) != [65_835] {
    panic("a finished run's event is wrong")
  }
}

// A plain hang-up can't be seen until the first advance's reply bounces, which is a reset.
fn check_a_hang_up(port: net.Port) {
  watcher = net.connect("127.0.0.1", port)
  inverter = take_control(port)
  bounces_at = u64_at(call(watcher, [0x01]), 3) + longest_ticks
  for _ in 0..3 { send(inverter, longest_advance) }
  Net.close(inverter)

  if wait_until_open(watcher, bounces_at + batch_ticks) < bounces_at {
    panic("a hang-up was taken for a reset")
  }
}

// A newcomer waits for a batch or so of each advance, and not until they've all finished.
fn check_an_emergency_stop_in_a_crowd(port: net.Port) {
  inverter = take_control(port)
  rigs = start_advances(port, 400)
  for _ in 0..3 {
    _ = tasks.sleep(300ms)
    _ = call(inverter, [0x01])
    status = tasks.limit_waits(60s, () => call(net.connect("127.0.0.1", port), [0x04])) catch _ {
      panic("an emergency stop wasn't answered")
    }

    if u64_at(status, 3) > rigs.size * longest_ticks / 2 { panic("an emergency stop had to queue") }
  }

  for rig in take rigs { net.reset(rig) }
}

fn main() {
  with_server(0, [], check_a_piped_run)
  with_server(0, [], check_a_finished_run)
  with_server(0, [], check_resets)
  with_server(0, [], check_a_killed_run)
  with_server(0, [], check_a_hang_up)
  with_server(0, [], check_an_emergency_stop_in_a_crowd)
  check_a_shutdown_during_advances()
}
