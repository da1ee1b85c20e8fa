// Runs the built server while long advances keep it busy. Work takes no time in a scene, so only
// this can show what happens partway through one.
import net
import tasks
import ./client {
  call_for_status, dial, dial_many, longest_advance, longest_ticks, read_record, read_status, send,
  take_control, with_server,
}
import ./replies { Status }
import ./requests

const batch_ticks = 500  // Other callers are served after each.

// Returns a caller who controls the pack and is drawing an amp.
fn start_drawing(port: net.Port) -> net.Conn {
  inverter = take_control(port)
  _ = call_for_status(inverter, requests.current(-1_000))
  inverter
}

// The ticks at which the record says that a controller left.
fn read_leavings(caller: net.Conn) -> List<Int> {
  read_record(caller).filter(it => it.kind == replies.controller_left).map(it => it.ticks)
}

// ## Piped runs

// Sends a whole run at once, which connects, advances 300 ticks, and draws 10 A through that many
// of the longest advances. Then it closes the sending side.
fn start_a_piped_run(run: net.Conn, long_advances: Size) {
  opening = [requests.connect, requests.advance(300), requests.current(-10_000)]
  run.add(requests.framed_together(opening + List.filled(long_advances, longest_advance)))
  Net.shutdown(run)
}

fn read_statuses_to_end(caller: net.Conn) -> List<Status> {
  var frames = List<u8>()
  while caller.next() is some(bytes) { frames.extend(bytes) }
  replies.split_frames(frames).map(it => replies.parse_status(it))
}

// Closing the sending side isn't a hang-up, so the current flows through every advance.
fn check_that_a_piped_run_keeps_the_pack(port: net.Port) {
  run = dial(port)
  _ = read_status(run)  // A run needn't be the first thing on its connection.
  start_a_piped_run(run, long_advances: 2)
  [_, _, before, _, after] = read_statuses_to_end(run) else panic("a piped run lost a reply")

  microcoulombs_per_tick = 100_000  // 10 A for 10 ms
  if after.discharged - before.discharged != 2 * longest_ticks * microcoulombs_per_tick {
    panic("a piped run lost the pack")
  }
}

fn check_that_a_piped_run_leaves_after_its_last_reply(port: net.Port) {
  run = dial(port)
  start_a_piped_run(run, long_advances: 1)
  [_, _, _, last] = read_statuses_to_end(run) else panic("a piped run lost a reply")
  if last is not Status { ticks: 65_835, switches: :connected, current: -10_000, .. } {
    panic("a piped run was cut short")
  }

  if read_leavings(dial(port)) != [last.ticks] { panic("a finished run's event is wrong") }
}

// ## Resets and hang-ups

// Returns the tick that's on show once the switches have opened.
fn wait_until_open(watcher: net.Conn, latest_tick: Int) -> Int {
  for _ in 0..10_000 {
    status = read_status(watcher)
    if status.ticks > latest_tick { panic("the pack ran on with no controller") }
    if status.switches is :open { return status.ticks }
    _ = tasks.sleep(1ms)
  }

  panic("the switches stayed closed")
}

// Checks that the switches open within a batch of the reset, and returns the tick then on show.
fn reset_controller(inverter: net.Conn, watcher: net.Conn) -> Int {
  net.reset(inverter)
  wait_until_open(watcher, read_status(watcher).ticks + batch_ticks)
}

// When a caller closes its sending side.
type HalfClose = not_at_all | with_its_requests | while_being_served

// The controller sends `backlog` and reads none of the replies.
fn check_a_reset(port: net.Port, backlog: [List<u8>], half_close: HalfClose) {
  watcher = dial(port)
  inverter = start_drawing(port)
  for request in backlog { send(inverter, request) }
  if half_close is :with_its_requests { Net.shutdown(inverter) }
  _ = tasks.sleep(20ms)  // The server starts on it.
  if half_close is :while_being_served {
    Net.shutdown(inverter)
    _ = tasks.sleep(20ms)
  }

  _ = reset_controller(inverter, watcher)
}

// Whatever the controller's session is doing, a reset opens the switches within a batch of ticks.
fn check_resets(port: net.Port) {
  kinds_of_work: List<List<u8>> = [
    requests.read_status,
    requests.read_cells,
    requests.connect,
    requests.advance(batch_ticks),
    longest_advance,
  ]
  for request in kinds_of_work {
    for count in [1, 2, 1_000] {
      for half_close in HalfClose.all {
        check_a_reset(port, List.filled(count, request), half_close)
      }
    }
  }
}

fn check_that_a_killed_run_loses_the_pack(port: net.Port) {
  watcher = dial(port)
  run = dial(port)
  start_a_piped_run(run, long_advances: 1)
  while read_status(watcher).ticks <= 1_000 {}

  opened_at = reset_controller(run, watcher)
  _ = tasks.sleep(50ms)
  if read_leavings(watcher) != [opened_at] { panic("a killed run's event is wrong") }
  if call_for_status(watcher, requests.connect).ticks != opened_at {
    panic("a killed run's advance went on")
  }
}

// A plain hang-up can't be seen until the first advance's reply bounces, which is a reset.
fn check_a_hang_up(port: net.Port) {
  watcher = dial(port)
  inverter = start_drawing(port)
  bounces_at = read_status(watcher).ticks + longest_ticks
  for _ in 0..3 { send(inverter, longest_advance) }
  Net.close(inverter)

  if wait_until_open(watcher, bounces_at + batch_ticks) < bounces_at {
    panic("a hang-up was taken for a reset")
  }
}

// ## Crowds

// Starts the longest advance on each of `count` connections, which all arrive at once.
fn start_advances(port: net.Port, count: Size) -> List<net.Conn> {
  rigs = dial_many(port, count)
  for rig in rigs { send(rig, longest_advance) }
  rigs
}

// A newcomer waits for a batch or so of each advance, and not until they've all finished.
fn check_an_emergency_stop_in_a_crowd(port: net.Port) {
  inverter = start_drawing(port)
  rigs = start_advances(port, 400)
  for _ in 0..3 {
    _ = tasks.sleep(300ms)
    _ = read_status(inverter)
    status = tasks.limit_waits(
      60s,
      () => call_for_status(dial(port), requests.disconnect),
    ) catch _ {
      panic("an emergency stop wasn't answered")
    }

    if status.ticks > rigs.size * longest_ticks / 2 { panic("an emergency stop had to queue") }
  }

  for rig in take rigs { net.reset(rig) }
}

// There's more to do than the shutdown has time for. The first advance that's answered has to show
// all of its ticks, the second all of both, and so on.
fn check_a_shutdown_during_advances() {
  var rigs = List<net.Conn>()
  with_server(port => { rigs = start_advances(port, 100) })

  var answers = List<Int>()
  for rig in rigs {
    // A caller who isn't answered finds its connection closed, or reset.
    frame = (rig.next() catch _ { none }) else continue
    answers.push(replies.parse_status(frame[2..]).ticks)
  }

  for index, ticks in answers.sorted() {
    if ticks < (index + 1) * longest_ticks { panic("part of an advance was called a success") }
  }
}

fn main() {
  with_server(check_that_a_piped_run_keeps_the_pack)
  with_server(check_that_a_piped_run_leaves_after_its_last_reply)
  with_server(check_resets)
  with_server(check_that_a_killed_run_loses_the_pack)
  with_server(check_a_hang_up)
  with_server(check_an_emergency_stop_in_a_crowd)
  check_a_shutdown_during_advances()
}
