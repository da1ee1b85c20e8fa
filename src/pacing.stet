// Moves the simulation along, with real time or at a caller's request.
import shared_state
import tasks
import ./state { Shared }
import ./units

// Simulated seconds for each real one. At 0, time moves only when a caller advances it.
pub type Speed = Int where 0 <= it <= 1_000

const wake_interval = 10ms

// Callers wait while a batch runs, so a long stretch is cut into batches of a few milliseconds.
// A short string's are far quicker, and `yield_now` lets a millisecond of those run together.
const max_batch_ticks = 500

// The server is stopping, and only some of the ticks have passed.
pub data CutShort {}

// `between_batches` may fail, to give up on the rest.
pub fn advance<E>(ticks: Size, between_batches: fn() fails E) {
  for done in 0..ticks by max_batch_ticks {
    if done > 0 {
      if not tasks.yield_now() { fail CutShort {} }
      between_batches()
    }

    shared_state.change(Shared, (shared, _) => shared.advance(min(ticks - done, max_batch_ticks)))
  }
}

pub fn follow_real_time(speed: Speed) {
  if speed == 0 { return }

  start = Clock.monotonic()
  var done = 0
  while tasks.sleep(wake_interval) is :woke {
    due = (Clock.monotonic() - start).ms() * speed / units.tick_ms
    advance(due - done, () => {}) catch CutShort(_) { return }
    done = due
  }
}
