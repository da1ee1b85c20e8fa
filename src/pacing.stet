// Moves the simulation along with real time.
import shared_state
import tasks
import ./state { Shared }
import ./units

// Simulated seconds for each real one. At 0, time moves only when a caller advances it.
pub type Speed = Int where 0 <= it <= 1_000

const wake_interval = 10ms

// Callers wait while a batch runs, so a backlog is worked off a little at a time.
const max_batch_ticks = 2_000

pub fn follow_real_time(speed: Speed) {
  if speed == 0 { return }

  start = Clock.monotonic()
  var done = 0
  while tasks.sleep(wake_interval) is :woke {
    due = (Clock.monotonic() - start).ms() * speed / units.tick_ms
    batch = min(due - done, max_batch_ticks)
    shared_state.change(Shared, (shared, _) => shared.advance(batch))
    done += batch
  }
}
