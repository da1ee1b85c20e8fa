import ./factory

fn ticks_so_far() -> Int { shared_state.read(Shared, shared => shared.battery.ticks) }

type Ticks = Int where 0 <= it <= 2_000

test "an advance succeeds exactly when all of its ticks have passed" (
  ticks: Ticks,
  is_canceled: Bool,
) with Shared = state.new(factory.build_pack(1, 50, 1)) {
  has_succeeded = tasks.limit_waits(if is_canceled { 0s } else { forever }, () => {
    advance(ticks, () => {}) catch _ { return false }
    true
  })

  expect has_succeeded == (ticks_so_far() == ticks)
  expect has_succeeded or is_canceled
}
