// Makes a string of unequal cells. The same seed always gives the same string.
import random
import ./cell { Cell, Condition, Percent }
import ./pack { CellCount, Pack }

// Each cell starts within three points of `percent`.
pub fn build_pack(count: CellCount, percent: Percent, seed: u64) -> Pack {
  var rng = random.new(seed), cells = List<Cell>()
  for _ in 0..count {
    capacity_mah = between(edit rng, 18_000, 22_000)
    condition = Condition {
      resistance: between(edit rng, 4, 8),
      ambient_celsius: between(edit rng, 20, 30),
      leak_milliamps: 0,
    }

    own_percent = between(edit rng, max(percent - 3, 0), min(percent + 3, 100))
    cells.push(Cell(capacity_mah, condition, own_percent))
  }

  Pack(cells)
}

fn between(edit rng: random.Rng, low: Int, high: Int) -> Int { low + rng.below(high - low + 1) }

test "the cells differ, and a seed repeats them" {
  cells = build_pack(16, 50, 1).cells
  expect cells == build_pack(16, 50, 1).cells
  expect cells != build_pack(16, 50, 2).cells
  expect cells.any(it => it.capacity_mah != cells[0].capacity_mah)
  expect cells.any(it => it.condition.resistance != cells[0].condition.resistance)
  expect cells.any(it => it.temperature() != cells[0].temperature())
}

test "any options give a pack" (count: CellCount, percent: Percent, seed: u64) {
  cells = build_pack(count, percent, seed).cells
  expect cells.size == count
  expect cells.all(it => (it.fullness() - percent * 10_000).abs() <= 30_000)
  for one in cells {
    expect 18_000 <= one.capacity_mah <= 22_000 and 4 <= one.condition.resistance <= 8
    expect 20_000_000 <= one.temperature() <= 30_000_000 and one.condition.leak_milliamps == 0
  }
}

test "a new pack connects unless a cell is empty" (count: CellCount, percent: Percent, seed: u64) {
  var battery = build_pack(count, percent, seed)
  has_empty_cell = battery.cells.any(it => it.charge == 0)
  expect percent <= 3 or not has_empty_cell

  battery.connect()
  while battery.switches is :precharging(_) { battery.tick() }
  expect battery.switches == if has_empty_cell { :open(:weak_cell) } else { :connected(0) }
}
