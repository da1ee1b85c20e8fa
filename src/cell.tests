test "the resting voltage follows the curve" {
  voltages = [0, 2, 5, 20, 50, 80, 100].map(percent => Cell(20_000, 5, percent).resting_voltage())
  expect voltages == [2_800_000, 3_000_000, 3_300_000, 3_600_000, 3_800_000, 4_000_000, 4_200_000]
}

test "charge is counted in microcoulombs" {
  expect Cell(1_000, 5, 50).charge == 1_800_000_000
  expect Cell(100_000, 5, 100).fullness() == 1_000_000
}

test "the charge limit tapers to nothing at the ceiling" {
  limits = [0, 90, 95, 99, 100].map(percent => Cell(20_000, 5, percent).charge_limit())
  expect limits == [20_000, 20_000, 10_000, 2_000, 0]
}

test "the discharge limit tapers to nothing at the floor" {
  limits = [100, 4, 3, 2, 0].map(percent => Cell(20_000, 5, percent).discharge_limit())
  expect limits == [40_000, 40_000, 20_000, 0, 0]
}
