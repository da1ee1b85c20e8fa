import ./helpers { healthy, healthy_cell }

test "the resting voltage follows the curve" {
  voltages =
    [0, 2, 5, 20, 50, 80, 100].map(percent => healthy_cell(20_000, 5, percent).resting_voltage())
  expect voltages == [2_800_000, 3_000_000, 3_300_000, 3_600_000, 3_800_000, 4_000_000, 4_200_000]
}

test "charge is counted in microcoulombs" {
  expect healthy_cell(1_000, 5, 50).charge == 1_800_000_000
  expect healthy_cell(100_000, 5, 100).fullness() == 1_000_000
}

test "the charge limit tapers to nothing at the ceiling" {
  limits = [0, 90, 95, 99, 100].map(percent => healthy_cell(20_000, 5, percent).charge_limit())
  expect limits == [20_000, 20_000, 10_000, 2_000, 0]
}

test "the discharge limit tapers to nothing at the floor" {
  limits = [100, 4, 3, 2, 0].map(percent => healthy_cell(20_000, 5, percent).discharge_limit())
  expect limits == [40_000, 40_000, 20_000, 0, 0]
}

test "cold and heat reduce the limits, and stop charging first" {
  (ambient_celsius, charge, discharge) = each(
    (-20, 0, 0),
    (-15, 0, 20_000),
    (0, 0, 40_000),
    (1, 2_000, 40_000),
    (10, 20_000, 40_000),
    (40, 20_000, 40_000),
    (45, 10_000, 40_000),
    (50, 0, 40_000),
    (59, 0, 4_000),
    (60, 0, 0),
  )
  one = Cell(20_000, Condition { ..healthy(5), ambient_celsius }, 50)
  expect one.charge_limit() == charge and one.discharge_limit() == discharge
}

test "eight watts warm a cell by 16 degrees, and it cools again at rest" {
  (percent, current) = each((90, -40_000), (10, 40_000))
  var one = healthy_cell(100_000, 5, percent)
  for _ in 0..100_000 { one.tick(current, is_bleeding: false) }
  expect one.temperature() / 100_000 == 409
  for _ in 0..100_000 { one.tick(0, is_bleeding: false) }
  expect one.temperature() == 25_000_000
}

test "a leak stops when the cell is empty" {
  var one = Cell(1_000, Condition { ..healthy(5), leak_milliamps: 65_535 }, 1)
  one.tick(0, is_bleeding: false)
  expect one.leaked == 655_350
  for _ in 0..100 { one.tick(0, is_bleeding: false) }
  expect one.charge == 0 and one.leaked == one.initial_charge
}

test "where two reasons give the same limit, the first is named" {
  // At 90%, 5 mΩ lets 20 A in before the cell reaches 4.2 V, and 10 mΩ lets in half of that.
  (resistance, ambient_celsius, limit, reason) = each(
    (5, 25, 20_000, Reason.full_rating),
    (6, 25, 16_666, Reason.voltage_or_charge),
    (10, 45, 10_000, Reason.temperature),
    (11, 45, 9_090, Reason.voltage_or_charge),
  )
  one = Cell(20_000, Condition { ..healthy(resistance), ambient_celsius }, 90)
  expect one.charge_limit() == limit and one.reason_for_limit(:charging) == reason
}

test "a cell with a new capacity reads as one that was built with it, and the same charge" {
  (capacity_mah, percent) = each((10_000, 100), (12_500, 80), (20_000, 50), (100_000, 10))
  var one = healthy_cell(20_000, 5, 50)
  one.set_capacity(capacity_mah)
  expect one == healthy_cell(capacity_mah, 5, percent)
}

test "a capacity has to fit the charge that a cell holds now, and not what it began with" {
  var one = healthy_cell(2_000, 5, 50)
  expect one.fits_in(1_000)
  one.tick(1, is_bleeding: false)
  expect not one.fits_in(1_000) and one.fits_in(1_001)

  var drained = healthy_cell(1_001, 5, 100)
  for _ in 0..180 { drained.tick(-2_000, is_bleeding: false) }
  drained.set_capacity(1_000)
  expect drained.fullness() == 1_000_000 and drained.initial_charge > drained.capacity()
}
