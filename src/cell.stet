// One lithium-ion cell.
import ./units { Microcoulombs, Microdegrees, Microvolts, Milliamps, Milliohms, degree }

const ceiling_voltage = 4_200_000
const floor_voltage = 3_000_000

// A precharge may use the reserve under the floor, or a flat pack could never reach a charger.
const precharge_floor_voltage = 2_500_000

// A cell settles 2 degrees above its surroundings for each watt, with a time constant of 100 s.
const nanowatts_per_microdegree = 500
const warming_ticks = 100_000 / units.tick_ms

const max_capacity_mah = 100_000

// No cell is rated for more current than the largest one may give.
pub const max_milliamps = full_rating(max_capacity_mah, :discharging)

// No cell drops more than this in its resistance, which with the current bounds how warm it gets.
const max_drop = ceiling_voltage - precharge_floor_voltage
const max_warming = max_milliamps * max_drop / nanowatts_per_microdegree

// A cell may carry no current at or beyond these temperatures. Its rating rises in a straight line
// from each end, and is whole from `derating_span` inside.
data Window { coldest: Microdegrees, hottest: Microdegrees }

fn Window.has(self, temperature: Microdegrees) -> Bool { @coldest < temperature < @hottest }

const charge_window = Window { coldest: 0, hottest: 50 * degree }
const discharge_window = Window { coldest: -20 * degree, hottest: 60 * degree }
const derating_span = 10 * degree

const bleed_milliamps = 100
const bleed_margin = 5_000  // A cell has to be half a percent fuller than the emptiest.

// Unequal cells can be level at only one point, and the top is the useful one. This also keeps a
// leaking cell from dragging the rest down with it.
const min_fullness_to_bleed = 800_000

pub type CapacityMah = Int where 1_000 <= it <= max_capacity_mah
pub type Percent = Int where 0 <= it <= 100

// How full a cell is, in millionths of its capacity.
pub type Fullness = Int where 0 <= it <= 1_000_000

pub type AmbientCelsius = Int where -128 <= it <= 127

pub type Direction = charging | discharging

// What sets one of a cell's limits.
pub type Reason = full_rating | temperature | voltage_or_charge

// What can go wrong with a cell, or around it.
pub data Condition { resistance: Milliohms, ambient_celsius: AmbientCelsius, leak_milliamps: u16 }

pub type Cell {
  pub readonly capacity_mah: CapacityMah,
  pub readonly condition: Condition,
  pub readonly initial_charge: Microcoulombs,
  pub readonly charge: Microcoulombs,
  pub readonly bled: Microcoulombs = 0,
  pub readonly leaked: Microcoulombs = 0,
  warming: Size = 0,  // Microdegrees above its surroundings, from its own heat.
}
  where 0 <= charge <= capacity_mah * units.microcoulombs_per_mah
    and 0 <= initial_charge <= max_capacity_mah * units.microcoulombs_per_mah
  claim @bled >= 0 and @leaked >= 0 and @warming <= max_warming

  // The books can't be made to balance by changing where they began.
  claim every method { @initial_charge == old @initial_charge }

  claim every method except [set_capacity] { @capacity_mah == old @capacity_mah }

pub fn Cell.new(capacity_mah: CapacityMah, condition: Condition, percent: Percent) -> Cell {
  charge = capacity_mah * (units.microcoulombs_per_mah / 100) * percent
  Cell { capacity_mah, condition, initial_charge: charge, charge }
}

pub fn Cell.set_condition(edit self, condition: Condition) {
  // The cell keeps its charge and its own heat.
  claim identical(self, Cell { ..old self, condition })

  @condition = condition
}

// Whether the charge that the cell holds would fit in this capacity.
pub fn Cell.fits_in(self, capacity_mah: CapacityMah) -> Bool {
  @charge <= capacity_mah * units.microcoulombs_per_mah
}

pub fn Cell.set_capacity(edit self, capacity_mah: CapacityMah) {
  require @fits_in(capacity_mah)

  // The cell keeps its charge, so a smaller cell is a fuller one.
  claim identical(self, Cell { ..old self, capacity_mah })

  @capacity_mah = capacity_mah
}

// ## Readings

pub fn Cell.capacity(self) -> Microcoulombs { @capacity_mah * units.microcoulombs_per_mah }

pub fn Cell.fullness(self) -> Fullness {
  // A millionth of a milliamp-hour is 3.6 µC, and the result is rounded down.
  claim 36 * result * @capacity_mah <= 10 * @charge < 36 * (result + 1) * @capacity_mah

  @charge * 1_000_000 / @capacity()
}

// The voltage with no current flowing.
pub fn Cell.resting_voltage(self) -> Microvolts { resting_voltage_at(@fullness()) }

// The voltage at the terminals while `current` flows through the string.
pub fn Cell.voltage(self, current: Milliamps) -> Microvolts {
  @resting_voltage() + current * @condition.resistance
}

pub fn Cell.temperature(self) -> Microdegrees { @condition.ambient_celsius * degree + @warming }

pub fn Cell.is_too_hot_or_cold(self) -> Bool { not discharge_window.has(@temperature()) }

// The net charge that the string must have brought this cell, going by its own books.
pub spec fn Cell.accounted_charge(self) -> Microcoulombs {
  @charge - @initial_charge + @bled + @leaked
}

pub spec fn Cell.has_same_books_as(self, other: Cell) -> Bool {
  @initial_charge == other.initial_charge
    and @charge == other.charge
    and @bled == other.bled
    and @leaked == other.leaked
}

fn resting_voltage_at(fullness: Fullness) -> Microvolts {
  claim 2_800_000 <= result <= 4_200_000
  claim (result == 2_800_000) == (fullness == 0)
    and (result == 4_200_000) == (fullness == 1_000_000)

  match fullness {
    0..=49_999 => 2_800_000 + fullness * 10
    50_000..=199_999 => 3_300_000 + (fullness - 50_000) * 2
    200_000..=799_999 => 3_600_000 + (fullness - 200_000) * 2 / 3
    else => 4_000_000 + (fullness - 800_000)
  }
}

pub proof fn a_fuller_cell_has_no_lower_voltage(emptier: Fullness, fuller: Fullness) {
  require emptier <= fuller

  claim resting_voltage_at(emptier) <= resting_voltage_at(fuller)
}

// ## Limits

// A cell is rated to fill in an hour, and to empty in half an hour.
fn full_rating(capacity_mah: CapacityMah, direction: Direction) -> Milliamps {
  match direction {
    :charging => capacity_mah
    :discharging => 2 * capacity_mah
  }
}

// What's left of the full rating at the cell's temperature.
fn Cell.rated_charge(self) -> Milliamps {
  claim result <= @capacity_mah
  claim if 10_000_000 <= @temperature() <= 40_000_000 { result == @capacity_mah }

  derated(full_rating(@capacity_mah, :charging), @temperature(), charge_window)
}

fn Cell.rated_discharge(self) -> Milliamps {
  claim result <= 2 * @capacity_mah
  claim if -10_000_000 <= @temperature() <= 50_000_000 { result == 2 * @capacity_mah }

  derated(full_rating(@capacity_mah, :discharging), @temperature(), discharge_window)
}

fn derated(rating: Size, temperature: Microdegrees, window: Window) -> Milliamps {
  claim 0 <= result <= rating
  claim if temperature <= window.coldest or temperature >= window.hottest { result == 0 }
  claim if window.coldest + derating_span <= temperature <= window.hottest - derating_span {
    result == rating
  }

  margin = min(temperature - window.coldest, window.hottest - temperature)
  rating * margin.clamp(0, derating_span) / derating_span
}

pub spec fn Cell.may_take(self, current: Int) -> Bool {
  current <= @rated_charge()
    and @resting_voltage() + current * @condition.resistance <= 4_200_000
    and @can_carry(current)
}

pub spec fn Cell.may_give(self, current: Int, floor: Int) -> Bool {
  current <= @rated_discharge()
    and @resting_voltage() - current * @condition.resistance >= floor
    and @can_carry(-current)
}

pub fn Cell.charge_limit(self) -> Milliamps {
  // It's the largest current that the cell may take.
  claim result >= 0 and @may_take(result) and not @may_take(result + 1)

  by_voltage = (ceiling_voltage - @resting_voltage()) / @condition.resistance
  by_room = (@capacity() - @charge) / units.tick_ms
  min(@rated_charge(), min(by_voltage, by_room))
}

pub fn Cell.discharge_limit(self) -> Milliamps {
  // It's the largest current that the cell may give, or 0 if the cell is under its floor.
  claim result >= 0 and (result == 0 or @may_give(result, floor: 3_000_000))
  claim not @may_give(result + 1, floor: 3_000_000)

  @supply_limit(floor_voltage)
}

pub fn Cell.limit(self, direction: Direction) -> Milliamps {
  match direction {
    :charging => @charge_limit()
    :discharging => @discharge_limit()
  }
}

pub fn Cell.reason_for_limit(self, direction: Direction) -> Reason {
  // It's the first of the three that equals the limit.
  claim (result is :full_rating) == match direction {
    :charging => @charge_limit() == @capacity_mah
    :discharging => @discharge_limit() == 2 * @capacity_mah
  }

  claim (result is :voltage_or_charge) == match direction {
    :charging => @charge_limit() < @rated_charge()
    :discharging => @discharge_limit() < @rated_discharge()
  }

  // A mild temperature is never blamed.
  claim result is not :temperature or not (10_000_000 <= @temperature() <= 40_000_000)

  (full, reduced) = match direction {
    :charging => (full_rating(@capacity_mah, :charging), @rated_charge())
    :discharging => (full_rating(@capacity_mah, :discharging), @rated_discharge())
  }

  limit = @limit(direction)
  if limit == full {
    :full_rating
  } else if limit == reduced {
    :temperature
  } else {
    :voltage_or_charge
  }
}

// The most that the cell may give to a precharge.
pub fn Cell.precharge_limit(self) -> Milliamps {
  claim result >= 0 and @may_give(result, floor: 2_500_000)
  claim not @may_give(result + 1, floor: 2_500_000)

  @supply_limit(precharge_floor_voltage)
}

fn Cell.supply_limit(self, floor: Microvolts) -> Milliamps {
  by_voltage = max(@resting_voltage() - floor, 0) / @condition.resistance
  by_charge = @charge / units.tick_ms
  min(@rated_discharge(), min(by_voltage, by_charge))
}

// ## Balancing

pub fn Cell.should_bleed(self, emptiest: Int) -> Bool {
  @fullness() >= min_fullness_to_bleed
    and @fullness() > emptiest + bleed_margin
    and charge_window.has(@temperature())
}

// ## Time

// Whether a tick of this current would leave the cell between empty and full.
pub spec fn Cell.can_carry(self, current: Int) -> Bool {
  0 <= @charge + current * units.tick_ms <= @capacity()
}

// Whether the books moved by just 10 ms of `current`, of a 100 mA bleed and of the leak that the
// cell was given. The leak falls short only if it has emptied the cell.
pub spec fn Cell.is_a_tick_after(self, before: Cell, current: Int, is_bleeding: Bool) -> Bool {
  bleed = @bled - before.bled
  leak = @leaked - before.leaked
  whole_leak = before.condition.leak_milliamps * 10
  @capacity_mah == before.capacity_mah
    and @initial_charge == before.initial_charge
    and @condition == before.condition
    and @charge == before.charge + current * 10 - bleed - leak
    and bleed == (if is_bleeding { 100 * 10 } else { 0 })
    and 0 <= leak <= whole_leak
    and (leak == whole_leak or @charge == 0)
}

pub fn Cell.tick(edit self, current: Milliamps, is_bleeding: Bool) {
  proved require @can_carry(current)
  proved require current.abs() <= max_milliamps
    and current.abs() * @condition.resistance <= max_drop
  proved require if is_bleeding { current >= 0 and @fullness() >= min_fullness_to_bleed }
  claim @is_a_tick_after(old self, current, is_bleeding)
  claim current != 0 or @temperature() <= old @temperature()  // Leaks and bleeds make no heat.

  @charge += current * units.tick_ms

  if is_bleeding {
    @charge -= bleed_milliamps * units.tick_ms
    @bled += bleed_milliamps * units.tick_ms
  }

  leak = min(Int(@condition.leak_milliamps) * units.tick_ms, @charge)  // It stops at empty.
  @charge -= leak
  @leaked += leak

  settled_warming = current * current * @condition.resistance / nanowatts_per_microdegree
  @warming += (settled_warming - @warming).floor_div(warming_ticks)
}
