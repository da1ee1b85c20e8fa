// One lithium-ion cell.
import ./units { Microcoulombs, Microvolts, Milliohms }

pub type CapacityMah = Int where 1_000 <= it <= 100_000
pub type Percent = Int where 0 <= it <= 100

// How full a cell is, in millionths of its capacity.
pub type Fullness = Int where 0 <= it <= 1_000_000

pub type Cell {
  pub readonly capacity_mah: CapacityMah,
  pub readonly resistance: Milliohms,
  pub readonly charge: Microcoulombs,
} where 0 <= charge <= capacity_mah * units.microcoulombs_per_mah

pub fn Cell.new(capacity_mah: CapacityMah, resistance: Milliohms, percent: Percent) -> Cell {
  Cell {
    capacity_mah,
    resistance,
    charge: capacity_mah * (units.microcoulombs_per_mah / 100) * percent,
  }
}

pub fn Cell.capacity(self) -> Microcoulombs { @capacity_mah * units.microcoulombs_per_mah }

pub fn Cell.fullness(self) -> Fullness { @charge * 1_000_000 / @capacity() }

// The voltage with no current flowing.
pub fn Cell.resting_voltage(self) -> Microvolts { resting_voltage_at(@fullness()) }

fn resting_voltage_at(fullness: Fullness) -> Microvolts {
  claim 2_800_000 <= result <= 4_200_000

  match fullness {
    0..=49_999 => 2_800_000 + fullness * 10
    50_000..=199_999 => 3_300_000 + (fullness - 50_000) * 2
    200_000..=799_999 => 3_600_000 + (fullness - 200_000) * 2 / 3
    else => 4_000_000 + (fullness - 800_000)
  }
}

pub proof fn a_fuller_cell_has_no_lower_voltage(emptier: Fullness, fuller: Fullness) {
  require emptier <= fuller

  claim resting_voltage_at(emptier) <= resting_voltage_at(fuller)
}
