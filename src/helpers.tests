import ./cell { CapacityMah, Cell, Condition, Percent }
import ./units { Milliohms }

pub fn healthy(resistance: Milliohms) -> Condition {
  Condition { resistance, ambient_celsius: 25, leak_milliamps: 0 }
}

pub fn healthy_cell(capacity_mah: CapacityMah, resistance: Milliohms, percent: Percent) -> Cell {
  Cell(capacity_mah, healthy(resistance), percent)
}
