// The current limits that the pack publishes, which are those of its weakest cells.
part of pack

pub fn Pack.charge_limit(self) -> Milliamps {
  // **Charging.** The limit suits every cell, and it's the limit of one of them.
  claim result >= 0 and every one in @cells { result <= one.charge_limit() }
  claim if @switches is :connected(_) {
    any one in @cells { result == one.charge_limit() }
  } else {
    result == 0
  }

  // Firmware can trust it. At that current no cell is over 4.2 V, or filling in under an hour.
  claim every one in @cells {
    one.voltage(result) <= 4_200_000 and result <= one.capacity_mah
  }

  // One full cell stops all charging, however empty the others are.
  claim every one in @cells { one.charge < one.capacity() or result == 0 }

  if @switches is :connected(_) { lowest(@cells, one => one.charge_limit()) } else { 0 }
}

pub fn Pack.discharge_limit(self) -> Milliamps {
  // **Discharging.** The limit suits every cell, and it's the limit of one of them.
  claim result >= 0 and every one in @cells { result <= one.discharge_limit() }
  claim if @switches is :connected(_) {
    any one in @cells { result == one.discharge_limit() }
  } else {
    result == 0
  }

  // Firmware can trust it. It pulls no cell under 3 V, and empties none in under half an hour.
  claim every one in @cells {
    result == 0 or (one.voltage(-result) >= 3_000_000 and result <= 2 * one.capacity_mah)
  }

  if @switches is :connected(_) { lowest(@cells, one => one.discharge_limit()) } else { 0 }
}

pub fn Pack.cause_of_limit(self, direction: Direction) -> Cause? {
  claim never panics
  claim (result is not none) == (@switches is :connected(_))

  // It's the lowest-numbered cell whose own limit is the pack's.
  claim if result is some(cause) {
    cause.index < @cells.size
      and cause.reason == @cells[cause.index].reason_for_limit(direction)
      and @is_limited_by(@cells[cause.index], direction)
      and every earlier in 0..Int(cause.index) { not @is_limited_by(@cells[earlier], direction) }
  }

  if @switches is not :connected(_) { return none }
  index =
    @cells.find_min_by(one => one.limit(direction)) else panic("a string has at least one cell")
  Cause { index: u8(index), reason: @cells[index].reason_for_limit(direction) }
}

spec fn Pack.is_limited_by(self, one: Cell, direction: Direction) -> Bool {
  match direction {
    :charging => one.charge_limit() == @charge_limit()
    :discharging => one.discharge_limit() == @discharge_limit()
  }
}

fn lowest(cells: Cells, measure: fn(Cell) -> Int) -> Int {
  cells.map(one => measure(one)).min() else panic("a string has at least one cell")
}
