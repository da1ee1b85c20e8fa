// Balancing bleeds the fullest cells, so that all of them can be filled.
part of pack

// Whether each cell's bleed resistor is on. Nothing is bled while the string gives current, since
// that charge is wanted.
pub fn Pack.bleeding(self) -> List<Bool> {
  claim result.size == @cells.size

  // **Balancing.** A cell is bled only if it's at least 80% full, and fuller than another by more
  // than half a percent. So the emptiest cell is never bled.
  claim every index, one in @cells {
    not result[index]
      or (one.fullness() >= 800_000
        and any other in @cells { other.fullness() + 5_000 < one.fullness() })
  }

  claim @current() >= 0 or not result.has(true)

  // A cell that's freezing or hot isn't bled.
  claim every index, one in @cells { not result[index] or 0 < one.temperature() < 50_000_000 }

  // Nothing else stops a cell from being bled.
  claim every index, one in @cells {
    result[index]
      or @current() < 0
      or one.fullness() < 800_000
      or not (0 < one.temperature() < 50_000_000)
      or every other in @cells { one.fullness() <= other.fullness() + 5_000 }
  }

  is_discharging = @current() < 0
  emptiest = lowest(@cells, one => one.fullness())
  @cells.map(one => not is_discharging and one.should_bleed(emptiest))
}
