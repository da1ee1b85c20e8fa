// What can go wrong, in the terms that the pack, its record and the protocol share.
import ./cell { Direction, Reason }

// Why the pack opened its switches by itself.
pub type Fault =
  | precharge_timeout
  | weak_cell
  | temperature
  | tripped(direction: Direction, at_tick: Size)

// Which cell sets one of the pack's limits, and why.
pub data Cause { index: u8, reason: Reason }

// A request that was too far over its limit as a tick began.
pub data Offence { requested: i32, limit: u32, cause: Cause }
