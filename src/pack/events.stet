// Which events the pack has to record. These are the terms of its claims, and no code uses them.
part of pack

spec fn is_same_position(one: Switches, other: Switches) -> Bool {
  one == other or (one is :connected(_) and other is :connected(_))
}

spec fn is_accounted_for(switches: Switches, history: [Event]) -> Bool {
  latest = history.last() else return switches == :open(none)
  match latest.kind {
    :precharge_began => switches is :precharging(_)
    :switch_closed | :offence_began(_) | :offence_ended => switches is :connected(_)
    :disconnected | :controller_left | :trip_reset => switches == :open(none)
    :faulted(fault, _) => switches == :open(fault)
  }
}

// Whether the record has gained just this event, at the present tick, or for none has gained
// nothing.
pub spec fn Pack.has_recorded(self, kind: Kind?, since: Pack) -> Bool {
  @record.history == since.record.history + @as_events(kind)
}

spec fn Pack.as_events(self, happened: Kind?) -> [Event] {
  if happened is some(kind) { [Event { ticks: @ticks, kind }] } else { [] }
}

// The event for an offence that a tick would begin or end.
spec fn Pack.offence_event(self, offence: Offence?) -> Kind? {
  match (offence, @monitor.last_tick_offended, @switches) {
    (some(begun), false, _) => :offence_began(begun)
    (none, true, :connected(_)) => :offence_ended
    else => none
  }
}

// The event for what a tick did to the switches.
spec fn switching_event(before: Switches, after: Switches, offence: Offence?) -> Kind? {
  match (before, after) {
    (:open(_), _) => none
    (_, :open(some(fault))) if fault is :tripped(_, _) => :faulted(fault, offence)
    (_, :open(some(fault))) => :faulted(fault, none)
    (:precharging(_), :connected(_)) => :switch_closed
    else => none
  }
}
