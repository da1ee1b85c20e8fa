// Random sessions, beside a plain model of the trip, the latch and the record. The model takes the
// limits, the precharge and the temperature from what the pack shows, and works out the rest.
import cursor
import shared_state
import ../cell { CapacityMah, Condition }
import ../factory
import ../protocol { Command }
import ../state { CallerId, State }

type Grace = u16 where it <= 40
type Ticks = Int where 0 <= it <= 500
type Nudge = Int where -1 <= it <= 1
type Ambient = Int where -21 <= it <= 61

type Step =
  | connect(then_ticks: Ticks)
  | disconnect
  | leave
  | reset
  | set_tolerance(Grace, margin: u16)
  | request(milliamps: i32, then_ticks: Ticks)
  | request_near_the_margin(is_charging: Bool, nudge: Nudge, then_ticks: Grace)
  | set_ambient(Ambient)
  | set_capacity(CapacityMah)
  | wait_out_the_latch(Nudge)

type Steps = List<Step> where it.size <= 30

data Entry { ticks: Int, kind: Int, fault: Int = 0, requested: Int = 0, limit: Int = 0 }

type Model {
  real: State,
  grace: Int = 200,
  margin: Int = 1_000,
  count: Int = 0,
  was_offending: Bool = false,
  tripped_at: Int? = none,
  entries: List<Entry> = [],
}

fn Model.now(self) -> Int { @real.battery.ticks }
fn Model.note(edit self, kind: Int) { @entries.push(Entry { ticks: @now(), kind }) }

fn Model.send(edit self, command: Command) -> Bool {
  @real.apply(CallerId(1), command) catch _ { return false }
  true
}

fn Model.take_step(edit self, step: Step) {
  before = @real.battery
  was_open = before.switches is :open(_)
  match step {
    :connect(ticks) => {
      expect @send(:connect) == (@tripped_at is none)
      if was_open and @tripped_at is none { @note(1) }
      @wait(ticks)
    }
    :disconnect => {
      expect @send(:disconnect)
      if not was_open { @note(3) }
      @count = 0
    }
    :leave => {
      @real.leave(CallerId(1))
      if not was_open { @note(4) }
      @count = 0
    }
    :reset => {
      is_early = @tripped_at is some(at) and @now() < at + 1_000
      expect @send(:reset) != is_early
      if not is_early and @tripped_at.take() is not none { @note(6) }
    }
    :set_tolerance(grace, margin) => {
      expect @send(:set_tolerance(Tolerance { grace, margin }))
      @grace = grace
      @margin = margin
      @count = 0
    }
    :request(milliamps, ticks) => {
      _ = @send(:request_current(milliamps))
      @wait(ticks)
    }
    :request_near_the_margin(is_charging, nudge, ticks) => {
      edge = if is_charging {
        before.charge_limit() + @margin
      } else {
        -before.discharge_limit() - @margin
      }

      @take_step(:request(i32(edge + nudge), Int(ticks)))
    }
    :set_ambient(ambient_celsius) => expect @send(:set_condition(1, Condition {
      resistance: 5,
      ambient_celsius,
      leak_milliamps: 0,
    }))
    :set_capacity(capacity_mah) => {
      has_room = before.cells[0].charge <= capacity_mah * 3_600_000
      expect @send(:set_capacity(0, capacity_mah)) == has_room
    }
    :wait_out_the_latch(nudge) => if @tripped_at is some(at) {
      @wait(at + 1_000 + nudge - @now())
      @take_step(:reset)
    }
  }
}

fn Model.wait(edit self, ticks: Int) {
  for _ in 0..ticks { @tick() }
}

fn Model.tick(edit self) {
  before = @real.battery
  was_connected = before.switches is :connected(_)
  requested = Int(before.requested_current())
  limit = if requested > 0 { before.charge_limit() } else { before.discharge_limit() }
  offends = was_connected and requested.abs() > limit + @margin
  @real.advance(1)

  if offends and not @was_offending {
    @entries.push(Entry { ticks: @now(), kind: 7, requested, limit })
  }

  if was_connected and not offends and @was_offending { @note(8) }
  @was_offending = offends
  if @grace > 0 {
    @count = if offends { @count + 1 } else { max(@count - 1, 0) }
  }

  fault = protocol.status_frame(@real.battery)[2 + 2]
  if @grace > 0 and @count == @grace {
    expect fault == if requested > 0 { 4 } else { 5 }
    @entries.push(Entry { ticks: @now(), kind: 5, fault, requested, limit })
    @tripped_at = @now()
    @count = 0
  } else if before.switches is not :open(_) and fault != 0 {
    @entries.push(Entry { ticks: @now(), kind: 5, fault })
    @count = 0
  } else if not was_connected and @real.battery.switches is :connected(_) {
    @note(2)
  }

  expect (fault >= 4) == (@tripped_at is not none)
}

fn Model.read_record(self) -> List<Entry> {
  var entries = List<Entry>()
  loop {
    frame = protocol.events_frame(@real.battery, u64(entries.size + 1))
    if frame[2 + 51] == 0 { return entries }
    for bytes in frame[2 + 52..].chunks(28) {
      var fields = cursor.new(bytes)
      expect fields.be64() == entries.size + 1
      entries.push(Entry {
        ticks: Int(fields.be64()),
        kind: fields.u8(),
        fault: fields.u8(),
        requested: i32.wrap(fields.be32()),
        limit: fields.be32(),
      })
    }
  }
}

test "any session trips, latches and is recorded as the model says" (grace: Grace, steps: Steps) {
  var model = Model { real: shared_state.current(state.new(factory.build_pack(2, 50, 1))) }
  opening: List<Step> = [:connect(300), :set_tolerance(grace, 1_000)]
  for step in opening + steps {
    model.take_step(step)
    expect model.real.battery.monitor.count == model.count
    expect model.read_record() == model.entries
  }
}
