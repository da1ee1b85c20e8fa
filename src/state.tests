// Random sessions, watched by an auditor who sees only what the pack shows and keeps separate
// books.
import ./cell { CapacityMah, Condition, Percent }
import ./helpers { healthy_cell }
import ./units { Milliohms }

type Who = Int where 0 <= it <= 1
type Index = u8 where it <= 3
type Nudge = Int where -1 <= it <= 1
type MildCelsius = Int where -25 <= it <= 65

data CellPlan { capacity_mah: CapacityMah, resistance: Milliohms, percent: Percent }
type Plans = List<CellPlan> where 1 <= it.size <= 4

type Step =
  | connect_and_wait(Who)
  | send(Who, Command)
  | request_current(Who, i32)
  | harm_cell(Index, Milliohms, MildCelsius, leak_milliamps: u16)
  | wear_cell(Who, Index, CapacityMah)
  | wear_cell_to_its_charge(Index, Nudge)
  | leave(Who)
  | wait(ticks: u8)

type Steps = List<Step> where it.size <= 30

type Audit { state: State, charges: List<Int>, capacities: List<CapacityMah> }

fn Audit.new(plans: Plans) -> Audit {
  cells = plans.map(plan => healthy_cell(plan.capacity_mah, plan.resistance, plan.percent))
  Audit {
    state: State { battery: Pack(cells) },
    charges: plans.map(plan => plan.capacity_mah * 36_000 * plan.percent),
    capacities: plans.map(plan => plan.capacity_mah),
  }
}

fn Audit.take_step(edit self, step: Step) {
  match step {
    :connect_and_wait(who) => {
      @send(who, :connect)
      @wait(300)
    }
    :send(who, command) => @send(who, command)
    :request_current(who, milliamps) => @send(who, :request_current(milliamps))
    :harm_cell(index, resistance, ambient_celsius, leak_milliamps) =>
      @send(0, :set_condition(index, Condition { resistance, ambient_celsius, leak_milliamps }))
    :wear_cell(who, index, capacity_mah) => @send(who, :set_capacity(index, capacity_mah))
    :wear_cell_to_its_charge(index, nudge) => {
      charge = @charges.get(index) else return
      capacity_mah = CapacityMah.of(charge.ceil_div(3_600_000) + nudge) else return
      @send(0, :set_capacity(index, capacity_mah))
    }
    :leave(who) => @state.leave(CallerId(who))
    :wait(ticks) => @wait(ticks)
  }
}

fn Audit.send(edit self, who: Who, command: Command) {
  if command is :set_capacity(index, capacity_mah)
      and @charges.get(index) is some(charge)
      and charge <= capacity_mah * 3_600_000 {
    @capacities[index] = capacity_mah
  }

  before = @state
  @state.apply(CallerId(who), command) catch _ { expect @state == before }
}

fn Audit.wait(edit self, ticks: Size) {
  for _ in 0..ticks { @tick() }
}

fn Audit.tick(edit self) {
  before = @state.battery
  bleeding = before.bleeding()
  for index, one in before.cells {
    moved = before.current() * 10 - if bleeding[index] { 1_000 } else { 0 }
    @charges[index] = max(@charges[index] + moved - Int(one.condition.leak_milliamps) * 10, 0)
  }

  @state.advance(1)
  expect @state.battery.cells.map(one => one.charge) == @charges
}

test "any session keeps the books, and every state fits a reply" (plans: Plans, steps: Steps) {
  var audit = Audit(plans)
  audit.take_step(:connect_and_wait(0))
  for step in steps {
    audit.take_step(step)
    battery = audit.state.battery
    expect battery.cells.map(one => one.charge) == audit.charges
    expect battery.cells.map(one => one.capacity_mah) == audit.capacities
    expect protocol.cells_frame(battery).size == 2 + 51 + 1 + 47 * plans.size
    if battery.switches is not :precharging(_) {
      expect -battery.discharge_limit() <= battery.current() <= battery.charge_limit()
    }
  }
}
