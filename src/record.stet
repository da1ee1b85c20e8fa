// The pack's record of what has happened to it. Events are numbered from 1, by their order.
import ./faults { Fault, Offence }

const max_kept = 1_000
const max_page_size = 100

pub type Kind =
  | precharge_began
  | switch_closed
  | disconnected
  | controller_left
  | faulted(Fault, Offence?)  // Only a trip has an offence.
  | trip_reset
  | offence_began(Offence)
  | offence_ended

pub fn Kind.fault(self) -> Fault? {
  if self is :faulted(fault, _) { fault } else { none }
}

pub fn Kind.offence(self) -> Offence? {
  match self {
    :faulted(_, offence) => offence
    :offence_began(offence) => offence
    else => none
  }
}

pub data Event { ticks: Size, kind: Kind }

// A run of events, with no gaps.
pub data Page { first_number: u64, events: List<Event> }

pub type Record {
  // Every event that there has been. Only claims can read it, and it takes no memory.
  pub readonly history: ProofOnly<List<Event>> = proof_only([]),

  // Every change copies the pack, and few add an event, so the copies share this.
  kept: Frozen<List<Event>> = Frozen.of([]),
  count: Int = 0,
}
  claim @count == @history.size and @kept.value == @history[max(@count - 1_000, 0)..]

pub Record is Equal {
  fn equals(self, other: Record) -> Bool { @count == other.count and @kept == other.kept }
}

pub fn Record.new() -> Record { Record {} }

pub fn Record.add(edit self, ticks: Size, kind: Kind) {
  claim @history == old @history + [Event { ticks, kind }]

  event = Event { ticks, kind }
  @count = @count.checked_add(1) else out_of_numbers()
  @history = proof_only(@history + [event])
  @kept.edit_value(kept => {
    if kept.size == max_kept { _ = kept.remove(0) }
    kept.push(event)
  })
}

// Whether this record is the earlier one, with any new events after it.
pub spec fn Record.carries_on(self, earlier: Record) -> Bool {
  earlier.history.size <= @history.size
    and every index, event in earlier.history { @history[index] == event }
}

// At a million events a second, this would take 292,000 years.
pub fn out_of_numbers() -> never { panic("the record has used every event number") }

// The oldest kept events whose numbers are at least `from`.
pub fn Record.page(self, from: u64) -> Page {
  claim never panics
  claim @has_page(from, result)

  dropped = @count - @kept.size
  first_number = from.clamp(u64(dropped) + 1, u64(@count) + 1)
  skipped = Int(first_number - 1) - dropped
  Page { first_number, events: @kept.value[skipped..].first_items(max_page_size) }
}

// Whether the page has the first 100, or all, of the latest 1,000 events that are numbered `from`
// or more.
pub spec fn Record.has_page(self, from: Int, page: Page) -> Bool {
  first = max(max(from, 1), @history.size - 999)
  page.events.size == max(min(@history.size - first + 1, 100), 0)
    and every index, event in page.events {
      page.first_number == first and event == @history[first - 1 + index]
    }
}

test "a page has the oldest kept events from any number on" {
  count = each(0, 1, 100, 101, 999, 1_000, 1_001, 2_345)
  var record = Record()
  for number in 1..=count { record.add(ticks: number, kind: :disconnected) }

  for from in 0..count + 3 {
    page = record.page(u64(from))
    var numbers = List<Int>()
    for number in max(from, 1)..=count {
      if number > count - 1_000 and numbers.size < 100 { numbers.push(number) }
    }

    expect page.events.map(event => Int(event.ticks)) == numbers
    expect numbers.is_empty() or page.first_number == numbers[0]
  }

  expect record.page(u64.max_value()).events.is_empty()
}
