// The state that all connections share. A change runs on a draft, so if it fails or panics, the
// state stays as it was and the other connections carry on.
import shared_state { SharedState }
import ./pack { Pack }
import ./protocol { Command }

pub shared port Shared = SharedState<State>

pub type State { pub readonly battery: Pack }

pub fn new(take battery: Pack) -> SharedState<State> { shared_state.new(State { battery }) }

pub fn State.apply(edit self, command: Command) {
  match command {
    :connect => @battery.connect()
    :disconnect => @battery.disconnect()
    :advance(ticks) => @advance(ticks)
  }
}

pub fn State.advance(edit self, ticks: Size) {
  for _ in 0..ticks { @battery.tick() }
}
