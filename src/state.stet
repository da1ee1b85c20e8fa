// The state that all connections share. A change runs on a draft, so if it fails or panics, the
// state stays as it was and the other connections carry on.
import shared_state { SharedState }
import ./pack { Pack }

pub shared port Shared = SharedState<State>

pub type State { pub readonly battery: Pack }

pub fn new(take battery: Pack) -> SharedState<State> { shared_state.new(State { battery }) }
