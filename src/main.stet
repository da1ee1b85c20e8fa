import cli
import net
import tasks
import server/listener
import ./cell { Percent }
import ./factory
import ./pacing { Speed }
import ./pack { CellCount }
import ./state { Shared }
import ./talk

// Simulates a battery pack for inverter firmware, over a binary TCP protocol.
data Options is cli.Cli {
  listen: net.Address,    // where callers connect
  cells: CellCount = 16,  // how many cells are in the string
  charge: Percent = 50,   // about how full the cells start, in percent
  seed: u64 = 1,          // picks how the cells differ
  speed: Speed = 1,       // simulated seconds for each real one, or 0 to advance by hand
}

// The exit code is 2 for a bad option, and 1 for any other failure.
fn main() {
  options = cli.read<Options>("battery")
  with Shared = state.new(factory.build_pack(options.cells, options.charge, options.seed)) {
    has_listened = listener.serve(
      options.listen.host,
      options.listen.port,
      talk.options,
      port => Console.line("listening on {options.listen.line_with_port(port)}"),
      connection => talk.handle_connection(edit connection),
      talk.send_goodbye,
      background: () => pacing.follow_real_time(options.speed),
    )
    if not has_listened { tasks.quit(1) }
  }
}
