// A relay that joins two devices when their owners tap the same rhythm together.
import cli
import net
import tasks
import server/listener
import ./judge
import ./relay { Shared }
import ./talk

data Options is cli.Cli {
  listen: net.Address,  // where devices connect
}

// The exit code is 2 for a bad option, and 1 for any other failure.
fn main() {
  Options { listen: address } = cli.read<Options>("tap-relay")
  with Shared = relay.new() {
    has_listened = listener.serve(
      address.host,
      address.port,
      talk.options,
      port => Console.line("listening on {address.line_with_port(port)}"),
      connection => talk.handle_connection(edit connection),
      talk.send_goodbye,
      background: judge.run,
    )
    if not has_listened { tasks.quit(1) }
  }
}
