// waiting --snapshots HOST:PORT --operators HOST:PORT
//
// Collects snapshots of what tasks hold and await, and tells operators who is waiting on whom.

import cli
import net
import tasks
import server/listener
import ./collector { Shared }
import ./console
import ./intake

data Options is cli.Cli {
  snapshots: net.Address,  // where services send snapshots, over UDP
  operators: net.Address,  // where operators connect, over TCP
}

// The exit code is 2 for a bad option, and 1 for any other failure.
fn main() {
  Options { snapshots, operators } = cli.read<Options>("waiting")
  socket = net.listen_udp(snapshots.host, snapshots.port)
  with Shared = collector.new() {
    has_listened = listener.serve(
      operators.host,
      operators.port,
      console.options,
      port => Console.line("listening on {operators.line_with_port(port)}"),
      connection => console.handle_connection(edit connection),
      console.send_goodbye,
      background: () => collect(socket),
    )
    if not has_listened { tasks.quit(1) }
  }
}

// Without snapshots, operators would be told that nothing is stuck, so it's better to exit.
fn collect(socket: net.Socket) {
  intake.serve(socket)
  if not tasks.is_canceled() {
    Log.line("the socket for snapshots failed")
    tasks.quit(1)
  }
}
