// waiting --snapshots HOST:PORT --operators HOST:PORT [--expiry 30s]
//
// Collects snapshots of what tasks hold and await, and tells operators who is waiting on whom.

import cli
import codec
import net
import shared_state
import tasks
import server/listener
import ./collector { Shared }
import ./console
import ./intake
import ./warnings { WarningBoard, Warnings }

data Options is cli.Cli {
  snapshots: net.Address,  // where services send snapshots, over UDP
  operators: net.Address,  // where operators connect, over TCP
  expiry: Duration = 30s,  // how long a silent service's tasks are kept
}

// The exit code is 2 for a bad option, and 1 for any other failure.
fn main() {
  Options { snapshots, operators, expiry } = cli.read<Options>("waiting")
  if expiry < 1s { fail cli.invalid("waiting", "--expiry must be at least 1s") }
  socket = net.listen_udp(snapshots.host, snapshots.port)
  with Shared = collector.new(run: codec.hex(Random.bytes(8))), WarningBoard = Warnings {} {
    has_listened = listener.serve(
      operators.host,
      operators.port,
      console.options,
      port => Console.line("listening on {operators.line_with_port(port)}"),
      connection => console.handle_connection(edit connection, expiry),
      console.send_goodbye,
      background: () => tasks.cancel_when(() => collect(socket), () => expire(expiry)),
    )
    if not has_listened { tasks.quit(1) }
  }
}

// Without snapshots, operators would be told that nothing is stuck, so it's better to exit.
fn collect(socket: net.Socket) {
  intake.serve(socket)
  if not tasks.is_canceled() {
    Log.line("the socket for snapshots failed")
    tasks.quit(1)
  }
}

fn expire(expiry: Duration) {
  while tasks.sleep(1s) is :woke {
    now = Clock.monotonic()

    // When memory is short, a change that removes nothing panics, and here that would end the
    // server.
    if shared_state.read(Shared, state => state.has_silent(now, expiry)) {
      shared_state.change(Shared, (state, _) => state.forget_silent(now, expiry))
    }

    if not shared_state.read(Shared, state => state.spent_marks(now, expiry)).is_empty() {
      shared_state.change(Shared, (state, _) => state.forget_spent_marks(now, expiry))
    }
  }
}
