// Handles an operator's connection. Each command is a line, and its reply ends with the line "end".
import net
import shared_state
import tasks
import server/listener
import ./collector { Shared }
import ./reports

const max_line_size = 256

pub const options: listener.Options = listener.Options {
  files_per_connection: 0,
  idle_timeout: 15m,  // A person may be typing, and reading what came back.
  shutdown_timeout: 4s,
  limits: tasks.Limits { cpu: :per_slice(10s), memory: 512 << 20 },
}

type Command = services

fn parse_command(line: [u8]) -> Command? {
  match (try line.utf8()).words().list() {
    ["services"] => :services
    else => none
  }
}

pub fn handle_connection(edit connection: listener.Connection) {
  loop {
    connection.mark_idle()
    line = connection.read_line(max_line_size)

    // A bad line closes the connection, since the client may be speaking some other protocol.
    command = parse_command(line) else return connection.send("error: try services\n")
    connection.send("{run_command(command)}end\n")
  }
}

fn run_command(command: Command) -> Text {
  services = shared_state.read(Shared, state => state.list())
  match command {
    :services => reports.services(services, Clock.monotonic())
  }
}

pub fn send_goodbye(socket: net.Conn, reason: listener.EndReason) {
  match reason {
    :full => _ = Net.write(socket, "error: the server is busy\n")
    :too_long => _ = Net.write(socket, "error: that line is too long\n")
    :draining | :idle | :stopped(_) | :closed | :aborted => {}
  }
}
