// Handles an operator's connection. Each command is a line, and its reply ends with the line "end".
import cores
import net
import shared_state
import tasks
import server/listener
import server/slots
import ./blockers { Grouping }
import ./collector { Collector, Shared }
import ./reports { View }
import ./snapshot { Name, ServiceName }
import ./warnings { WarningBoard }

const max_line_size = 4_096

// Most reports take time in proportion to the graph, but a contrived graph can take far longer.
const max_report_time = 60s

pub const options: listener.Options = listener.Options {
  files_per_connection: 0,
  idle_timeout: 15m,  // A person may be typing, and reading what came back.
  shutdown_timeout: 4s,
  limits: tasks.Limits { cpu: :per_slice(10s), memory: 512 << 20 },
}

type Command =
  | blockers(grouping: Grouping, limit: Size?)
  | deadlocks
  | services
  | victims
  | without(labels: Set<Text>)

const usage =
  "error: try blockers [by service] [N], deadlocks, services, victims or without SERVICE/TASK ...\n"

fn parse_command(line: [u8]) -> Command? {
  words = (try line.utf8()).words().list()
  match words {
    ["blockers"] => :blockers(:by_task, none)
    ["blockers", limit] => :blockers(:by_task, try parse_limit(limit))
    ["blockers", "by", "service"] => :blockers(:by_service, none)
    ["blockers", "by", "service", limit] => :blockers(:by_service, try parse_limit(limit))
    ["deadlocks"] => :deadlocks
    ["services"] => :services
    ["victims"] => :victims
    ["without", _, ..] if words[1..].all(word => is_label(word)) =>
      :without(Set.of<Text>(words[1..].map(word => copy word)))
    else => none
  }
}

fn parse_limit(word: Str) -> Size? { Size.of(try word.parse_digits(10)) }

// Whether a task could have this label. A task's own name may have more slashes.
fn is_label(word: Str) -> Bool {
  (service, task) = word.cut('/')
  ServiceName.of(service) is not none and task is some(name) and Name.of(name) is not none
}

pub fn handle_connection(
  edit connection: listener.Connection,
  expiry: Duration,
  report_time: Duration = max_report_time,
) {
  loop {
    connection.mark_idle()
    line = connection.read_line(max_line_size)

    // A bad line closes the connection, since the client may be speaking some other protocol.
    command = parse_command(line) else return connection.send(usage)
    needed = read_in_turn(state => memory_needed(command, state))
    connection.reserve_memory(needed else fail listener.EndReason.full)
    reply = compute_reply(command, expiry, report_time) catch stop {
      Log.line("a report was stopped: {stop}")
      return connection.send("error: the report couldn't be finished\n")
    }

    connection.send(reply else fail listener.EndReason.full)
  }
}

// About how many bytes it takes to build a reply.
fn memory_needed(command: Command, state: Collector) -> Int {
  match command {
    :services => state.sum(service => memory_per_entry(service.latest.service.size))
      + state.expired.all.sum(each => memory_per_entry(each.latest.service.size))
    :blockers(_, _) | :deadlocks | :victims | :without(_) =>
      state.sum(service => service.entries * memory_per_entry(service.longest_name()))
  }
}

// The figures were measured.
fn memory_per_entry(longest_name: Size) -> Int { 600 + 7 * longest_name }

// This runs on another thread, so that snapshots aren't dropped while a report is worked out.
// Returns none if the server is too busy, or is shutting down.
fn compute_reply(command: Command, expiry: Duration, time_limit: Duration) -> Text? {
  (services, outdated, expired) =
    try read_in_turn(state => (state.list(), state.outdated_names(), state.expired))
  now = Clock.monotonic()
  refusal_warnings = WarningBoard.recent(now, expiry)
  view = View { services, outdated, refusal_warnings, expired: expired.recent(now), now, expiry }
  warning_lines = reports.list_warnings(view)
  tasks.isolated(
    limits: tasks.Limits { cpu: :total(time_limit) },
    () => cores.compute(() => as_reply(warning_lines, run_command(command, view))),
  )
}

// Going through all of the services holds up the snapshots. So operators take turns, and each then
// rests for as long as it took, which leaves the intake half of the time however many are asking.
// Returns none if the server is shutting down.
fn read_in_turn<R: Owned>(look: pure fn(Collector) -> R) -> R? {
  slots.run_when_free("collector", () => 1, forever, () => {
    started = Clock.monotonic()
    seen = shared_state.read(Shared, look)
    _ = tasks.sleep(Clock.monotonic() - started)
    seen
  })
}

fn run_command(command: Command, view: View) -> Text {
  match command {
    :blockers(grouping, limit) => reports.list_blockers(view, grouping, limit)
    :deadlocks => reports.list_deadlocks(view)
    :services => reports.list_services(view)
    :victims => reports.list_victims(view)
    :without(labels) => reports.list_without(view, labels)
  }
}

// A line may begin with a name that a service chose. If it would read as an error or a warning,
// it's indented.
fn as_reply(warning_lines: Str, report: Str) -> Text {
  var reply = ""
  reply.reserve(warning_lines.size + report.size + "end\n".size)
  reply.add(warning_lines)
  for line in report.lines() {
    if line.starts_with("error:") or line.starts_with("warning:") { reply.add(" ") }
    reply.add("{line}\n")
  }

  reply.add("end\n")
  reply
}

pub fn send_goodbye(socket: net.Conn, reason: listener.EndReason) {
  match reason {
    :full => _ = Net.write(socket, "error: the server is busy\n")
    :too_long => _ = Net.write(socket, "error: that line is too long\n")
    :draining | :idle | :stopped(_) | :closed | :aborted => {}
  }
}
