// Stops a slow report for real. A scene only counts steps, and has no helper thread to interrupt.
import net
import settings
import shared_state
import tasks
import server/listener
import /src/collector { Shared }
import /src/console
import /src/warnings { WarningBoard, Warnings }
import /src/snapshot { Name, Snapshot, Task, Wait }

fn task(name: Name, holds: [Name], awaited: [Name] = []) -> Task {
  awaits = if awaited.is_empty() { none } else { Wait { id: 1, needs: :all, of: Set.of(awaited) } }
  Task { name, holds: Set.of(holds), awaits, cost: 1 }
}

// Its `blockers` takes seconds, since each root has a long chain behind it.
fn slow_pileup() -> Snapshot {
  roots = List.filled_by(10_000, at => task("r{at}", ["c0", "own{at}"]))
  owners = List.filled_by(10_000, at => task("o{at}", [], ["own{at}"]))
  chain = List.filled_by(16_000, at => task("t{at}", ["c{at + 1}"], ["c{at}"]))
  Snapshot { service: "shop", boot: 1, seq: 1, after: none, tasks: roots + owners + chain }
}

fn expect_reply(port: net.Port, command: Str, start: Str) {
  operator = net.connect("127.0.0.1", port)
  operator.add("{command}\n".bytes)
  reply = (operator.next() else []).utf8_lossy()
  if not reply.starts_with(start) { panic("{command} was answered with {reply}") }
}

fn main() {
  port = settings.port("PORT") else panic("PORT isn't set")
  with Shared = collector.new("run"), WarningBoard = Warnings {} {
    (pileup, now, time) = (slow_pileup(), Clock.monotonic(), Clock.now())
    _ = shared_state.change(Shared, (state, _) => state.accept(pileup, now, time))
    _ = listener.serve(
      "127.0.0.1",
      port,
      console.options,
      _ => {},
      connection => console.handle_connection(edit connection, expiry: 30s, report_time: 100ms),
      console.send_goodbye,
      background: () => {
        {
          expect_reply(port, "blockers", "error: the report couldn't be finished\n")
          expect_reply(port, "services", "shop: 36000 tasks")
        } catch e {
          panic("{e}")
        }

        tasks.quit(0)
      },
    )
    panic("the listener ended early")
  }
}
