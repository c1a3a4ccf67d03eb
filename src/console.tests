// These tests serve operators with limits that are small enough to reach.
import sim
import server/scenarios { checkpoint, close, write_bytes }
import ./collector
import ./samples
import ./snapshot { Snapshot }
import ./warnings { Warnings }

with scenarios

// Many roots of one long chain, so that `blockers` has a long search to make for each.
fn slow_pileup() -> Snapshot {
  roots = List.filled_by(2_000, at => samples.task("r{at} holds c0 own{at}"))
  owners = List.filled_by(2_000, at => samples.task("o{at} awaits all own{at}"))
  chain = List.filled_by(2_000, at => samples.task("t{at} holds c{at + 1} awaits all c{at}"))
  Snapshot { service: "shop", boot: 1, seq: 1, after: none, tasks: roots + owners + chain }
}

fn serve(limits: listener.Options, report_time: Duration) -> u8 {
  with Shared = collector.new("run"), WarningBoard = Warnings {} {
    (now, time) = (Clock.monotonic(), Clock.now())
    pileup = slow_pileup()
    _ = shared_state.change(Shared, (state, _) => state.accept(pileup, now, time)) catch _ {
      return 1
    }

    has_listened = listener.serve(
      "127.0.0.1",
      8090,
      limits,
      listening_at => Console.line("listening on {listening_at}"),
      connection => handle_connection(edit connection, 30s, report_time),
      send_goodbye,
    )
    if has_listened { 0 } else { 1 }
  }
}

fn with_server(limits: listener.Options, report_time: Duration, scene: fn()) {
  scenarios.run(() => serve(limits, report_time), scene)
}

fn ask(operator: Str, command: Str) -> scenarios.Reply { write_bytes(operator, "{command}\n", 5s) }

test "a report that runs too long is stopped, and the server carries on" {
  sim.allow_panics(2)  // The stop ends both the computation and the unit of work that awaits it.
  with_server(options, 50ms, () => {
    since = checkpoint()
    reply = ask("ann", "blockers 1\nservices")
    expect reply.bytes() == "error: the report couldn't be finished\n" and reply.is_closed()
    expect since.was_logged("a report was stopped")
    expect ask("bo", "services").bytes().starts_with("shop: 6000 tasks, 4000 waiting")
  })
}

test "a slow report is finished within the usual limit" {
  with_server(options, max_report_time, () => {
    expect ask("ann", "blockers 1").bytes()
      == "2001 delayed by task shop/r0, which holds c0 own0\nand 1999 more\nend\n"
  })
}

test "a report by service makes no search for each running task" {
  with_server(options, 50ms, () => {
    expect ask("ann", "blockers by service").bytes()
      == "4000 delayed by service shop (2000 running tasks)\nend\n"
  })
}

test "an operator is told when the server is busy, and gets in once another has left" {
  one_slot = listener.Options { ..options, max_connections: 1 }
  with_server(one_slot, max_report_time, () => {
    expect ask("ann", "services").bytes().starts_with("shop: ")
    reply = ask("bo", "services")
    expect reply.bytes() == "error: the server is busy\n" and reply.is_closed()
    expect ask("ann", "services").bytes().starts_with("shop: ")
    close("ann")
    expect ask("cy", "services").bytes().starts_with("shop: ")
  })
}
