// What becomes of a service that goes silent.
import server/scenarios { wait, write_bytes }
import ../main { with_server }
import ./clients { accepted, ask, numbered, report, report_pair, send }

with scenarios

test "a silent service is forgotten, and stale snapshots don't keep it alive" {
  with_server(() => {
    _ = accepted("shop", 5)
    wait(28s)
    expect report("shop", 5) == "stale"
    expect ask("services").starts_with("shop: ")
    wait(3s)
    expect ask("services") == "end\n"

    // So a service whose clock went back gets in again.
    _ = accepted("shop", 1, boot: 0)
  })
}

test "operators are told when a deadlock's service goes silent, until it's heard again" {
  with_server(expiry: "2s", () => {
    var fleet = report_pair()
    fleet.tasks.retain((service, _) => service == "a")
    for _ in 0..16 {
      wait(250ms)
      fleet.play(1)
    }

    expired = "expired with 1 task, in snapshot 3 (4s ago)\n"
    warning = "warning: b {expired}"
    for command in ["deadlocks", "victims"] { expect ask(command) == "{warning}end\n" }

    expect ask("blockers 1") == "{warning}1 delayed by thing y, which nobody reports holding\nend\n"
    expect ask("without b/t") == """
      warning: b expired with 1 task, in snapshot 3 (4s ago)
      no such task b/t
      would go on: 0 of 1 waiting
      1 delayed by thing y, which nobody reports holding
      end

      """
    expect ask("services")
      == "{warning}a: 1 task, 1 waiting, in snapshot 19 (0s ago)\nb: {expired}end\n"

    _ = accepted("b", 1, boot: 0)
    expect ask("deadlocks") == "end\n"
  })
}

test "the services that expired with tasks are listed for an hour, and the last is warned of" {
  with_server(expiry: "2s", () => {
    for (service, count) in [("r", 1), ("p", 1), ("q", 2), ("z", 0)] {
      _ = accepted(service, 1, numbered(count, `{"name":"t#"}`))
    }

    wait(4s)
    expect ask("services") == """
      warning: q expired with 2 tasks, in snapshot 1 (4s ago), and so did 2 more
      p: expired with 1 task, in snapshot 1 (4s ago)
      q: expired with 2 tasks, in snapshot 1 (4s ago)
      r: expired with 1 task, in snapshot 1 (4s ago)
      end

      """

    wait(1h)
    expect write_bytes("another", "services\n", 1s).bytes() == "end\n"
  })
}

test "only the last 1,000 services to expire are remembered" {
  with_server(expiry: "2s", () => {
    names = List.filled_by(1_500, at => "s{at.zero_pad(4)}")
    datagram = `{"service":"NAME","boot":1,"seq":1,"tasks":[{"name":"t"}]}`
    for name in names {
      expect send("all", datagram.replace("NAME", name)).starts_with("ok ")
    }

    // Sending them took seconds, so the listed ages differ.
    wait(4s)
    expired = "expired with 1 task, in snapshot 1"
    reply = ask("services")
    expect reply.lines()[0] == "warning: s1499 {expired} (4s ago), and so did 999 more"
    expect reply.lines()[1..].map(line => copy line.cut_text(" (").0)
      == names[500..].map(name => "{name}: {expired}") + ["end"]
  })
}
