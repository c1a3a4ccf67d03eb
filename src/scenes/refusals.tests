// How operators are told that snapshots are being refused.
import server/scenarios { udp_listen_at, wait }
import ../main { with_server }
import ../samples
import ../wire
import ./clients {
  Fleet, a_awaits_y, accepted, ask, fill_quota, numbered, report, report_pair, send,
}

with scenarios

test "operators are told when a deadlock's service is being refused as full" {
  with_server(() => {
    var fleet = Fleet {}
    fleet.tasks["db"] = [
      samples.task("tx1 holds r1 awaits all r2"),
      samples.task("tx2 holds r2 awaits all r1"),
    ]
    fleet.play(3)
    pool = numbered(100, `"c#"`)
    requests = numbered(70, `{"name":"t#","awaits":{"id":1,"needs":"any","of":[` + pool + "]}}")
    for at in 0..14 { _ = accepted("web{at}", 1, requests) }

    before = ask("deadlocks")
    expect before.starts_with("confirmed deadlock db/tx1 (2 tasks)\n")
    expect report("db", 4, numbered(400, `{"name":"t#","holds":["a#","b#"]}`)) == "full"
    warning = "warning: a snapshot from db was refused as full (0s ago)\n"
    expect ask("deadlocks") == warning + before
    expect ask("victims").starts_with("{warning}confirmed deadlock db/tx1 (2 tasks): ")
    expect ask("without db/tx2").starts_with("{warning}would go on: 1 of 981 waiting\n")
    expect ask("blockers 1")
      == "{warning}980 delayed by thing c0, which nobody reports holding\nand 100 more\nend\n"
    behind = "db: 2 tasks, 2 waiting, in snapshot 3 (0s ago), but a newer one was refused as full\n"
    expect ask("services").starts_with(warning + behind)

    _ = accepted("db", 5, after: fleet.receipts["db"])
    expect ask("deadlocks") == "{warning}end\n"
    expect ask("services").starts_with("{warning}db: 0 tasks, 0 waiting, in snapshot 5 (0s ago)\n")
  })
}

test "operators are told of a bad snapshot until --expiry has passed, but not of a repeat" {
  with_server(expiry: "2s", () => {
    _ = accepted("warning", 1)
    expect report("warning", 1) == "stale"
    listed = " warning: 0 tasks, 0 waiting, in snapshot 1 (0s ago), which quoted no receipt\nend\n"
    expect ask("services") == listed

    udp_listen_at("db", 5555)
    reason = `"tasks[0].name": must be 1 to 200 visible ASCII characters`
    expect report("db", 1, `{"name":"nightly report"}`) == "bad {reason}"
    warning = "warning: a snapshot from 127.0.0.1:5555 was refused as bad (0s ago): {reason}\n"
    expect ask("services") == warning + listed
    for command in ["blockers", "deadlocks"] { expect ask(command) == "{warning}end\n" }

    wait(4s)
    for command in ["blockers", "deadlocks", "services"] { expect ask(command) == "end\n" }
  })
}

fn reason_refused(datagram: Str) -> Text {
  _ = wire.parse(datagram) catch invalid { return invalid.reason }
  panic("it should have been refused")
}

test "a warning is one line with the whole reason, whatever the datagram held" {
  datagram = each(
    "\{",
    "\{\nend\n",
    `{"a\nend\n\u001b[2J":1}`,
    `{"service":"a\nend"}`,
    `{"tasks":[{"awaits":{"needs":"\nend\n\u001b[2J"}}]}`,
  )
  with_server(() => {
    udp_listen_at("db", 5555)
    reason = reason_refused(datagram)
    expect reason.bytes.all(byte => byte is ' '..='~')
    expect send("db", datagram) == "bad {reason}".first_bytes(datagram.size - 1) + "\n"
    expect ask("deadlocks")
      == "warning: a snapshot from 127.0.0.1:5555 was refused as bad (0s ago): {reason}\nend\n"
  })
}

test "operators are told when a deadlock's service is being refused for a lower boot" {
  with_server(() => {
    _ = report_pair()
    advice = "confirmed deadlock a/t (2 tasks): for a cost of 1, end b/t\nend\n"
    expect report("a", 3) == "stale"
    expect ask("victims") == advice

    expect report("a", 1, boot: 0) == "stale"
    stale =
      "warning: a snapshot from a was refused as stale (0s ago): boot 0 is lower than boot 1\n"
    expect ask("victims") == stale + advice

    udp_listen_at("db", 5555)
    reason = "two tasks are named a"
    expect report("db", 1, "{a_awaits_y},{a_awaits_y}") == "bad {reason}"
    bad = "warning: a snapshot from 127.0.0.1:5555 was refused as bad (0s ago): {reason}\n"
    expect ask("victims") == bad + stale + advice
  })
}

test "warnings come in the order full, bad, stale and expired, and never before an error" {
  with_server(() => {
    _ = accepted("warning", 1, a_awaits_y)
    wait(40s)
    fill_quota()
    expect report("s0", 1, boot: 0) == "stale"
    expect report("s1", 2, "0").starts_with("bad ")
    expect report("late", 1) == "full"
    lines = ask("services").lines().map(line => copy line.cut_text(" (").0)
    expect lines[0].ends_with("refused as full") and lines[1].ends_with("refused as bad")
    expect lines[2].ends_with("refused as stale")
    expect lines[3] == "warning: warning expired with 1 task, in snapshot 1"
    expect lines[24..] == [" warning: expired with 1 task, in snapshot 1", "end"]
    expect ask("hello").starts_with("error: ")
  })
}

test "with nothing reported, blockers by service gives only the warnings" {
  with_server(() => {
    expect ask("blockers by service") == "end\n"
    udp_listen_at("db", 5555)
    reason = "two tasks are named a"
    expect report("db", 1, "{a_awaits_y},{a_awaits_y}") == "bad {reason}"
    for command in ["blockers by service", "blockers by service 0"] {
      expect ask(command)
        == "warning: a snapshot from 127.0.0.1:5555 was refused as bad (0s ago): {reason}\nend\n"
    }
  })
}
