// These tests run the real main on a simulated network and clock.
import json
import tasks
import server/scenarios { checkpoint, run_command, send_sigterm, wait, write_bytes }
import ./samples
import ./snapshot { Snapshot }
import ./scenes/clients { Fleet, a_awaits_y, accepted, ask, b_awaits_x, evidence, pileup, send }

with scenarios

const addresses = "--snapshots 127.0.0.1:8091 --operators 127.0.0.1:8090"

// Runs the real main on a simulated network and clock, with the default --expiry if none is given.
pub fn with_server(scenario: fn(), expiry: Str? = none) {
  options = if expiry is some(given) { "{addresses} --expiry {given}" } else { "{addresses}" }
  scenarios.run(main, settings: options.words().list(), scenario)
}

test "a service named error isn't taken for an error" {
  with_server(() => {
    _ = accepted("error", 1)
    _ = accepted("shop", 1)
    expect ask("services") == """
       error: 0 tasks, 0 waiting, in snapshot 1 (0s ago), which quoted no receipt
      shop: 0 tasks, 0 waiting, in snapshot 1 (0s ago), which quoted no receipt
      end

      """
  })
}

// Reads a reply as README.md tells operators to, and counts the lines that aren't warnings. Returns
// none if it's an error, or has no end.
fn lines_read(reply: Str) -> Int? {
  lines = reply.lines()
  last = try lines.find_where(line => line == "end" or line.starts_with("error:"))
  if lines[last] == "end" {
    lines[..last].count(line => not line.starts_with("warning:"))
  } else {
    none
  }
}

test "operators read the whole of each reply, whatever services, tasks and things are named" {
  name = each("end", "error", "warning", "and") + each("", ":", ":x", "s")
  stuck = `{"name":"NAME","holds":["NAME"],"awaits":{"id":1,"needs":"all","of":["NAME"]}}`
  behind = `{"name":"~","awaits":{"id":1,"needs":"all","of":["NAME~"]}}`
  with_server(() => {
    _ = accepted(name, 1, "{stuck},{behind}".replace("NAME", name))
    for other in ["!", "~"] { _ = accepted(other, 1) }

    expect lines_read(ask("services")) == 3
    expect lines_read(ask("blockers")) == 2
    expect lines_read(ask("deadlocks")) == 5
    expect lines_read(ask("victims")) == 1
    expect lines_read(ask("without {name}/{name} {name}/gone")) == 3
  })
}

test "--expiry says how long a silent service is kept" {
  with_server(expiry: "5s", () => {
    _ = accepted("shop", 1)
    wait(4s)
    expect ask("services").starts_with("shop: ")
    wait(2s)
    expect ask("services") == "end\n"
  })
}

test "an --expiry under 1s is refused, since expiry is only checked once a second" {
  expiry = each("999ms", "0s")
  scenarios.run(main, autostart: false, () => {
    ended = run_command("{addresses} --expiry {expiry}")
    expect ended.exit_code == 2 and ended.stdout == ""
    expect ended.stderr.contains("--expiry must be at least 1s")
  })
}

test "an --expiry of 1s is allowed" {
  with_server(expiry: "1s", () => {
    _ = accepted("shop", 1)
    expect ask("services").starts_with("shop: ")
    wait(2s)
    expect ask("services") == "end\n"
  })
}

test "operators who ask together, while snapshots arrive, are each answered in full" {
  with_server(() => {
    _ = accepted("shop", 1, a_awaits_y)
    _ = accepted("bank", 1, b_awaits_x)
    replies = simulate(only: [], () => tasks.map_index(3, i => {
      _ = accepted("mail-{i}", 1)
      write_bytes("operator-{i}", "blockers\n", 1s).bytes().utf8_lossy()
    }))

    expect replies.all(reply => reply == "2 delayed by suspected deadlock bank/b (2 tasks)\nend\n")
  })
}

test "a victim is named once a deadlock is confirmed, and a new cost counts at once" {
  with_server(() => {
    var fleet = pileup()
    expect ask("victims") == "end\n"
    fleet.play(1)
    expect ask("victims") == "suspected deadlock db/tx1 (2 tasks): end nothing yet\nend\n"
    fleet.play(2)
    advice = "confirmed deadlock db/tx1 (2 tasks): for a cost of 1, end"
    before = ask("blockers") + ask("deadlocks")
    expect ask("victims") == "{advice} db/tx2\nend\n"
    expect ask("blockers") + ask("deadlocks") == before

    var db = copy fleet.tasks["db"]
    db[3].cost = 50
    dearer = Snapshot { service: "db", boot: 1, seq: 4, after: fleet.receipts["db"], tasks: db }
    expect send("db", json.encode(dearer)).starts_with("ok ")
    expect ask("victims") == "{advice} db/tx1\nend\n"
    expect evidence().contains("db/tx2 awaits all of r1 (wait 1)\n    first seen in snapshot 1 ")

    replies = ["victims", "without db/q"].map(command => (command, ask(command)))
    for cost in ["0", "1.5", "1000000001"] {
      datagram = json.encode(Snapshot { ..dearer, seq: 5 }).replace(":50", ":{cost}")
      answer: Text = send("db", datagram).trim_end()
      expect answer.starts_with("bad ")
      for (command, unwarned) in replies {
        reply = ask(command)
        (warning, rest) = reply.cut('\n')
        expect warning.starts_with("warning: ") and warning.ends_with(answer[4..])
        expect rest == unwarned
      }
    }
  })
}

test "victims has a line for each deadlock, in order, and goes by its members' holds alone" {
  with_server(() => {
    var fleet = Fleet {}
    fleet.set("b", "t holds p awaits all p x")
    fleet.set("c", "t holds x awaits all y")
    fleet.set("d", "t holds y awaits all x")
    fleet.set("e", "t holds x y")
    fleet.play(3)
    fleet.set("a", "t holds q awaits all q")
    fleet.play(1)
    expect ask("victims") == """
      confirmed deadlock b/t (1 task): for a cost of 1, end b/t
      confirmed deadlock c/t (2 tasks): for a cost of 1, end d/t
      suspected deadlock a/t (1 task): end nothing yet
      end

      """
  })
}

test "one member is named in place of several, unless it costs more than they do" {
  with_server(() => {
    var fleet = Fleet {}
    fleet.set("a", "hub holds p awaits all row")
    fleet.tasks["a"][0].cost = 3
    fleet.tasks["b"] = List.filled_by(3, at => samples.task("r{at + 1} holds row awaits all p"))
    fleet.play(3)
    advice = "confirmed deadlock a/hub (4 tasks): for a cost of 3, end"
    expect ask("victims") == "{advice} a/hub\nend\n"

    fleet.tasks["a"][0].cost = 4
    fleet.play(1)
    expect ask("victims") == "{advice} b/r1 b/r2 b/r3\nend\n"
    expect ask("without b/r1")
      == "would go on: 0 of 3 waiting\n3 delayed by confirmed deadlock a/hub (3 tasks)\nend\n"
  })
}

test "two tasks that 500 wait for are ended in their place, for as long as that's cheaper" {
  with_server(() => {
    var fleet = Fleet {}
    fleet.set_all("db", ["w1 holds p awaits all row", "w2 holds p awaits all row"])
    fleet.tasks["web"] = List.filled_by(500, at => samples.task("r{at} holds row awaits all p"))
    fleet.play(3)
    advice = "confirmed deadlock db/w1 (502 tasks): for a cost of"
    expect ask("victims") == "{advice} 2, end db/w1 db/w2\nend\n"

    for edit task in fleet.tasks["db"] { task.cost = 249 }

    fleet.play(1)
    expect ask("victims") == "{advice} 498, end db/w1 db/w2\nend\n"

    for edit task in fleet.tasks["db"] { task.cost = 250 }

    fleet.play(1)
    web = List.filled_by(500, at => "web/r{at}").sorted().join(" ")
    expect ask("victims") == "{advice} 500, end {web}\nend\n"
  })
}

test "a second choice that's dearer isn't named" {
  with_server(() => {
    var fleet = Fleet {}
    fleet.set("a", "t holds p awaits all q r")
    fleet.set("b", "t holds q awaits all p r")
    fleet.set("c", "t holds r awaits all s")
    fleet.set("d", "t holds s awaits all q r")
    for (service, cost) in [("b", 2), ("c", 3), ("d", 2)] { fleet.tasks[service][0].cost = cost }

    fleet.play(3)
    expect ask("victims") == "confirmed deadlock a/t (4 tasks): for a cost of 3, end a/t d/t\nend\n"
  })
}

test "of readers that all wait to write, only the dearest is spared" {
  with_server(() => {
    var fleet = Fleet {}
    for service in ["a", "b", "c"] { fleet.set(service, "t holds row upgrades all row") }

    fleet.tasks["b"][0].cost = 9
    fleet.play(3)
    expect ask("victims") == "confirmed deadlock a/t (3 tasks): for a cost of 2, end a/t c/t\nend\n"
    expect ask("without a/t c/t") == "would go on: 1 of 1 waiting\nend\n"
  })
}

test "of members that cost the same, the one with the newest wait is the victim" {
  with_server(() => {
    var fleet = Fleet {}
    fleet.set("a", "t holds p awaits any x y")
    fleet.set("b", "t holds x awaits all p")
    fleet.set("c", "t holds y awaits all p")
    fleet.play(3)
    advice = "confirmed deadlock a/t (3 tasks): for a cost of 1, end"
    expect ask("victims") == "{advice} c/t\nend\n"

    if edit fleet.tasks["b"][0].awaits is some(retried) { retried.id = 2 }
    fleet.play(3)
    expect ask("victims") == "{advice} b/t\nend\n"
  })
}

test "without says who would go on and what would still block the rest, and changes nothing" {
  with_server(() => {
    var fleet = pileup()
    fleet.play(3)
    before = ask("blockers") + ask("deadlocks")
    expect ask("without db/migrate") == """
      would go on: 4 of 9 waiting
      3 delayed by thing smtp, which nobody reports holding
      2 delayed by confirmed deadlock db/tx1 (2 tasks)
      end

      """
    expect ask("without db/tx2 db/migrate")
      == "would go on: 5 of 8 waiting\n3 delayed by thing smtp, which nobody reports holding\nend\n"
    expect ask("without db/tx2 db/gone db/tx2") == """
      no such task db/gone
      would go on: 4 of 8 waiting
      3 delayed by thing smtp, which nobody reports holding
      1 delayed by task db/migrate, which holds ddl
      end

      """
    expect ask("blockers") + ask("deadlocks") == before
  })
}

test "operators who try different endings together don't affect each other" {
  with_server(() => {
    var fleet = pileup()
    fleet.play(3)
    commands = ["without db/tx2", "without db/migrate", "victims", "blockers by service"]
    alone = commands.map(command => ask(command))
    together = simulate(only: [], () => tasks.map_index(commands.size, i => {
      _ = accepted("idle-{i}", 1)
      write_bytes("operator-{i}", "{commands[i]}\n", 1s).bytes().utf8_lossy()
    }))

    expect together == alone
  })
}

test "each name that isn't reported is listed once, in the order given" {
  with_server(() => {
    expect ask("without z/t  a// z/t")
      == "no such task z/t\nno such task a//\nwould go on: 0 of 0 waiting\nend\n"
  })
}

test "without takes the longest name, which splits at its first slash" {
  with_server(() => {
    (service, name) = ("s".repeat(200), "n/".repeat(100))
    var fleet = Fleet {}
    fleet.set(service, "{name} holds x")
    fleet.set("b", "t awaits all x dns")
    fleet.set("c", "t awaits any x dns")
    fleet.set("d", "t awaits all dns")
    fleet.play(3)
    expect ask("without {service}/{name}")
      == "would go on: 2 of 3 waiting\n1 delayed by thing dns, which nobody reports holding\nend\n"
  })
}

test "an unknown command, or a name that no task could have, closes the connection" {
  long = "n".repeat(201)
  command = each(
    "hello",
    "blockers by",
    "blockers by task",
    "blockers 1 by service",
    "blockers by service -1",
    "blockers by service 1 2",
    "victims 1",
    "without",
    "without db",
    "without db/",
    "without /t",
    "without db/t db",
    "without db/é",
    "without db/{Char(u8(27))}[2J",
    "without db/{long}",
    "without {long}/t",
  )
  with_server(() => {
    reply = write_bytes("operator", "{command}\nservices\n", 1s)
    expect reply.is_closed()
    expect reply.bytes()
      == "error: try blockers [by service] [N], deadlocks, services, victims "
        + "or without SERVICE/TASK ...\n"
  })
}

test "a line that is too long closes the connection, and others are still answered" {
  with_server(() => {
    expect ask("services".pad_end(4_096)) == "end\n"
    reply = write_bytes("operator", "{"services".pad_end(4_097)}\nservices\n", 1s)
    expect reply.bytes() == "error: that line is too long\n" and reply.is_closed()
    expect write_bytes("another", "services\n", 1s).bytes() == "end\n"
  })
}

test "an operator is disconnected after 15 minutes of silence, counted from the last command" {
  with_server(() => {
    expect ask("services") == "end\n"
    wait(10m)
    expect ask("services") == "end\n"
    wait(15m - 5s)
    expect not write_bytes("operator", "", 1s).is_closed()
    wait(10s)
    reply = write_bytes("operator", "", 1s)
    expect reply.bytes() == "" and reply.is_closed()
  })
}

test "a shutdown doesn't wait for an idle operator" {
  with_server(() => {
    expect ask("services") == "end\n"
    since = checkpoint()
    send_sigterm()
    expect since.exit_codes() == [0] and checkpoint().at - since.at < 1000
  })
}
