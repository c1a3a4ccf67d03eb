// Which members of a deadlock `victims` names.
import server/scenarios
import ../main { with_server }
import ../samples
import ../snapshot { Snapshot }
import ../wire
import ./clients { Fleet, ask, evidence, pileup, send }

with scenarios

test "a victim is named once a deadlock is confirmed, and a new cost counts at once" {
  with_server(() => {
    var fleet = pileup()
    expect ask("victims") == "end\n"
    fleet.play(1)
    expect ask("victims") == "suspected deadlock db/tx1 (2 tasks): end nothing yet\nend\n"
    fleet.play(2)
    advice = "confirmed deadlock db/tx1 (2 tasks): for a cost of 1, end"
    before = ask("blockers") + ask("deadlocks")
    expect ask("victims") == "{advice} db/tx2\nend\n"
    expect ask("blockers") + ask("deadlocks") == before

    var db = copy fleet.tasks["db"]
    db[3].cost = 50
    dearer = Snapshot { service: "db", boot: 1, seq: 4, after: fleet.receipts["db"], tasks: db }
    expect send("db", wire.encode(dearer)).starts_with("ok ")
    expect ask("victims") == "{advice} db/tx1\nend\n"
    expect evidence().contains("db/tx2 awaits all of r1 (wait 1)\n    first seen in snapshot 1 ")

    replies = ["victims", "without db/q"].map(command => (command, ask(command)))
    for cost in ["0", "1.5", "1000000001"] {
      datagram = wire.encode(Snapshot { ..dearer, seq: 5 }).replace(":50", ":{cost}")
      answer: Text = send("db", datagram).trim_end()
      expect answer.starts_with("bad ")
      for (command, unwarned) in replies {
        reply = ask(command)
        (warning, rest) = reply.cut('\n')
        expect warning.starts_with("warning: ") and warning.ends_with(answer[4..])
        expect rest == unwarned
      }
    }
  })
}

test "victims has a line for each deadlock, in order, and goes by its members' holds alone" {
  with_server(() => {
    var fleet = Fleet {}
    fleet.set("b", "t holds p awaits all p x")
    fleet.set("c", "t holds x awaits all y")
    fleet.set("d", "t holds y awaits all x")
    fleet.set("e", "t holds x y")
    fleet.play(3)
    fleet.set("a", "t holds q awaits all q")
    fleet.play(1)
    expect ask("victims") == """
      confirmed deadlock b/t (1 task): for a cost of 1, end b/t
      confirmed deadlock c/t (2 tasks): for a cost of 1, end d/t
      suspected deadlock a/t (1 task): end nothing yet
      end

      """
  })
}

test "one member is named in place of several, unless it costs more than they do" {
  with_server(() => {
    var fleet = Fleet {}
    fleet.set("a", "hub holds p awaits all row")
    fleet.tasks["a"][0].cost = 3
    fleet.tasks["b"] = List.filled_by(3, at => samples.task("r{at + 1} holds row awaits all p"))
    fleet.play(3)
    advice = "confirmed deadlock a/hub (4 tasks): for a cost of 3, end"
    expect ask("victims") == "{advice} a/hub\nend\n"

    fleet.tasks["a"][0].cost = 4
    fleet.play(1)
    expect ask("victims") == "{advice} b/r1 b/r2 b/r3\nend\n"
    expect ask("without b/r1")
      == "would go on: 0 of 3 waiting\n3 delayed by confirmed deadlock a/hub (3 tasks)\nend\n"
  })
}

test "two tasks that 500 wait for are ended in their place, for as long as that's cheaper" {
  with_server(() => {
    var fleet = Fleet {}
    fleet.set_all("db", ["w1 holds p awaits all row", "w2 holds p awaits all row"])
    fleet.tasks["web"] = List.filled_by(500, at => samples.task("r{at} holds row awaits all p"))
    fleet.play(3)
    advice = "confirmed deadlock db/w1 (502 tasks): for a cost of"
    expect ask("victims") == "{advice} 2, end db/w1 db/w2\nend\n"

    for edit task in fleet.tasks["db"] { task.cost = 249 }

    fleet.play(1)
    expect ask("victims") == "{advice} 498, end db/w1 db/w2\nend\n"

    for edit task in fleet.tasks["db"] { task.cost = 250 }

    fleet.play(1)
    web = List.filled_by(500, at => "web/r{at}").sorted().join(" ")
    expect ask("victims") == "{advice} 500, end {web}\nend\n"
  })
}

test "a second choice that's dearer isn't named" {
  with_server(() => {
    var fleet = Fleet {}
    fleet.set("a", "t holds p awaits all q r")
    fleet.set("b", "t holds q awaits all p r")
    fleet.set("c", "t holds r awaits all s")
    fleet.set("d", "t holds s awaits all q r")
    for (service, cost) in [("b", 2), ("c", 3), ("d", 2)] { fleet.tasks[service][0].cost = cost }

    fleet.play(3)
    expect ask("victims") == "confirmed deadlock a/t (4 tasks): for a cost of 3, end a/t d/t\nend\n"
  })
}

test "of readers that all wait to write, only the dearest is spared" {
  with_server(() => {
    var fleet = Fleet {}
    for service in ["a", "b", "c"] { fleet.set(service, "t holds row upgrades all row") }

    fleet.tasks["b"][0].cost = 9
    fleet.play(3)
    expect ask("victims") == "confirmed deadlock a/t (3 tasks): for a cost of 2, end a/t c/t\nend\n"
    expect ask("without a/t c/t") == "would go on: 1 of 1 waiting\nend\n"
  })
}

test "of members that cost the same, the one with the newest wait is the victim" {
  with_server(() => {
    var fleet = Fleet {}
    fleet.set("a", "t holds p awaits any x y")
    fleet.set("b", "t holds x awaits all p")
    fleet.set("c", "t holds y awaits all p")
    fleet.play(3)
    advice = "confirmed deadlock a/t (3 tasks): for a cost of 1, end"
    expect ask("victims") == "{advice} c/t\nend\n"

    if edit fleet.tasks["b"][0].awaits is some(retried) { retried.id = 2 }
    fleet.play(3)
    expect ask("victims") == "{advice} b/t\nend\n"
  })
}

test "a member's load counts its own wait, even if that's an upgrade" {
  with_server(() => {
    var fleet = Fleet {}
    fleet.set("a", "t holds p upgrades all p q s")
    fleet.set("b", "t holds q awaits all p r")
    fleet.set("c", "t holds r awaits all s")
    fleet.set("d", "t holds s awaits all p q")
    for service in ["a", "b", "d"] { fleet.tasks[service][0].cost = 2 }

    fleet.play(3)
    expect ask("victims") == "confirmed deadlock a/t (4 tasks): for a cost of 3, end a/t c/t\nend\n"
  })
}
