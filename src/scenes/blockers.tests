// The replies to `blockers` and `blockers by service`.
import server/scenarios
import ../main { with_server }
import ../samples
import ./clients { Fleet, a_awaits_y, accepted, ask, b_awaits_x }

with scenarios

test "root blockers are ranked across services" {
  with_server(() => {
    behind_r = `{"name":"c","holds":["q"],"awaits":{"id":1,"needs":"all","of":["r"]}}`
    behind_both = `{"name":"d","awaits":{"id":1,"needs":"all","of":["q","x"]}}`
    outside = `{"name":"e","awaits":{"id":1,"needs":"any","of":["r","dns"]}}`
    _ = accepted("shop", 1, "{a_awaits_y},{behind_r},{outside}")
    _ = accepted("bank", 1, "{b_awaits_x},{behind_both}," + `{"name":"a","holds":["r","spare"]}`)
    expect ask("blockers") == """
      3 delayed by suspected deadlock bank/b (2 tasks)
      2 delayed by task bank/a, which holds r
      1 delayed by thing dns, which nobody reports holding
      end

      """
    expect ask("blockers 1")
      == "3 delayed by suspected deadlock bank/b (2 tasks)\nand 2 more\nend\n"
    expect ask("blockers 4") == ask("blockers")
    expect ask("blockers -1").starts_with("error: ")
  })
}

test "an upgrade of a thing that nobody else holds is put down to that thing" {
  with_server(() => {
    var fleet = Fleet {}
    fleet.set("a", "t holds row upgrades any row spare")
    fleet.set("b", "t holds spare awaits all row")
    fleet.set("c", "t holds log")
    fleet.play(3)
    expect ask("deadlocks") == "end\n"
    expect ask("blockers") == "2 delayed by thing row, which nobody else reports holding\nend\n"

    fleet.set("a", "t holds row upgrades all row dns")
    fleet.play(1)
    expect ask("blockers") == """
      2 delayed by thing row, which nobody else reports holding
      2 delayed by thing dns, which nobody reports holding
      end

      """

    // The thing is no root while its holder is waiting for someone else.
    fleet.set("a", "t holds row upgrades all row log")
    fleet.play(1)
    expect ask("blockers") == "2 delayed by task c/t, which holds log\nend\n"
  })
}

test "a service's running tasks are folded into one blocker, and N counts the folded lines" {
  with_server(() => {
    var fleet = Fleet {}
    fleet.set_all("batch", [
      "export holds file",
      "j1 awaits all file",
      "j2 awaits all file",
      "j3 awaits all file",
    ])
    fleet.set_all("db", ["a holds r1", "b holds r2", "c holds r3", "idle holds r4"])
    fleet.tasks["web"] = List.filled_by(5, at => samples.task("w{at + 1} awaits all r{at / 2 + 1}"))
    fleet.play(3)
    db = "5 delayed by service db (3 running tasks)\n"
    expect ask("blockers by service") == "{db}3 delayed by service batch (1 running task)\nend\n"
    expect ask("blockers 1")
      == "3 delayed by task batch/export, which holds file\nand 3 more\nend\n"
    expect ask("blockers by service 1") == "{db}and 1 more\nend\n"
    expect ask("blockers by service 0") == "and 2 more\nend\n"
    expect ask("blockers by service 2") == ask("blockers by service")

    fleet.tasks["db"][0] = samples.task("a holds r1 awaits all file")
    fleet.tasks.retain((service, _) => service == "db")  // Only db reports again.
    fleet.play(1)
    expect ask("blockers by service") == """
      6 delayed by service batch (1 running task)
      3 delayed by service db (2 running tasks)
      end

      """
  })
}

test "a task behind two services counts for each" {
  with_server(() => {
    var fleet = Fleet {}
    fleet.set_all("a", ["t holds x", "u awaits all z"])
    fleet.set("b", "t holds y")
    fleet.set("c", "t holds z awaits all x y")
    fleet.play(3)
    expect ask("blockers by service")
      == "2 delayed by service a (1 running task)\n2 delayed by service b (1 running task)\nend\n"
  })
}

test "sixty readers who delay one writer don't outrank a service that delays two tasks" {
  with_server(() => {
    var fleet = Fleet {}
    fleet.set_all("batch", ["export holds file", "j1 awaits all file", "j2 awaits all file"])
    fleet.tasks["db"] = List.filled_by(60, at => samples.task("r{at} holds row"))
    fleet.set("web", "w awaits all row")
    fleet.play(3)
    expect ask("blockers by service") == """
      2 delayed by service batch (1 running task)
      1 delayed by service db (60 running tasks)
      end

      """
  })
}

test "of equal totals, deadlocks come first, then services and then things" {
  with_server(() => {
    var fleet = Fleet {}
    fleet.set_all("app", ["m1 awaits all cache", "m2 awaits all cache"])
    fleet.set_all("db", [
      "tx1 holds r1 awaits all r2",
      "tx2 holds r2 awaits all r1",
      "m1 holds p",
      "m2 holds q",
    ])
    fleet.set_all("web", ["w1 awaits all p", "w2 awaits all q"])
    fleet.play(3)
    expect ask("blockers by service") == """
      2 delayed by confirmed deadlock db/tx1 (2 tasks)
      2 delayed by service db (2 running tasks)
      2 delayed by thing cache, which nobody reports holding
      end

      """
  })
}

test "services with equal totals are in order of name, and not of label or of arrival" {
  with_server(() => {
    for service in ["db2", "db-2", "db"] { _ = accepted(service, 1, `{"name":"t","holds":["y"]}`) }

    _ = accepted("web", 1, a_awaits_y)
    expect ask("blockers by service") == """
      1 delayed by service db (1 running task)
      1 delayed by service db-2 (1 running task)
      1 delayed by service db2 (1 running task)
      end

      """
  })
}

test "of equal totals, running tasks come before things, which are in the order of their waiters" {
  with_server(() => {
    var fleet = Fleet {}
    fleet.set("a", "t awaits all z")
    fleet.set_all("b", ["t awaits all y", "u awaits all m"])
    fleet.set("c", "t holds m")
    fleet.play(1)
    expect ask("blockers") == """
      1 delayed by task c/t, which holds m
      1 delayed by thing z, which nobody reports holding
      1 delayed by thing y, which nobody reports holding
      end

      """
  })
}
