// What `without` says would follow if some tasks were ended.
import tasks
import server/scenarios { write_bytes }
import ../main { with_server }
import ./clients { Fleet, accepted, ask, pileup }

with scenarios

test "without says who would go on and what would still block the rest, and changes nothing" {
  with_server(() => {
    var fleet = pileup()
    fleet.play(3)
    before = ask("blockers") + ask("deadlocks")
    expect ask("without db/migrate") == """
      would go on: 4 of 9 waiting
      3 delayed by thing smtp, which nobody reports holding
      2 delayed by confirmed deadlock db/tx1 (2 tasks)
      end

      """
    expect ask("without db/tx2 db/migrate")
      == "would go on: 5 of 8 waiting\n3 delayed by thing smtp, which nobody reports holding\nend\n"
    expect ask("without db/tx2 db/gone db/tx2") == """
      no such task db/gone
      would go on: 4 of 8 waiting
      3 delayed by thing smtp, which nobody reports holding
      1 delayed by task db/migrate, which holds ddl
      end

      """
    expect ask("blockers") + ask("deadlocks") == before
  })
}

test "operators who try different endings together don't affect each other" {
  with_server(() => {
    var fleet = pileup()
    fleet.play(3)
    commands = ["without db/tx2", "without db/migrate", "victims", "blockers by service"]
    alone = commands.map(command => ask(command))
    together = simulate(only: [], () => tasks.map_index(commands.size, i => {
      _ = accepted("idle-{i}", 1)
      write_bytes("operator-{i}", "{commands[i]}\n", 1s).bytes().utf8_lossy()
    }))

    expect together == alone
  })
}

test "each name that isn't reported is listed once, in the order given" {
  with_server(() => {
    expect ask("without z/t  a// z/t")
      == "no such task z/t\nno such task a//\nwould go on: 0 of 0 waiting\nend\n"
  })
}

test "without takes the longest name, which splits at its first slash" {
  with_server(() => {
    (service, name) = ("s".repeat(200), "n/".repeat(100))
    var fleet = Fleet {}
    fleet.set(service, "{name} holds x")
    fleet.set("b", "t awaits all x dns")
    fleet.set("c", "t awaits any x dns")
    fleet.set("d", "t awaits all dns")
    fleet.play(3)
    expect ask("without {service}/{name}")
      == "would go on: 2 of 3 waiting\n1 delayed by thing dns, which nobody reports holding\nend\n"
  })
}
