// How receipts keep stale snapshots from confirming a deadlock, and when they stop counting.
import random
import server/scenarios { kill, start }
import ../main { with_server }
import ../samples
import ./clients { Fleet, a_awaits_y, accepted, ask, b_awaits_x, evidence, report_pair, send }

with scenarios

test "a second snapshot that was delayed on its way confirms nothing" {
  with_server(() => {
    // The shop takes both of its snapshots, and its task moves on, before the bank's task waits.
    shop = accepted("shop", 1, a_awaits_y)
    bank = accepted("bank", 1, b_awaits_x)
    _ = accepted("bank", 2, b_awaits_x, after: bank)
    _ = accepted("shop", 2, a_awaits_y, after: shop)
    expect evidence().starts_with("suspected deadlock bank/b ")
  })
}

test "a lock that changed hands between snapshots fakes a deadlock, which is never confirmed" {
  with_server(() => {
    // The shop's task gets y and lets go of both locks. Only then does the bank's task take y, and
    // wait for x, which a third task has by now. The shop's snapshots are slow to say so.
    shop = accepted("shop", 1, a_awaits_y)
    bank = accepted("bank", 1, b_awaits_x)
    _ = accepted("mail", 1, `{"name":"c","holds":["x"]}`)
    _ = accepted("shop", 2, a_awaits_y, after: shop)
    for seq in 2..5 { _ = accepted("bank", seq, b_awaits_x, after: bank) }

    expect evidence().starts_with("suspected deadlock bank/b ")
    _ = accepted("shop", 3, after: shop)
    expect evidence() == "end\n"
    expect ask("blockers") == "1 delayed by task mail/c, which holds x\nend\n"
  })
}

test "a receipt from before the collector restarted confirms nothing" {
  with_server(() => {
    both = "{a_awaits_y},{b_awaits_x}"
    old_receipt = accepted("shop", 1, both)
    kill()
    _ = start([])
    _ = accepted("shop", 2, both, after: old_receipt)
    receipt = accepted("shop", 3, both, after: old_receipt)
    expect evidence().starts_with("suspected deadlock shop/a ")
    _ = accepted("shop", 4, both, after: receipt)
    expect evidence().starts_with("confirmed deadlock shop/a ")
  })
}

// The members of each confirmed deadlock, by their services, as in ["a b", "c"].
fn confirmed_services() -> List<Text> {
  var groups = List<List<Text>>()
  for line in ask("deadlocks").lines() {
    match line.words().list() {
      ["confirmed", ..] => groups.push([])
      ["suspected", ..] => break
      [member, "awaits", ..] => groups[groups.size - 1].push(member.cut('/').0)
      else => {}
    }
  }

  groups.map(group => group.join(" "))
}

test "a service that gets no more answers hides a newer deadlock only until --expiry" {
  with_server(expiry: "2s", () => {
    var fleet = Fleet { pause: 250ms }
    fleet.set("a", "t holds p awaits all x y")
    fleet.set("b", "t holds x awaits all p")
    fleet.play(3)
    fleet.unanswered.add("b")
    fleet.set("d", "t holds y awaits all p")
    fleet.play(4)
    expect confirmed_services() == ["a b"]
    expect ask("victims") == "confirmed deadlock a/t (2 tasks): for a cost of 1, end b/t\nend\n"
    expect ask("without d/t").contains("2 delayed by confirmed deadlock a/t (2 tasks)")

    fleet.play(12)
    expect confirmed_services() == ["a d"]
    expect ask("victims") == "confirmed deadlock a/t (2 tasks): for a cost of 1, end d/t\nend\n"
    expect ask("without d/t").contains("2 delayed by suspected deadlock a/t (2 tasks)")
    expect ask("blockers") == "3 delayed by confirmed deadlock a/t (2 tasks)\nend\n"
    expect ask("blockers by service") == ask("blockers")
    expect ask("services").lines()[1]
      == "b: 1 task, 1 waiting, in snapshot 19 (0s ago), which quoted no receipt"

    fleet.unanswered.clear()
    fleet.play(3)
    expect ask("blockers") == "3 delayed by confirmed deadlock a/t (3 tasks)\nend\n"
  })
}

test "the deadlocks of services that get answers are confirmed in the end, whoever else gets none" (
  seed: u32,
) {
  with_server(expiry: "2s", () => {
    var rng = random.new(seed), fleet = Fleet { pause: 500ms }
    world = samples.random_tasks(edit rng)

    // Services join one by one, and meanwhile some lose their answers or get them back.
    for task in world {
      fleet.tasks[task.name] = [task]
      fleet.play(rng.below(6))
      other = world[rng.below(fleet.tasks.size)].name
      if not fleet.unanswered.add(other) { fleet.unanswered.swap_remove(other) }
    }

    fleet.play(6)
    knots = samples.all_knots(world)
      .filter(knot => { not knot.any(at => fleet.unanswered.has(world[at].name)) })

    largest =
      knots.filter(knot => not knots.any(other => other.size > knot.size and other.has(knot[0])))
    expect confirmed_services()
      == largest.sorted().map(knot => knot.map(at => world[at].name).join(" "))
  })
}

test "blockers by service doesn't go by a receipt that has lapsed" {
  with_server(expiry: "2s", () => {
    var fleet = Fleet { pause: 500ms }
    fleet.set("a", "t holds x awaits all x")
    fleet.play(3)
    expect ask("blockers by service") == "1 delayed by confirmed deadlock a/t (1 task)\nend\n"
    fleet.unanswered.add("a")
    fleet.play(6)
    expect ask("blockers by service") == "1 delayed by suspected deadlock a/t (1 task)\nend\n"
  })
}

test "a deadlock is suspected again while a snapshot quotes no receipt, but keeps its evidence" {
  with_server(() => {
    receipt = report_pair().receipts["b"]
    task = `{"name":"t","holds":["y"],"awaits":{"id":1,"needs":"all","of":["x"]}}`
    expect send("b", `{"service":"b","boot":1,"seq":4,"tasks":[` + task + "]}").starts_with("ok ")
    expect ask("victims") == "suspected deadlock a/t (2 tasks): end nothing yet\nend\n"

    _ = accepted("b", 5, task, after: receipt)
    expect ask("victims") == "confirmed deadlock a/t (2 tasks): for a cost of 1, end b/t\nend\n"
    expect evidence().contains("b/t awaits all of x (wait 1)\n    first seen in snapshot 1 ")
  })
}
