// What counts as a deadlock, and the evidence that `deadlocks` gives for it.
import time
import server/scenarios { wait }
import ../main { with_server }
import ./clients { Fleet, a_awaits_y, accepted, ask, b_awaits_x, evidence }

with scenarios

test "a deadlock is suspected, then confirmed with its evidence, and gone once a task gives up" {
  with_server(() => {
    _ = accepted("shop", 1, a_awaits_y)
    bank = accepted("bank", 7, b_awaits_x)
    shop = accepted("shop", 2, a_awaits_y)
    _ = accepted("bank", 8, b_awaits_x, after: bank)
    expect evidence() == """
      suspected deadlock bank/b (2 tasks)
        bank/b awaits any of x (wait 4)
          first seen in snapshot 7 (receipt 2 at T)
          seen again in snapshot 8 (receipt 4 at T, taken after receipt 2)
        shop/a awaits all of y (wait 1)
          first seen in snapshot 1 (receipt 1 at T)
          not yet seen in a second round
        x is held by shop/a
        y is held by bank/b
      end

      """

    _ = accepted("shop", 3, a_awaits_y, after: shop)
    expect evidence() == """
      confirmed deadlock bank/b (2 tasks)
        bank/b awaits any of x (wait 4)
          first seen in snapshot 7 (receipt 2 at T)
          seen again in snapshot 8 (receipt 4 at T, taken after receipt 2)
        shop/a awaits all of y (wait 1)
          first seen in snapshot 1 (receipt 1 at T)
          seen again in snapshot 3 (receipt 5 at T, taken after receipt 3)
        x is held by shop/a
        y is held by bank/b
      end

      """

    _ = accepted("shop", 4, after: shop)
    expect evidence() == "end\n"
  })
}

test "each of several deadlocks has its own total, and evidence with every thing and holder" {
  with_server(() => {
    upgrade = `{"name":"NAME","holds":["row"],"awaits":{"id":2,"needs":"all","of":["row","log"]}}`
    readers = "{upgrade.replace("NAME", "w")},{upgrade.replace("NAME", "v")}"
    receipt = accepted("shop", 1, readers)
    _ = accepted("shop", 2, readers, after: receipt)
    stuck = `{"name":"a","holds":["q","p"],"awaits":{"id":3,"needs":"any","of":["q","p"]}}`
    _ = accepted("bank", 1, stuck)
    _ = accepted("mail", 1, `{"name":"a","holds":["log","dns"]},` + b_awaits_x.replace("x", "p"))
    _ = accepted("news", 1, `{"name":"a","awaits":{"id":1,"needs":"all","of":["y"]}}`)
    _ = accepted("poll", 1, `{"name":"a","awaits":{"id":1,"needs":"any","of":["dns","free"]}}`)
    expect evidence() == """
      confirmed deadlock shop/v (2 tasks)
        shop/v awaits all of log row (wait 2)
          first seen in snapshot 1 (receipt 1 at T)
          seen again in snapshot 2 (receipt 2 at T, taken after receipt 1)
        shop/w awaits all of log row (wait 2)
          first seen in snapshot 1 (receipt 1 at T)
          seen again in snapshot 2 (receipt 2 at T, taken after receipt 1)
        row is held by shop/v shop/w
      suspected deadlock bank/a (1 task)
        bank/a awaits any of p q (wait 3)
          first seen in snapshot 1 (receipt 3 at T)
          not yet seen in a second round
        p is held by bank/a
        q is held by bank/a
      end

      """

    // Only a task with a free alternative awaits dns, so that isn't what mail/a is blamed for.
    expect ask("blockers") == """
      3 delayed by suspected deadlock bank/a (1 task)
      2 delayed by confirmed deadlock shop/v (2 tasks)
      2 delayed by task mail/a, which holds log
      1 delayed by thing free, which nobody reports holding
      end

      """
  })
}

test "the evidence says when each snapshot arrived" {
  with_server(() => {
    stuck = a_awaits_y.replace(`"y"`, `"x"`)
    first_sent = Clock.now()
    receipt = accepted("shop", 1, stuck)
    wait(10s)
    second_sent = Clock.now()
    _ = accepted("shop", 2, stuck, after: receipt)
    wait(10s)
    shown =
      ask("deadlocks").words().filter_map(word => time.parse(word.trim_chars(ascii_set(",)"))))
    expect shown.size == 2
    expect 0s <= shown[0] - first_sent < 1s and 0s <= shown[1] - second_sent < 1s
  })
}

test "a reader that waits to write is behind the other reader, and isn't deadlocked with itself" {
  with_server(() => {
    wait = `{"id":1,"needs":"all","of":["row"],"upgrade":true}`
    _ = accepted("a", 1, `{"name":"t","holds":["row"],"awaits":` + wait + "}")
    _ = accepted("b", 1, `{"name":"t","holds":["row"]}`)
    expect ask("deadlocks") == "end\n"
    expect ask("blockers") == "1 delayed by task b/t, which holds row\nend\n"
  })
}

test "readers are deadlocked once they both wait to write, and not before" {
  with_server(() => {
    var fleet = Fleet {}
    fleet.set("a", "t holds row awaits all row")
    fleet.set("b", "t holds row")
    fleet.play(3)
    expect ask("deadlocks").starts_with("confirmed deadlock a/t (1 task)\n")

    fleet.set("a", "t holds row upgrades all row")
    fleet.play(3)
    expect ask("deadlocks") == "end\n"
    expect ask("blockers") == "1 delayed by task b/t, which holds row\nend\n"

    fleet.set("b", "t holds row upgrades all row")
    fleet.set("c", "t awaits all row")
    fleet.play(3)
    expect ask("blockers") == "3 delayed by confirmed deadlock a/t (2 tasks)\nend\n"
    expect evidence() == """
      confirmed deadlock a/t (2 tasks)
        a/t awaits all of row (wait 1, upgrade)
          first seen in snapshot 4 (receipt 7 at T, taken after receipt 5)
          seen again in snapshot 9 (receipt 19 at T, taken after receipt 16)
        b/t awaits all of row (wait 1, upgrade)
          first seen in snapshot 7 (receipt 14 at T, taken after receipt 12)
          seen again in snapshot 9 (receipt 20 at T, taken after receipt 17)
        row is held by a/t b/t
      end

      """
  })
}
