// Which snapshots are kept, and how each is answered.
import tasks
import server/scenarios { udp_listen_at, wait }
import ../main { with_server }
import ./clients {
  a_awaits_y, accepted, ask, b_awaits_x, fill_quota, hoarder, report, report_pair, send,
}

with scenarios

test "operators see the latest snapshot from each service" {
  with_server(() => {
    expect ask("services") == "end\n"
    receipt = accepted("shop", 1)
    _ = accepted("bank", 8)
    wait(2s)
    _ = accepted("shop", 2, a_awaits_y + `,{"name":"b"}`, after: receipt)
    expect ask("services") == """
      bank: 0 tasks, 0 waiting, in snapshot 8 (2s ago), which quoted no receipt
      shop: 2 tasks, 1 waiting, in snapshot 2 (0s ago)
      end

      """
  })
}

test "a late or repeated snapshot is refused, and a restarted service begins again" {
  with_server(() => {
    _ = accepted("shop", 5)
    expect report("shop", 5, a_awaits_y) == "stale"
    expect report("shop", 4, a_awaits_y) == "stale"
    _ = accepted("shop", 0, boot: 2)
    expect report("shop", 6, a_awaits_y, boot: 1) == "stale"
    [warning, shop, _] = ask("services").lines() else panic("it has three lines")
    expect warning.ends_with("was refused as stale (0s ago): boot 1 is lower than boot 2")
    expect shop.starts_with("shop: 0 tasks, 0 waiting, in snapshot 0 ")
  })
}

test "of snapshots that arrive together, the newest is kept" {
  with_server(() => {
    datagram = `{"service":"shop","boot":1,"seq":SEQ,"tasks":[]}`
    _ = simulate(
      only: [],
      () => tasks.map_index(3, i => send("sender-{i}", datagram.replace("SEQ", "{i}"))),
    )
    expect ask("services").starts_with("shop: 0 tasks, 0 waiting, in snapshot 2 ")
  })
}

test "a snapshot that is over the quota is answered with full, and changes nothing" {
  with_server(() => {
    fill_quota()
    expect report("late", 1) == "full"
    expect report("s0", 2, "{hoarder()},{b_awaits_x}") == "full"
    expect ask("services").lines()[..2] == [
      "warning: a snapshot from s0 was refused as full (0s ago)",
      "s0: 1 task, 0 waiting, in snapshot 1 (0s ago), which quoted no receipt"
        + ", but a newer one was refused as full",
    ]
    _ = accepted("s0", 2, hoarder())
  })
}

test "a bad snapshot changes nothing, and its answer is no longer than it was" {
  with_server(() => {
    _ = accepted("shop", 1, a_awaits_y)
    expect report("shop", 2, "{a_awaits_y},{a_awaits_y}") == "bad two tasks are named a"
    expect send("stranger", "\{   }") == "bad \n"
    expect send("stranger", "ok\n") == ""
    [warning, shop, _] = ask("services").lines() else panic("it has three lines")
    expect warning.ends_with(`was refused as bad (0s ago): "service": is needed`)
    expect shop.starts_with("shop: 1 task, 1 waiting, in snapshot 1 ")
  })
}

const mark = "\u{FEFF}"

test "a snapshot may begin with one byte-order mark, and one in brackets is refused as bad" {
  with_server(() => {
    object = `{"service":"a","boot":1,"seq":1,"tasks":[]}`
    expect mark.bytes == [0xEF, 0xBB, 0xBF]
    expect send("a", mark + object).starts_with("ok ")
    for datagram in ["{mark}{mark}{object}", "{mark}", "ok 1"] { expect send("a", datagram) == "" }

    listed = "a: 0 tasks, 0 waiting, in snapshot 1 (0s ago), which quoted no receipt\nend\n"
    expect ask("services") == listed

    udp_listen_at("b", 5555)
    expect send("b", `[{"service":"b","boot":1,"seq":1,"tasks":[]}]`).starts_with("bad ")
    reply = ask("services")
    (warning, rest) = reply.cut('\n')
    expect warning.starts_with(
      "warning: a snapshot from 127.0.0.1:5555 was refused as bad (0s ago)"
    )
    expect rest?.cut_text(" (").0 == "a: 0 tasks, 0 waiting, in snapshot 1"
      and reply.lines().size == 3
  })
}

test "whatever comes first, a JSON object or list is either kept or warned of, and is answered" {
  (marks, space, late_mark) = (each(0..3), each("", " ", "\r\n\t"), each("", mark))
  object = `{"service":"a","boot":1,"seq":1,"tasks":[]}`
  (body, outcome) = each(
    (object, "ok"),
    ("[{object}]", "bad"),
    (`["a",1,1,null,[]]`, "bad"),
    ("[", "bad"),
    ("\{", "bad"),
    ("null", ""),
    ("bad [", ""),
  )
  datagram = "{mark.repeat(marks)}{space}{late_mark}{body}"
  is_mark_allowed = not datagram.trim_prefix(mark).contains(mark)
  expected = if is_mark_allowed { outcome } else { "" }
  with_server(() => {
    answer = send("a", datagram)
    expect answer.size <= datagram.size and answer.is_empty() == expected.is_empty()
    expect "{expected} ".starts_with(answer.trim_end().first_bytes(expected.size + 1))
    reply = ask("services")
    expect reply.starts_with("a: ") == (expected == "ok")
    expect reply.contains(" was refused as bad ") == (expected == "bad")

    // Two collectors mustn't keep answering each other.
    if not answer.is_empty() { expect send("a", answer) == "" }
  })
}

test "a service that writes its empty lists as null can say that its deadlock has ended" {
  with_server(() => {
    _ = report_pair()
    expect send("b", `{"service":"b","boot":1,"seq":4,"tasks":null}`).starts_with("ok ")
    expect ask("deadlocks") == "end\n"
    _ = accepted("c", 1, `{"name":"t","holds":null}`)
    expect ask("services").lines()[2].starts_with("c: 1 task, 0 waiting")

    expect send("d", `{"service":"d","boot":1,"seq":1}`) == "bad \"tasks\": is needed\n"
    awaits_null = `{"name":"t","awaits":{"id":1,"needs":"all","of":null}}`
    for task in ["null", awaits_null, `{"name":"t","cost":null}`] {
      expect report("d", 1, task).starts_with("bad ")
    }
  })
}

test "a number with a point or an exponent is bad, and so is a field that's given twice" {
  with_server(() => {
    for cost in ["2.0", "1e3"] {
      expect report("a", 1, `{"name":"t","cost":` + cost + "}").starts_with("bad ")
    }

    expect send("a", `{"service":"a","boot":1,"seq":1,"seq":2,"tasks":[]}`).starts_with("bad ")
    [warning, "end"] = ask("services").lines() else panic("it has one line and an end")
    expect warning.starts_with("warning: ") and warning.ends_with(`: "seq": appears twice`)
  })
}

test "an answer is cut to the size of its datagram, which includes any byte-order mark" {
  (datagram, answer) = each(("[]", "b\n"), ("{mark}[]", "bad \n"))
  with_server(() => {
    expect send("a", datagram) == answer
    [warning, "end"] = ask("deadlocks").lines() else panic("it has one line and an end")
    expect warning.starts_with("warning: ") and warning.ends_with(": must be an object")
  })
}
