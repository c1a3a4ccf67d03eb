// An operator's connection: how replies are framed, and what closes it.
import tasks
import server/scenarios { wait, write_bytes }
import ../main { with_server }
import ./clients { a_awaits_y, accepted, ask, b_awaits_x, report_pair }

with scenarios

test "a service named error isn't taken for an error" {
  with_server(() => {
    _ = accepted("error", 1)
    _ = accepted("shop", 1)
    expect ask("services") == """
       error: 0 tasks, 0 waiting, in snapshot 1 (0s ago), which quoted no receipt
      shop: 0 tasks, 0 waiting, in snapshot 1 (0s ago), which quoted no receipt
      end

      """
  })
}

// Reads a reply as README.md tells operators to, and counts the lines that aren't warnings. Returns
// none if it's an error, or has no end.
fn lines_read(reply: Str) -> Int? {
  lines = reply.lines()
  last = try lines.find_where(line => line == "end" or line.starts_with("error:"))
  if lines[last] == "end" {
    lines[..last].count(line => not line.starts_with("warning:"))
  } else {
    none
  }
}

test "operators read the whole of each reply, whatever services, tasks and things are named" {
  name = each("end", "error", "warning", "and") + each("", ":", ":x", "s")
  stuck = `{"name":"NAME","holds":["NAME"],"awaits":{"id":1,"needs":"all","of":["NAME"]}}`
  behind = `{"name":"~","awaits":{"id":1,"needs":"all","of":["NAME~"]}}`
  with_server(() => {
    _ = accepted(name, 1, "{stuck},{behind}".replace("NAME", name))
    for other in ["!", "~"] { _ = accepted(other, 1) }

    expect lines_read(ask("services")) == 3
    expect lines_read(ask("blockers")) == 2
    expect lines_read(ask("deadlocks")) == 5
    expect lines_read(ask("victims")) == 1
    expect lines_read(ask("without {name}/{name} {name}/gone")) == 3
  })
}

test "operators who ask together, while snapshots arrive, are each answered in full" {
  with_server(() => {
    _ = accepted("shop", 1, a_awaits_y)
    _ = accepted("bank", 1, b_awaits_x)
    replies = simulate(only: [], () => tasks.map_index(3, i => {
      _ = accepted("mail-{i}", 1)
      write_bytes("operator-{i}", "blockers\n", 1s).bytes().utf8_lossy()
    }))

    expect replies.all(reply => reply == "2 delayed by suspected deadlock bank/b (2 tasks)\nend\n")
  })
}

test "a command may have extra white space, a carriage return, and a zero before its number" {
  with_server(() => {
    _ = report_pair()
    expect ask("  blockers\t01\r") == "2 delayed by confirmed deadlock a/t (2 tasks)\nend\n"
  })
}

test "an unknown command, or a name that no task could have, closes the connection" {
  long = "n".repeat(201)
  command = each(
    "",
    "hello",
    "BLOCKERS",
    "blockers 99999999999999999999",
    "blockers by",
    "blockers by task",
    "blockers 1 by service",
    "blockers by service -1",
    "blockers by service 1 2",
    "victims 1",
    "without",
    "without db",
    "without db/",
    "without /t",
    "without db/t db",
    "without db/é",
    "without db/{Char(u8(27))}[2J",
    "without db/{long}",
    "without {long}/t",
  )
  with_server(() => {
    reply = write_bytes("operator", "{command}\nservices\n", 1s)
    expect reply.is_closed()
    expect reply.bytes()
      == "error: try blockers [by service] [N], deadlocks, services, victims "
        + "or without SERVICE/TASK ...\n"
  })
}

test "a line that is too long closes the connection, and others are still answered" {
  with_server(() => {
    expect ask("services".pad_end(4_096)) == "end\n"
    reply = write_bytes("operator", "{"services".pad_end(4_097)}\nservices\n", 1s)
    expect reply.bytes() == "error: that line is too long\n" and reply.is_closed()
    expect write_bytes("another", "services\n", 1s).bytes() == "end\n"
  })
}

test "an operator is disconnected after 15 minutes of silence, counted from the last command" {
  with_server(() => {
    expect ask("services") == "end\n"
    wait(10m)
    expect ask("services") == "end\n"
    wait(15m - 5s)
    expect not write_bytes("operator", "", 1s).is_closed()
    wait(10s)
    reply = write_bytes("operator", "", 1s)
    expect reply.bytes() == "" and reply.is_closed()
  })
}
