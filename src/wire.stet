// The format that services send: one JSON object in one datagram.
//
// `SentSnapshot` and `SentTask` are that format, and have its defaults. They differ from the
// program's own Snapshot and Task in that a list may be null, as some JSON writers give an empty
// one.
//
// To add a field, put it in the type here, with a default so that older services still get in, and
// in its counterpart in snapshot.stet, with none. The compiler then asks for it in each conversion.
// A Wait is read as it is, so its fields are only there. README.md lists every field for services.
import json { Json }
import ./snapshot { Cost, Counter, Name, ServiceName, Snapshot, Task, Wait, have_distinct_names }

data SentSnapshot is Json {
  service: ServiceName,
  boot: Counter,
  seq: Counter,
  after: Text? = none,
  tasks: List<SentTask>??,  // none if it's left out, and some(none) if it's null
}

data SentTask { name: Name, holds: Set<Name>? = none, awaits: Wait? = none, cost: Cost = 1 }

pub data Invalid { reason: Text }

fn SentSnapshot.into_snapshot(take self) -> Snapshot fails Invalid {
  SentSnapshot { service, boot, seq, after, tasks: sent_tasks } = take self
  var tasks = List<Task>()
  match take sent_tasks {
    none => fail Invalid { reason: `"tasks": is needed` }
    some(none) => {}
    some(some(listed)) => for task in take listed { tasks.push(task.into_task()) }
  }

  Snapshot { service, boot, seq, after, tasks }
}

fn SentTask.into_task(take self) -> Task {
  SentTask { name, holds, awaits, cost } = take self
  Task { name, holds: holds else Set(), awaits, cost }
}

const byte_order_mark = "\u{FEFF}"

// Whether a datagram begins as a JSON object or list does, so that a service may have meant it.
pub fn is_attempt(datagram: [u8]) -> Bool {
  unmarked = datagram.strip_prefix(byte_order_mark) else datagram
  unmarked.trim_start().first() is some('{' | '[')
}

// An unknown field is refused, since a misspelled "awaits" would hide a wait. The decoder skips one
// byte-order mark.
pub fn parse(datagram: [u8]) -> Snapshot fails Invalid {
  claim if succeeds { have_distinct_names(result.tasks) }

  sent = json.decode_strict<SentSnapshot>(datagram) catch e { fail Invalid { reason: "{e}" } }
  snapshot = sent.into_snapshot()
  var names = Set<Text>()
  for task in snapshot.tasks {
    if not names.add(task.name) { fail Invalid { reason: "two tasks are named {task.name}" } }
  }

  snapshot
}
