// What a service sends: one JSON object in one datagram, which lists all of its tasks that hold or
// await something.
import json { Json }

// Operators read names in a terminal, so a name has no spaces or control characters.
pub type Name = Text where is_name(it), "must be 1 to 200 visible ASCII characters"

// A task is shown as service/task, which mustn't be ambiguous.
pub type ServiceName = Text
  where is_name(it) and not it.has('/'), "must be 1 to 200 visible ASCII characters, with no slash"

pub type Counter = Int where it >= 0

pub type Needs = all | any

// A task has the same `id` in two snapshots only if it waited, and let go of nothing, for the whole
// time between them. An upgrade, such as a reader's wait to write, only waits for other tasks.
pub data Wait { id: Counter, needs: Needs, of: Set<Name>, upgrade: Bool = false }
  where not of.is_empty(), "must await at least one thing"

// What it would cost to end a task.
pub type Cost = Int where 1 <= it <= 1_000_000_000

pub data Task { name: Name, holds: Set<Name> = Set(), awaits: Wait? = none, cost: Cost = 1 }

// A cost isn't part of a task's state, since it may change while the task waits.
pub fn Task.has_same_state(self, other: Task) -> Bool {
  @name == other.name and @holds == other.holds and @awaits == other.awaits
}

pub spec fn is_same_but_for_cost(one: Task, other: Task) -> Bool {
  Task { ..one, cost: other.cost } == other
}

pub spec fn Task.is_upgrading(self) -> Bool { @awaits is some(wait) and wait.upgrade }

pub spec fn is_awaiting(task: Task, thing: Name) -> Bool {
  task.awaits is some(wait) and wait.of.has(thing)
}

// `boot` grows each time that the service starts, and `seq` with each snapshot after that.
pub data Snapshot is Json {
  service: ServiceName,
  boot: Counter,
  seq: Counter,
  after: Text? = none,  // the last receipt that the service had before it took this snapshot
  tasks: List<Task>,
}

// Where a snapshot comes in its service's history.
pub data Version { boot: Counter, seq: Counter }

pub fn Version.is_newer_than(self, other: Version) -> Bool {
  (@boot, @seq) > (other.boot, other.seq)
}

pub fn Snapshot.version(self) -> Version { Version { boot: @boot, seq: @seq } }

// What `parse` reads in place of a Snapshot, since some JSON writers give null for an empty list.
data Sent is Json {
  service: ServiceName,
  boot: Counter,
  seq: Counter,
  after: Text? = none,
  tasks: List<SentTask>??,  // none if it's left out, and some(none) if it's null
}

data SentTask { name: Name, holds: Set<Name>? = none, awaits: Wait? = none, cost: Cost = 1 }

fn SentTask.into_task(take self) -> Task {
  SentTask { name, holds, awaits, cost } = take self
  Task { name, holds: holds else Set(), awaits, cost }
}

fn Sent.into_snapshot(take self) -> Snapshot fails Invalid {
  var tasks = List<Task>()
  match take @tasks {
    none => fail Invalid { reason: `"tasks": is needed` }
    some(none) => {}
    some(some(listed)) => for task in take listed { tasks.push(task.into_task()) }
  }

  Snapshot { service: @service, boot: @boot, seq: @seq, after: @after, tasks }
}

pub data Invalid { reason: Text }

fn is_name(text: Str) -> Bool {
  1 <= text.size <= 200 and text.bytes.all(b => b is '!'..='~')
}

pub spec fn have_distinct_names(tasks: [Task]) -> Bool {
  every j in 0..tasks.size {
    every i in 0..j { tasks[i].name != tasks[j].name }
  }
}

const byte_order_mark = "\u{FEFF}"

// Whether a datagram begins as a JSON object or list does, so that a service may have meant it.
pub fn is_attempt(datagram: [u8]) -> Bool {
  unmarked = datagram.strip_prefix(byte_order_mark) else datagram
  unmarked.trim_start().first() is some('{' | '[')
}

// An unknown field is refused, since a misspelled "awaits" would hide a wait. The decoder skips one
// byte-order mark.
pub fn parse(datagram: [u8]) -> Snapshot fails Invalid {
  claim if succeeds { have_distinct_names(result.tasks) }

  sent = json.decode_strict<Sent>(datagram) catch e { fail Invalid { reason: "{e}" } }
  snapshot = sent.into_snapshot()
  var names = Set<Text>()
  for task in snapshot.tasks {
    if not names.add(task.name) { fail Invalid { reason: "two tasks are named {task.name}" } }
  }

  snapshot
}
