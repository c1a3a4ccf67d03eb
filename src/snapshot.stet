// What a service reports: all of its tasks that hold or await something. The JSON that it sends,
// and how that becomes these types, are in wire.stet.

// Operators read names in a terminal, so a name has no spaces or control characters.
pub type Name = Text where is_name(it), "must be 1 to 200 visible ASCII characters"

// A task is shown as service/task, which mustn't be ambiguous.
pub type ServiceName = Text
  where is_name(it) and not it.has('/'), "must be 1 to 200 visible ASCII characters, with no slash"

pub type Counter = Int where it >= 0

pub type Needs = all | any

// A task has the same `id` in two snapshots only if it waited, and let go of nothing, for the whole
// time between them. An upgrade, such as a reader's wait to write, only waits for other tasks.
// wire.stet reads this type as it is, so its fields and its default are part of the format.
pub data Wait { id: Counter, needs: Needs, of: Set<Name>, upgrade: Bool = false }
  where not of.is_empty(), "must await at least one thing"

// What it would cost to end a task.
pub type Cost = Int where 1 <= it <= 1_000_000_000

pub data Task { name: Name, holds: Set<Name>, awaits: Wait?, cost: Cost }

// A cost isn't part of a task's state, since it may change while the task waits. A new field that
// is part of it has to be compared here.
pub fn Task.has_same_state(self, other: Task) -> Bool {
  @name == other.name and @holds == other.holds and @awaits == other.awaits
}

pub spec fn is_same_but_for_cost(one: Task, other: Task) -> Bool {
  Task { ..one, cost: other.cost } == other
}

pub spec fn Task.is_upgrading(self) -> Bool { @awaits is some(wait) and wait.upgrade }

pub spec fn is_awaiting(task: Task, thing: Name) -> Bool {
  task.awaits is some(wait) and wait.of.has(thing)
}

// `boot` grows each time that the service starts, and `seq` with each snapshot after that.
pub data Snapshot {
  service: ServiceName,
  boot: Counter,
  seq: Counter,
  after: Text?,  // the last receipt that the service had before it took this snapshot
  tasks: List<Task>,
}

// Where a snapshot comes in its service's history.
pub data Version { boot: Counter, seq: Counter }

pub fn Version.is_newer_than(self, other: Version) -> Bool {
  (@boot, @seq) > (other.boot, other.seq)
}

pub fn Snapshot.version(self) -> Version { Version { boot: @boot, seq: @seq } }

fn is_name(text: Str) -> Bool {
  1 <= text.size <= 200 and text.bytes.all(b => b is '!'..='~')
}

pub spec fn have_distinct_names(tasks: [Task]) -> Bool {
  every j in 0..tasks.size {
    every i in 0..j { tasks[i].name != tasks[j].name }
  }
}
