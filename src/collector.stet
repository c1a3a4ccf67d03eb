// Keeps the latest snapshot from each service.
import shared_state { SharedState, Table, Visitor }
import ./snapshot { Snapshot }

// The quota, which bounds both memory and the time that a report takes.
const max_entries = 100_000

pub shared port Shared = SharedState<Collector>

pub data Service { snapshot: Snapshot, heard_at: MonotonicTime }

pub type Collector {
  services: Table<Text, Frozen<Service>> = Table(),
  entries: Int = 0,  // the total of the services' entries
}
  claim @entries <= max_entries

pub type Refusal = stale | full

fn Collector.visit_tables(edit self, edit visitor: Visitor) { @services.visit(edit visitor) }

pub fn new() -> SharedState<Collector> { shared_state.new(Collector {}, Collector.visit_tables) }

fn is_newer(snapshot: Snapshot, known: Snapshot) -> Bool {
  (snapshot.boot, snapshot.seq) > (known.boot, known.seq)
}

// A service, a task and each mention of a thing count as one entry.
fn entry_count(snapshot: Snapshot) -> Size {
  1 + snapshot.tasks.sum(task => 1 + task.holds.size + (task.awaits?.of.size else 0))
}

pub fn Collector.accept(edit self, snapshot: Snapshot, now: MonotonicTime) fails Refusal {
  var entries = @entries + entry_count(snapshot)
  if @services.get(snapshot.service) is some(known) {
    if not is_newer(snapshot, known.snapshot) { fail :stale }
    entries -= entry_count(known.snapshot)
  }

  if entries > max_entries { fail :full }
  @entries = entries
  @services.put(snapshot.service, Frozen.of(Service { snapshot, heard_at: now }))
}

// Drops each service that has had no snapshot accepted for longer than `expiry`.
pub fn Collector.forget_silent(edit self, now: MonotonicTime, expiry: Duration) {
  for name in @services.keys_where((_, service) => now - service.heard_at > expiry) {
    @entries -= entry_count(@services.at(name).snapshot)
    @services.remove(name)
  }
}

// Returns the services in order of their names.
pub fn Collector.list(self) -> List<Frozen<Service>> {
  @services.keys().sorted().map(name => @services.at(name))
}
