// Keeps the latest snapshot from each service.
import shared_state { SharedState, Table, Visitor }
import ./snapshot { Snapshot }

pub shared port Shared = SharedState<Collector>

pub data Service { snapshot: Snapshot, heard_at: MonotonicTime }

pub type Collector { services: Table<Text, Frozen<Service>> = Table() }

pub type Refusal = stale

fn Collector.visit_tables(edit self, edit visitor: Visitor) { @services.visit(edit visitor) }

pub fn new() -> SharedState<Collector> { shared_state.new(Collector {}, Collector.visit_tables) }

fn is_newer(snapshot: Snapshot, known: Snapshot) -> Bool {
  (snapshot.boot, snapshot.seq) > (known.boot, known.seq)
}

pub fn Collector.accept(edit self, snapshot: Snapshot, now: MonotonicTime) fails Refusal {
  if @services.get(snapshot.service) is some(known) and not is_newer(snapshot, known.snapshot) {
    fail :stale
  }

  @services.put(snapshot.service, Frozen.of(Service { snapshot, heard_at: now }))
}

// Returns the services in order of their names.
pub fn Collector.list(self) -> List<Frozen<Service>> {
  @services.keys().sorted().map(name => @services.at(name))
}
