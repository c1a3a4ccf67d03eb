// What is known about when a task was in its present state.
//
// Clocks differ and datagrams are delayed, so time is told by *receipts*. The collector numbers the
// snapshots that it accepts, and answers each with its number. A service quotes the last receipt
// that it had before it took a snapshot, which shows that the snapshot is no older than that.
import ./snapshot { Counter, Task, Version, is_same_but_for_cost }

// One accepted snapshot. It was taken after receipt `after` was issued, and before `receipt` was.
pub data Arrival {
  service: Text,
  boot: Counter,
  seq: Counter,
  receipt: Int,
  after: Int,    // 0 if the service quoted none
  time: Moment,  // only for people to read
} where 0 <= after < receipt

pub fn Arrival.version(self) -> Version { Version { boot: @boot, seq: @seq } }

// The task was like this in each accepted snapshot from `first` to `latest`, except that its cost
// is the latest one.
pub data Sighting { task: Task, first: Frozen<Arrival>, latest: Frozen<Arrival> }

pub spec fn tasks_of(sightings: [Sighting]) -> [Task] { sightings.map(each => each.task) }

// `earlier` is what the service's previous snapshot said about the task of this name.
pub fn Sighting.next(earlier: read Sighting?, task: Task, arrival: Frozen<Arrival>) -> Sighting {
  claim identical(result.task, task) and identical(result.latest, arrival)

  // A sighting is extended exactly when nothing but the cost has changed. Otherwise it restarts.
  claim result.first == match earlier {
    some(known) if is_same_but_for_cost(known.task, task) and known.latest.boot == arrival.boot =>
      known.first
    else => arrival
  }

  // A wait's id only means something within one boot.
  if earlier is some(known)
      and known.latest.boot == arrival.boot
      and known.task.has_same_state(task) {
    Sighting { task, first: known.first, latest: arrival }
  } else {
    Sighting { task, first: arrival, latest: arrival }
  }
}

// Whether the task is known to have been in this state at the moment that a receipt was issued.
pub fn Sighting.spans(self, receipt: Int) -> Bool { @first.receipt <= receipt <= @latest.after }

pub fn Sighting.label(self) -> Text { "{@latest.service}/{@task.name}" }
