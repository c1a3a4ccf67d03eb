// Decides which knots are confirmed deadlocks, and which are only suspected.
//
// A knot is confirmed if there was a moment when all of its tasks had been seen in their present
// waits, and each was seen unchanged in a snapshot that was taken after that. So all of the waits
// existed at that moment, however the datagrams were delayed.
import ./sighting { Sighting }
import ./snapshot { Task }
import ./waits

pub type Deadlock {
  pub readonly members: List<Sighting>,
  pub readonly positions: List<Int>,  // where they are in the list that `find` was given
} where not members.is_empty()

fn Deadlock.of(sightings: [Sighting], positions: [Int]) -> Deadlock {
  Deadlock { members: positions.map(at => sightings[at]), positions }
}

// The receipt that completed the first round, in which each member's wait was seen once.
pub fn Deadlock.first_round_end(self) -> Int {
  @members.map(member => member.first.receipt).max() else panic("a deadlock has members")
}

pub fn Deadlock.is_confirmed(self) -> Bool {
  round_end = @first_round_end()
  @members.all(member => member.spans(round_end))
}

// Returns the confirmed deadlocks, and then the suspected ones. No two have a task in common.
pub fn find(sightings: [Sighting]) -> List<Deadlock> {
  tasks = sightings.map(each => each.task)
  var is_taken = List.filled(tasks.size, false)
  confirmed = confirmed_knots(sightings, tasks, edit is_taken)
  suspected = waits.knots(tasks, all_positions(tasks).filter(at => not is_taken[at]))
  (confirmed.sorted() + suspected.sorted()).map(knot => Deadlock.of(sightings, knot))
}

fn all_positions(tasks: [Task]) -> List<Int> { List.filled_by(tasks.size, at => at) }

// It isn't enough to test each of the largest knots. One may have a true deadlock inside it, along
// with tasks that keep retrying, or whose service has gone quiet.
fn confirmed_knots(sightings: [Sighting], tasks: [Task], edit is_taken: [Bool]) -> List<List<Int>> {
  seen_twice = all_positions(tasks).filter(at => sightings[at].spans(sightings[at].first.receipt))
  var confirmed = List<List<Int>>(), pending: List<List<Int>> = [seen_twice]
  while pending.pop() is some(group) {
    for knot in waits.knots(tasks, group.filter(at => not is_taken[at])) {
      last_start = knot.map(at => sightings[at].first.receipt).max() else panic("it has tasks")
      first_end = knot.map(at => sightings[at].latest.after).min() else panic("it has tasks")
      if last_start <= first_end {
        for at in knot { is_taken[at] = true }
        confirmed.push(knot)
      } else {
        // A deadlock inside it existed either after this receipt or by the time of it. Each half
        // leaves out at least one task, and halves the gap.
        middle = first_end + (last_start - first_end) / 2
        pending.push(knot.filter(at => sightings[at].latest.after > middle))
        pending.push(knot.filter(at => sightings[at].first.receipt <= middle))
      }
    }
  }

  confirmed
}
