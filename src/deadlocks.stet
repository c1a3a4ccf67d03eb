// Decides which knots are confirmed deadlocks, and which are only suspected.
//
// A knot is confirmed if there was a moment when all of its tasks had been seen in their present
// waits, and each was seen unchanged in a snapshot that was taken after that. So all of the waits
// existed at that moment, however the datagrams were delayed.
import ./positions { all_positions }
import ./sighting { Sighting }
import ./snapshot { Name, Task, Wait }
import ./waits

pub type Deadlock {
  pub readonly members: List<Sighting>,
  pub readonly positions: List<Int>,  // where they are in the list that `find` was given
} where not members.is_empty()
  // Whether it's suspected or confirmed, no member can go on until a member lets go. If its wait is
  // an upgrade, that has to be another member.
  claim every at in 0..@members.size { is_held_up(at, @members) }

spec fn holds(at: Int, thing: Name, members: [Sighting]) -> Bool {
  members.get(at) is some(member) and member.task.holds.has(thing)
}

spec fn is_held_against(waiter: Int, thing: Name, members: [Sighting]) -> Bool {
  any at, member in members {
    member.task.holds.has(thing) and (at != waiter or not member.task.is_upgrading())
  }
}

spec fn is_held_up(at: Int, members: [Sighting]) -> Bool {
  members.get(at) is some(member) and member.task.awaits is some(wait) and match wait.needs {
    :all => any thing in wait.of { is_held_against(at, thing, members) }
    :any => every thing in wait.of { is_held_against(at, thing, members) }
  }
}

// The search only proposes a deadlock. This checks it against what the services reported.
fn Deadlock.of(sightings: [Sighting], positions: [Int]) -> Deadlock {
  members = positions.map(at => sightings[at])
  holders = holders_by_thing(members)
  for at, member in members {
    if not needs_a_holder(at, member.task, holders) {
      panic("a task that can go on was about to be called deadlocked")
    }
  }

  Deadlock { members, positions }
}

// The positions of the first and the last member that hold a thing.
data Holders { first: Int, last: Int }

spec fn is_between(at: Int, holders: Map<Name, Holders>, thing: Name) -> Bool {
  holders.get(thing) is some(found) and found.first <= at <= found.last
}

// Whether none of the first `count` members is left out.
spec fn has_holders(holders: Map<Name, Holders>, members: [Sighting], count: Int) -> Bool {
  every at in 0..count {
    every thing: Name {
      if holds(at, thing, members) { is_between(at, holders, thing) }
    }
  }
}

fn holders_by_thing(members: [Sighting]) -> Map<Name, Holders> {
  claim every thing: Name {
    if result.get(thing) is some(found) {
      holds(found.first, thing, members) and holds(found.last, thing, members)
    }
  }

  claim has_holders(result, members, members.size)

  var holders = Map<Name, Holders>()
  for at, member in members {
    invariant has_holders(holders, members, at)
    invariant every _, found in holders { found.first <= at }

    for thing in member.task.holds {
      invariant has_holders(holders, members, at)
      invariant every _, found in holders { found.first <= at }
      invariant every done in member.task.holds { _rest.has(done) or is_between(at, holders, done) }

      holders.get_or_insert(thing, Holders { first: at, last: at }).last = at
    }
  }

  holders
}

fn needs_a_holder(at: Int, task: Task, holders: Map<Name, Holders>) -> Bool {
  wait = task.awaits else return false
  match wait.needs {
    :all => wait.of.any(thing => is_in_the_way(holders.get(thing), at, wait))
    :any => wait.of.all(thing => is_in_the_way(holders.get(thing), at, wait))
  }
}

fn is_in_the_way(holders: read Holders?, waiter: Int, wait: Wait) -> Bool {
  holders is some(found) and (not wait.upgrade or found.first != waiter or found.last != waiter)
}

// The receipt that completed the first round, in which each member's wait was seen once.
pub fn Deadlock.first_round_end(self) -> Int {
  @members.map(member => member.first.receipt).max() else panic("a deadlock has members")
}

pub fn Deadlock.is_confirmed(self) -> Bool {
  // Each member was seen again in a snapshot taken after every member's wait had first arrived.
  claim result == every one in @members {
    every other in @members { one.first.receipt <= other.latest.after }
  }

  // One snapshot is never enough.
  claim if result {
    every member in @members { member.first.receipt < member.latest.receipt }
  }

  round_end = @first_round_end()
  @members.all(member => member.spans(round_end))
}

// Stale snapshots can't fake a deadlock. Take any two members of a confirmed one, and any true
// times that fit the order in which snapshots and receipts were passed. Then neither member's wait
// had ended before the other's began. `issued` has the time of each receipt, by its number.
pub proof fn confirmed_waits_overlap(
  deadlock: Deadlock,
  one: Sighting,
  other: Sighting,
  issued: [Int],
  one_began: Int,
  other_ended: Int,
) {
  require deadlock.is_confirmed(), deadlock.members.has(one), deadlock.members.has(other)
  require every i in 0..issued.size {
    every j in i..issued.size { issued[i] <= issued[j] }
  }

  require one.first.receipt < issued.size, one_began < issued[one.first.receipt]
  require other.latest.after < issued.size, issued[other.latest.after] < other_ended

  claim one_began < other_ended
}

// Whether its members are these very sightings, at the positions that it gives.
pub spec fn Deadlock.is_among(self, sightings: [Sighting]) -> Bool {
  @members.size == @positions.size and every i, at in @positions {
    0 <= at < sightings.size and identical(@members[i], sightings[at])
  }
}

// Returns the confirmed deadlocks, and then the suspected ones. No two have a task in common.
pub fn find(sightings: [Sighting]) -> List<Deadlock> {
  claim every deadlock in result { deadlock.is_among(sightings) }

  tasks = sightings.map(each => each.task)
  var is_taken = List.filled(tasks.size, false)
  confirmed = confirmed_knots(sightings, tasks, edit is_taken)
  suspected = waits.knots(tasks, all_positions(tasks.size).filter(at => not is_taken[at]))
  (confirmed.sorted() + suspected.sorted()).map(knot => Deadlock.of(sightings, knot))
}

// Tasks among which to look for the deadlocks whose evidence ends by receipt `until`.
data Search { group: List<Int>, until: Int }

// It isn't enough to test each of the largest knots. One may have a true deadlock inside it, along
// with tasks that keep retrying, or whose service has gone quiet. Where two deadlocks share a task,
// the one whose evidence ends first is taken, so that tasks that come and go can't displace it.
fn confirmed_knots(sightings: [Sighting], tasks: [Task], edit is_taken: [Bool]) -> List<List<Int>> {
  seen_twice =
    all_positions(tasks.size).filter(at => sightings[at].spans(sightings[at].first.receipt))
  var confirmed = List<List<Int>>()
  var pending: List<Search> = [Search { group: seen_twice, until: Int.max_value() }]
  while pending.pop() is some(Search { group, until }) {
    for knot in waits.knots(tasks, group.filter(at => not is_taken[at])) {
      last_start = knot.map(at => sightings[at].first.receipt).max() else panic("it has tasks")
      first_end = knot.map(at => sightings[at].latest.after).min() else panic("it has tasks")

      // A later search will find this one, along with any members that joined it after `until`.
      if first_end > until { continue }
      if last_start <= first_end {
        for at in knot { is_taken[at] = true }
        confirmed.push(knot)
      } else {
        // The evidence of a deadlock inside it ends either after this receipt or by the time of it.
        // Each half leaves out at least one task, and halves the gap.
        middle = first_end + (last_start - first_end) / 2
        later = knot.filter(at => sightings[at].latest.after > middle)
        earlier = knot.filter(at => sightings[at].first.receipt <= middle)
        pending.push(Search { group: later, until })
        pending.push(Search { group: earlier, until: middle })
      }
    }
  }

  confirmed
}
