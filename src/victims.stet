// Chooses which members of a deadlock to end. Only the members' own holds count.
part proofs/enough

import ./deadlocks { Deadlock }
import ./endings { Fate, Standstill }
import ./sighting { Sighting, tasks_of }
import ./snapshot { Name, Task }
import ./sparing

// Returns the victims as sorted positions in `members`, or none if the deadlock is only suspected.
pub fn choose(deadlock: Deadlock) -> List<Int>? {
  // Only members of confirmed deadlocks are named.
  claim (result is not none) == deadlock.is_confirmed()
  claim if result is some(named) {
    every at in named { 0 <= at < deadlock.members.size }
  }

  // Ending them leaves no deadlock among the other members.
  claim if result is some(named) {
    every group: List<Int> {
      if is_stuck(group, tasks_of(deadlock.members)) {
        any at in group { named.has(at) }
      }
    }
  }

  if not deadlock.is_confirmed() { return none }
  tasks = deadlock.members.map(member => member.task)
  chosen = propose(tasks, dearest_first(deadlock.members))

  // The search only proposes victims. They're enough if every other member would then go on.
  fates = endings.fates(tasks, chosen)
  if fates.has(:remains) { panic("the victims would have left a deadlock") }
  prove every group: List<Int> {
    if is_stuck(group, tasks) {
      any at in group { chosen.has(at) }
    }
  } by {
    if is_stuck(group, tasks) { one_is_ended(group, tasks, fates) }
  }

  chosen
}

// Members are in order of service and task, which settles any tie that's left.
fn dearest_first(members: [Sighting]) -> List<Int> {
  positions = List.filled_by(members.size, at => at)
  positions.sorted_by(at => (-members[at].task.cost, members[at].first.receipt))
}

fn propose(tasks: [Task], ranking: [Int]) -> List<Int> {
  standstill = Standstill.of(tasks)
  unspared = sparing.unspared(standstill, ranking)
  total = unspared.sum(at => tasks[at].cost)

  // There's a deadlock among the members down to the first victim, so no later one would do alone.
  first = ranking.find(unspared[0]) else panic("every member is ranked")
  candidates = ranking[..first + 1].filter(at => tasks[at].cost <= total)
  if last_that_frees_all(standstill, candidates) is some(only) { [only] } else { unspared.sorted() }
}

fn last_that_frees_all(standstill: Standstill, candidates: [Int]) -> Int? {
  count = standstill.all.task_count
  var is_ruled_out = List.filled(count, false)
  for at in reverse candidates {
    if is_ruled_out[at] { continue }
    freed = standstill.freed_by([at])
    if freed.size == count - 1 { return at }

    // These let go too, and a deadlock was still left.
    for other in freed { is_ruled_out[other] = true }
  }

  none
}
