// Chooses which members of a deadlock to end. Only the members' own holds count.
import ./deadlocks { Deadlock }
import ./endings { Standstill }
import ./sighting { Sighting }
import ./snapshot { Task }
import ./waits

// Returns the victims as sorted positions in `members`, or none if the deadlock is only suspected.
pub fn choose(deadlock: Deadlock) -> List<Int>? {
  if not deadlock.is_confirmed() { return none }
  tasks = deadlock.members.map(member => member.task)
  propose(tasks, dearest_first(deadlock.members))
}

// Members are in order of service and task, which settles any tie that's left.
fn dearest_first(members: [Sighting]) -> List<Int> {
  positions = List.filled_by(members.size, at => at)
  positions.sorted_by(at => (-members[at].task.cost, members[at].first.receipt))
}

fn propose(tasks: [Task], ranking: [Int]) -> List<Int> {
  standstill = Standstill.of(tasks)
  unspared = spare_in_turn(tasks, ranking)
  total = unspared.sum(at => tasks[at].cost)
  candidates = ranking.filter(at => tasks[at].cost <= total)
  if last_that_frees_all(standstill, candidates) is some(only) { [only] } else { unspared.sorted() }
}

// Returns the tasks that can't be spared, in the order of the ranking.
fn spare_in_turn(tasks: [Task], ranking: [Int]) -> List<Int> {
  var spared = List<Int>(), unspared = List<Int>()
  for at in ranking {
    spared.push(at)
    if not waits.knots(tasks, spared).is_empty() { unspared.push(spared.remove(spared.size - 1)) }
  }

  unspared
}

fn last_that_frees_all(standstill: Standstill, candidates: [Int]) -> Int? {
  candidates.last_where(at => standstill.freed_by([at]).size == standstill.all.task_count - 1)
}
