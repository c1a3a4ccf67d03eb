// Chooses which members of a deadlock to end. Only the members' own holds count.
part proofs/enough

import ./deadlocks { Deadlock }
import ./endings { Fate, Standstill }
import ./positions { all_positions }
import ./sighting { Sighting, tasks_of }
import ./snapshot { Name, Task }
import ./sparing

// Returns the victims as sorted positions in `members`, or none if the deadlock is only suspected.
pub fn choose(deadlock: Deadlock) -> List<Int>? {
  // Only members of confirmed deadlocks are named.
  claim (result is not none) == deadlock.is_confirmed()
  claim if result is some(named) {
    every at in named { 0 <= at < deadlock.members.size }
  }

  // Ending them leaves no deadlock among the other members.
  claim if result is some(named) {
    every group: List<Int> {
      if is_stuck(group, tasks_of(deadlock.members)) {
        any at in group { named.has(at) }
      }
    }
  }

  // They never cost more than the first choice.
  claim if result is some(named) {
    member_tasks = deadlock.members.map(member => member.task)
    first = first_choice(member_tasks, Standstill.of(member_tasks), dearest_first(deadlock.members))
    total_cost(named, member_tasks) <= total_cost(first, member_tasks)
  }

  if not deadlock.is_confirmed() { return none }
  tasks = deadlock.members.map(member => member.task)
  chosen = propose(tasks, dearest_first(deadlock.members))

  // The search only proposes victims. They're enough if every other member would then go on.
  fates = endings.fates(tasks, chosen)
  if fates.has(:remains) { panic("the victims would have left a deadlock") }
  prove every group: List<Int> {
    if is_stuck(group, tasks) {
      any at in group { chosen.has(at) }
    }
  } by {
    if is_stuck(group, tasks) { one_is_ended(group, tasks, fates) }
  }

  chosen
}

// Members are in order of service and task, which settles any tie that's left.
fn dearest_first(members: [Sighting]) -> List<Int> {
  all_positions(members.size).sorted_by(at => (-members[at].task.cost, members[at].first.receipt))
}

// Ranks by cost divided by load, highest first. The sort is stable, so ties stay as in `ranking`.
fn dearest_for_load_first(
  tasks: [Task],
  standstill: Standstill,
  take ranking: List<Int>,
) -> List<Int> {
  loads = List.filled_by(tasks.size, at => load(at, standstill))
  ranking.sort_with((one, other) => tasks[one].cost * loads[other] > tasks[other].cost * loads[one])
  ranking
}

// How many times the things that a member holds are named in the members' waits, even its own.
fn load(member: Int, standstill: Standstill) -> Int {
  held = standstill.waiters.successors(member)
  held.sum(thing => standstill.waiters.successors(thing).size)
}

fn total_cost(chosen: [Int], tasks: [Task]) -> Int { chosen.sum(at => tasks[at].cost) }

// The first choice goes by cost alone, so it can end a crowd to spare a few tasks that they all
// wait for. The second spares members by cost for load, and is named only if it costs strictly
// less.
fn propose(tasks: [Task], ranking: [Int]) -> List<Int> {
  standstill = Standstill.of(tasks)
  first = first_choice(tasks, standstill, ranking)
  by_load = dearest_for_load_first(tasks, standstill, ranking)
  if by_load == ranking { return first }  // A second search would be slow, and find nothing new.
  second = sparing.unspared(standstill, by_load)
  if total_cost(second, tasks) < total_cost(first, tasks) { second.sorted() } else { first }
}

// The members that can't be spared, going down `ranking`. But if ending one member alone would do,
// and costs no more than they do, it's the last such member in the ranking.
fn first_choice(tasks: [Task], standstill: Standstill, ranking: [Int]) -> List<Int> {
  unspared = sparing.unspared(standstill, ranking)
  total = total_cost(unspared, tasks)

  // There's a deadlock among the members down to the first victim, so no later one would do alone.
  first_victim_rank = ranking.find(unspared[0]) else panic("every member is ranked")
  candidates = ranking[..first_victim_rank + 1].filter(at => tasks[at].cost <= total)
  if last_that_frees_all(standstill, candidates) is some(only) { [only] } else { unspared.sorted() }
}

// The last candidate whose end alone would let every other member go on.
fn last_that_frees_all(standstill: Standstill, candidates: [Int]) -> Int? {
  count = standstill.wait_graph.task_count
  var is_ruled_out = List.filled(count, false)
  for at in reverse candidates {
    if is_ruled_out[at] { continue }
    freed = standstill.freed_by([at])
    if freed.size == count - 1 { return at }

    // These let go too, and a deadlock was still left. So ending one of them wouldn't do either.
    for other in freed { is_ruled_out[other] = true }
  }

  none
}
