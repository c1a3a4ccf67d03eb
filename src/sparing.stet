// Spares tasks one by one, so long as that makes no deadlock among those that are spared.
//
// Any new deadlock has the newest task in it. So it lies among the spared tasks that this one waits
// on, directly or not, and also among those that wait on it. Only the smaller group is examined.
import graph { Graph }
import ./endings { Standstill }

// A search of the graph that's taken one node at a time.
type Search { is_reached: List<Bool>, reached: List<Int> = [], done: Size = 0 }

fn Search.restart(edit self, start: Int) {
  for node in @reached { @is_reached[node] = false }

  @is_reached[start] = true
  @reached = [start]
  @done = 0
}

fn Search.is_finished(self) -> Bool { @done == @reached.size }

fn Search.step(edit self, edges: Graph, is_present: [Bool]) {
  for next in edges.successors(@reached[@done]) {
    if is_present[next] and not @is_reached[next] {
      @is_reached[next] = true
      @reached.push(next)
    }
  }

  @done += 1
}

type Spared {
  is_present: List<Bool>,  // true for each spared task, and for every thing
  ahead: Search,
  behind: Search,
  missing: List<Int>,  // Between calls none is above 0, so a node that isn't examined is free.
}

fn Spared.nobody(standstill: Standstill) -> Spared {
  count = standstill.wait_graph.edges.node_count
  search = Search { is_reached: List.filled(count, false) }
  is_present = List.filled_by(count, node => node >= standstill.wait_graph.task_count)
  Spared { is_present, ahead: search, behind: search, missing: List.filled(count, 0) }
}

// Returns false, and leaves the task out, if there would be a deadlock.
fn Spared.add(edit self, task: Int, standstill: Standstill) -> Bool {
  wait_graph = standstill.wait_graph
  @ahead.restart(task)
  @behind.restart(task)
  while not @ahead.is_finished() and not @behind.is_finished() {
    @ahead.step(wait_graph.edges, @is_present)
    @behind.step(standstill.waiters, @is_present)
  }

  // Only successors inside the group count as unfree. Any other is either not spared, and so holds
  // nothing, or can't be in a deadlock with this task, and the spared tasks have no other deadlock.
  group = if @ahead.is_finished() { @ahead } else { @behind }
  for node in group.reached {
    inside = wait_graph.edges.successors(node).count(next => group.is_reached[next])
    @missing[node] = wait_graph.missing_count(node, inside)
  }

  _ = wait_graph.free_from(group.reached, standstill.waiters, edit @missing)

  // A wait for any of several things goes below 0 if more than one of them is freed.
  @is_present[task] = @missing[task] <= 0
  for node in group.reached { @missing[node] = 0 }

  @is_present[task]
}

// How many of a deadlock's members come before the first that can't be spared.
//
// The first `count` have no deadlock among them just when ending the rest would free them all. None
// is left waiting for want of a change, since each member awaits something that a member holds.
// Halving is sound because sparing another task never undoes a deadlock: once there's one among the
// first `count`, there is for every higher count.
fn count_before_deadlock(standstill: Standstill, ranking: [Int]) -> Size {
  counts = List.filled_by(ranking.size, at => at + 1)
  counts.partition_point(count => standstill.freed_by(ranking[count..]).size == count)
}

// All that the graph says about a task. If one can't be spared, nor can a later one in its role, so
// the many readers of one lock need only one search.
data Role { holds: List<u32>, awaits: List<u32>, has_choice: Bool, is_upgrading: Bool }

fn Role.of(task: Int, standstill: Standstill) -> Role {
  Role {
    holds: standstill.waiters.successors(task),
    awaits: standstill.wait_graph.edges.successors(task),
    has_choice: standstill.wait_graph.has_choice(task),
    is_upgrading: standstill.wait_graph.is_upgrading[task],
  }
}

// Goes through a deadlock's members in this order, and returns those that can't be spared, in the
// same order. There's always one, since all of the members together are deadlocked.
pub fn unspared(standstill: Standstill, ranking: [Int]) -> List<Int> {
  var spared = Spared.nobody(standstill), victims = List<Int>(), victim_roles = Set<Role>()

  // This is only a shortcut. In a long ring of tasks that await either neighbor, `add` would search
  // the whole chain again for each member that it spares. Halving spares them in a few searches.
  before_first_victim = count_before_deadlock(standstill, ranking)
  for task in ranking[..before_first_victim] { spared.is_present[task] = true }

  for task in ranking[before_first_victim..] {
    role = Role.of(task, standstill)
    if victim_roles.has(role) or not spared.add(task, standstill) {
      victims.push(task)
      victim_roles.add(role)
    }
  }

  victims
}
