// Spares tasks one by one, so long as that makes no deadlock among those that are spared.
//
// Any new deadlock has the newest task in it. So it lies among the spared tasks that this one waits
// on, directly or not, and also among those that wait on it. Only the smaller group is examined.
import graph { Graph }
import ./endings { Standstill }

// A search of the graph that's taken one node at a time.
type Search { is_reached: List<Bool>, reached: List<Int> = [], done: Size = 0 }

fn Search.restart(edit self, start: Int) {
  for node in @reached { @is_reached[node] = false }

  @is_reached[start] = true
  @reached = [start]
  @done = 0
}

fn Search.is_finished(self) -> Bool { @done == @reached.size }

fn Search.step(edit self, edges: Graph, is_present: [Bool]) {
  for next in edges.successors(@reached[@done]) {
    if is_present[next] and not @is_reached[next] {
      @is_reached[next] = true
      @reached.push(next)
    }
  }

  @done += 1
}

type Spared {
  is_present: List<Bool>,  // true for each spared task, and for every thing
  ahead: Search,
  behind: Search,
  missing: List<Int>,  // Between calls none is above 0, so a node that isn't examined is free.
}

fn Spared.nobody(standstill: Standstill) -> Spared {
  count = standstill.all.edges.node_count
  search = Search { is_reached: List.filled(count, false) }
  is_present = List.filled_by(count, node => node >= standstill.all.task_count)
  Spared { is_present, ahead: search, behind: search, missing: List.filled(count, 0) }
}

// Returns false, and leaves the task out, if there would be a deadlock.
fn Spared.add(edit self, task: Int, standstill: Standstill) -> Bool {
  all = standstill.all
  @ahead.restart(task)
  @behind.restart(task)
  while not @ahead.is_finished() and not @behind.is_finished() {
    @ahead.step(all.edges, @is_present)
    @behind.step(standstill.waiters, @is_present)
  }

  group = if @ahead.is_finished() { @ahead } else { @behind }
  for node in group.reached {
    successors = all.edges.successors(node)
    inside = successors.count(next => group.is_reached[next])
    @missing[node] = if not all.has_choice(node) {
      inside
    } else if inside == successors.size {
      1
    } else {
      0
    }
  }

  _ = all.free_from(group.reached, standstill.waiters, edit @missing)
  @is_present[task] = @missing[task] <= 0
  for node in group.reached { @missing[node] = 0 }

  @is_present[task]
}

// How many of a deadlock's members come before the first that can't be spared.
fn count_before_deadlock(standstill: Standstill, ranking: [Int]) -> Size {
  counts = List.filled_by(ranking.size, at => at + 1)
  counts.partition_point(count => standstill.freed_by(ranking[count..]).size == count)
}

// All that the graph says about a task. If one can't be spared, nor can a later one in its role, so
// the many readers of one lock need only one search.
data Role { holds: List<u32>, awaits: List<u32>, has_choice: Bool, is_upgrading: Bool }

fn Role.of(task: Int, standstill: Standstill) -> Role {
  Role {
    holds: standstill.waiters.successors(task),
    awaits: standstill.all.edges.successors(task),
    has_choice: standstill.all.has_choice(task),
    is_upgrading: standstill.all.is_upgrading[task],
  }
}

// Goes through a deadlock's members in this order, and returns those that can't be spared.
pub fn unspared(standstill: Standstill, ranking: [Int]) -> List<Int> {
  var spared = Spared.nobody(standstill), refused = List<Int>(), refused_roles = Set<Role>()
  safe = count_before_deadlock(standstill, ranking)
  for task in ranking[..safe] { spared.is_present[task] = true }

  for task in ranking[safe..] {
    role = Role.of(task, standstill)
    if refused_roles.has(role) or not spared.add(task, standstill) {
      refused.push(task)
      refused_roles.add(role)
    }
  }

  refused
}
