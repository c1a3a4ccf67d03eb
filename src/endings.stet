// Works out which tasks would go on if some were ended.
import graph { Graph }
import ./snapshot { Task }
import ./waits { WaitGraph }

pub type Fate =
  | ended
  | goes_on(turn: Int)  // It finishes and lets go before any task with a later turn goes on.
  | remains

// Some tasks as they were reported, before any is ended.
pub type Standstill {
  pub readonly all: WaitGraph,
  pub readonly waiters: Graph,  // the graph's edges, reversed
  missing: List<Int>,           // how many of each node's successors have to become free
}

pub fn Standstill.of(tasks: [Task]) -> Standstill {
  all = WaitGraph.of(tasks, List.filled_by(tasks.size, at => at))
  missing = List.filled_by(all.edges.node_count, node => {
    successors = all.edges.successors(node)
    if node >= all.task_count { return successors.size }
    if all.has_choice(node) { return 1 }

    // A task only moves once something becomes unheld, even if nothing is in its way.
    max(1, successors.count(thing => all.is_held_against(node, thing)))
  })

  Standstill { waiters: all.edges.reversed(), all, missing }
}

// Returns the tasks that would go on, in the order that they could. No task is in `ended` twice.
pub fn Standstill.freed_by(self, ended: [Int]) -> List<Int> {
  var missing = copy @missing
  for at in ended { missing[at] = 0 }

  @all.free_from(ended, @waiters, edit missing).filter(node => node < @all.task_count)
}

// What would become of each task if those at the positions in `ended` were ended.
pub fn fates(tasks: [Task], ended: [Int]) -> List<Fate> {
  var found = List.filled(tasks.size, Fate.remains)
  for at in ended { found[at] = :ended }

  order = Standstill.of(tasks).freed_by(Set.of(ended).keys())
  for turn, at in order { found[at] = :goes_on(turn) }

  found
}
