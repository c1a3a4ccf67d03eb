// Works out which tasks would go on if some were ended.
import graph { Graph }
import ./positions { all_positions }
import ./snapshot { Name, Task }
import ./waits { WaitGraph }

pub type Fate =
  | ended
  | goes_on(turn: Int)  // It finishes and lets go before any task with a later turn goes on.
  | remains

// Some tasks as they were reported, before any is ended.
pub type Standstill {
  pub readonly wait_graph: WaitGraph,
  pub readonly waiters: Graph,  // the graph's edges, reversed
  missing: List<Int>,           // how many of each node's successors have to become free
}

pub fn Standstill.of(tasks: [Task]) -> Standstill {
  wait_graph = WaitGraph.of(tasks, all_positions(tasks.size))
  missing = List.filled_by(wait_graph.edges.node_count, node => {
    successors = wait_graph.edges.successors(node)
    if node >= wait_graph.task_count { return wait_graph.missing_count(node, successors.size) }

    // The search starts only from the ended tasks, so it would never take off a thing that's unheld
    // already. Those are left out here.
    held = successors.count(thing => wait_graph.is_held_against(node, thing))

    // A task only moves once something becomes unheld, even if nothing is in its way. So a running
    // task, which awaits nothing, keeps what it holds.
    max(1, wait_graph.missing_count(node, held))
  })

  Standstill { waiters: wait_graph.edges.reversed(), wait_graph, missing }
}

// Returns the tasks that would go on, in the order that they could. No task is in `ended` twice.
pub fn Standstill.freed_by(self, ended: [Int]) -> List<Int> {
  var missing = copy @missing
  for at in ended { missing[at] = 0 }

  @wait_graph.free_from(ended, @waiters, edit missing).filter(node => node < @wait_graph.task_count)
}

spec fn has_let_go(fate: Fate, turn: Int) -> Bool {
  match fate {
    :ended => true
    :goes_on(own) => own < turn
    :remains => false
  }
}

// Whether each holder of a thing has let go before this turn. An upgrade only waits for others.
spec fn is_free_for(waiter: Int, thing: Name, turn: Int, tasks: [Task], found: [Fate]) -> Bool {
  every at, task in tasks {
    if task.holds.has(thing) and (at != waiter or not task.is_upgrading()) {
      found.get(at) is some(fate) and has_let_go(fate, turn)
    }
  }
}

pub spec fn is_met(waiter: Int, turn: Int, tasks: [Task], found: [Fate]) -> Bool {
  tasks.get(waiter) is some(task) and task.awaits is some(wait) and match wait.needs {
    :all => every thing in wait.of { is_free_for(waiter, thing, turn, tasks, found) }
    :any => any thing in wait.of { is_free_for(waiter, thing, turn, tasks, found) }
  }
}

// What would become of each task if those at the positions in `ended` were ended.
pub fn fates(tasks: [Task], ended: [Int]) -> List<Fate> {
  // Each task has one fate, so none is counted twice.
  claim result.size == tasks.size
  claim every at in ended { 0 <= at < tasks.size }
  claim every at, fate in result { (fate is :ended) == ended.has(at) }

  // No task goes on while it needs something that a remaining task holds, or one that's yet to go
  // on.
  claim every at, fate in result {
    if fate is :goes_on(turn) { is_met(at, turn, tasks, result) }
  }

  var found = List.filled(tasks.size, Fate.remains)
  for done, at in ended {
    invariant every other, fate in found {
      fate == if ended[..done].has(other) { :ended } else { :remains }
    }

    found[at] = :ended
  }

  order = Standstill.of(tasks).freed_by(Set.of(ended).keys())
  for turn, at in order {
    if found[at] is not :remains { panic("a task was about to be counted twice") }
    found[at] = :goes_on(turn)
  }

  check_order(tasks, found, order)
  found
}

spec fn follows(found: [Fate], order: [Int]) -> Bool {
  every at, fate in found {
    if fate is :goes_on(turn) { 0 <= turn < order.size and order[turn] == at }
  }
}

// Whether `held` has all that the first `count` tasks still hold at this turn.
spec fn has_holds(held: Set<Name>, count: Int, turn: Int, tasks: [Task], found: [Fate]) -> Bool {
  every at, task in tasks {
    every thing: Name {
      if at < count and task.holds.has(thing) {
        held.has(thing) or (found.get(at) is some(fate) and has_let_go(fate, turn))
      }
    }
  }
}

// The search only proposes an order. This checks it against what the services reported, from the
// last turn back to the first.
fn check_order(tasks: [Task], found: [Fate], order: [Int]) {
  proved require found.size == tasks.size and follows(found, order)
  claim every turn, at in order { is_met(at, turn, tasks, found) }

  var held = Set<Name>()
  for at, task in tasks {
    invariant has_holds(held, at, order.size, tasks, found)

    if found[at] is :remains { held.add_all(task.holds) }
  }

  for turn, at in reverse order {
    invariant has_holds(held, tasks.size, turn, tasks, found)
    invariant every later in turn..order.size { is_met(order[later], later, tasks, found) }

    if not can_go_on(tasks[at], held) { panic("a task that's still blocked was about to go on") }
    held.add_all(tasks[at].holds)
  }
}

fn can_go_on(task: Task, held_by_others: Set<Name>) -> Bool {
  wait = task.awaits else return false
  match wait.needs {
    :all => wait.of.all(thing => can_have(task, thing, held_by_others))
    :any => wait.of.any(thing => can_have(task, thing, held_by_others))
  }
}

fn can_have(task: Task, thing: Name, held_by_others: Set<Name>) -> Bool {
  not held_by_others.has(thing) and (task.awaits?.upgrade == true or not task.holds.has(thing))
}
