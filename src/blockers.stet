// Finds the roots of pileups, and counts the tasks that each one is delaying.
part proofs/search, proofs/totals

import graph { Graph }
import ./deadlocks { Deadlock }
import ./sighting { Sighting }
import ./snapshot { Name, Task, is_awaiting }
import ./waits { WaitGraph, has_edge }

pub type Root =
  | deadlock(Size)                            // its position in the list of deadlocks
  | running(task: Size, awaited: List<Name>)  // its position, and what it holds that's awaited
  | unheld(thing: Name)                       // awaited, though nobody reports holding it

pub data Blocker { root: Root, delayed: Size }

spec fn is_held(thing: Name, tasks: [Task]) -> Bool {
  any task in tasks { task.holds.has(thing) }
}

// Whether things that nobody holds would satisfy this task's wait.
spec fn could_go_on(task: Task, tasks: [Task]) -> Bool {
  task.awaits is some(wait) and match wait.needs {
    :all => every thing in wait.of { not is_held(thing, tasks) }
    :any => any thing in wait.of { not is_held(thing, tasks) }
  }
}

// A task that could go on blames the unheld things that it awaits, and any other the held ones.
spec fn blames(task: Task, thing: Name, tasks: [Task]) -> Bool {
  is_awaiting(task, thing) and is_held(thing, tasks) != could_go_on(task, tasks)
}

// Counts the tasks behind some things. Its edges lead from each node to those that it delays.
type Counter {
  delays: Graph,
  task_count: Size,
  is_marked: List<Bool>,                // all false between searches
  known: Map<List<Int>, Size> = Map(),  // The many readers of one lock need only one search.
}
  claim @task_count <= @delays.node_count and @is_marked.size == @delays.node_count
  claim every mark in @is_marked { not mark }
  claim every things, total in @known { total == reached_count(@delays, things, @task_count) }

// Returns every root that delays a task, with those that delay the most first. A deadlock delays
// its own members, too.
pub fn find(sightings: [Sighting], found: [Deadlock]) -> List<Blocker> {
  tasks = sightings.map(each => each.task)
  all = WaitGraph.of(tasks, List.filled_by(tasks.size, at => at))
  var counter = Counter.of(all, tasks), blockers = List<Blocker>()
  for position, deadlock in found {
    delayed = counter.count(counter.things_held_by(deadlock.positions))
    blockers.push(Blocker { root: :deadlock(position), delayed })
  }

  for node in 0..all.edges.node_count {
    if not all.edges.successors(node).is_empty() { continue }
    if node < all.task_count {
      things = counter.things_held_by([node])
      root = Root.running(node, things.map(thing => all.thing_name(thing)).sorted())
      blockers.push(Blocker { root, delayed: counter.count(things) })
    } else {
      blockers.push(Blocker { root: :unheld(all.thing_name(node)), delayed: counter.count([node]) })
    }
  }

  blockers.retain(blocker => blocker.delayed > 0)
  blockers.sort_by(blocker => -blocker.delayed)
  blockers
}

fn is_unheld(all: WaitGraph, thing: Size) -> Bool { all.edges.successors(thing).is_empty() }

// Whether things that nobody holds would satisfy this task's wait.
fn needs_no_holder(all: WaitGraph, task: Size) -> Bool {
  things = all.edges.successors(task)
  if all.has_choice(task) {
    things.any(thing => is_unheld(all, thing))
  } else {
    things.all(thing => is_unheld(all, thing))
  }
}

// A task that needs no holder isn't any holder's fault, so it's put down to the unheld things that
// it awaits. Any other task is put down to the held ones.
fn Counter.of(all: WaitGraph, tasks: [Task]) -> Counter {
  proved require all.describes(tasks)
  claim is_delay_graph(result.delays, all.things, tasks) and result.task_count == tasks.size

  blames_unheld = List.filled_by(tasks.size, task => needs_no_holder(all, task))
  prove every at, task in tasks {
    task.awaits is none or blames_unheld[at] == could_go_on(task, tasks)
  } by {
    if task.awaits is not none { needs_no_holder_is_right(all, tasks, at) }
  }

  prove every at, thing in all.things {
    is_unheld(all, tasks.size + at) == not is_held(thing, tasks)
  } by {
    unheld_is_right(all, tasks, at)
  }

  var pairs = List<(Int, Int)>()
  for node in 0..all.edges.node_count {
    invariant every pair in pairs { is_cause(tasks, all.things, pair.0, pair.1) }
    invariant every to in 0..node {
      every from in 0..all.edges.node_count {
        if is_cause(tasks, all.things, from, to) { pairs.has((from, to)) }
      }
    }

    causes = all.edges.successors(node)
    for at, cause in causes {
      invariant every pair in pairs { is_cause(tasks, all.things, pair.0, pair.1) }
      invariant every to in 0..node {
        every from in 0..all.edges.node_count {
          if is_cause(tasks, all.things, from, to) { pairs.has((from, to)) }
        }
      }

      invariant every done in 0..at {
        if is_cause(tasks, all.things, causes[done], node) { pairs.has((Int(causes[done]), node)) }
      }

      prove has_edge(all.edges, node, cause)
      if node >= tasks.size or is_unheld(all, cause) == blames_unheld[node] {
        pairs.push((cause, node))
      }
    }

    prove every from in 0..all.edges.node_count {
      if is_cause(tasks, all.things, from, node) { has_edge(all.edges, node, from) }
    }
  }

  delays = Graph.from_edges(all.edges.node_count, pairs) else panic("the quota bounds a graph")
  prove every from in 0..delays.node_count {
    every to in 0..delays.node_count { has_edge(delays, from, to) == pairs.has((from, to)) }
  }

  Counter { delays, task_count: tasks.size, is_marked: List.filled(delays.node_count, false) }
}

// Leaves out the things that delay nobody.
fn Counter.things_held_by(self, holders: [Int]) -> List<Int> {
  things = holders.flat_map(holder => @delays.successors(holder).map(thing => Int(thing)))
  things.filter(thing => not @delays.successors(thing).is_empty())
}

fn Counter.count(edit self, things: [Int]) -> Size {
  claim result == reached_count(@delays, things, @task_count)
  claim identical(@delays, old @delays) and @task_count == old @task_count

  if @known.get(things) is some(count) { return count }

  // allow(slow-guard): the search visits each of `things` anyway.
  reached = @delays.mark_reached(edit @is_marked, things, (_, _) => true)
  prove every node in 0..@delays.node_count { @is_marked[node] == is_listed(reached, node) }
  prove is_search(@delays, things, reached)
  proof search_counts(@delays, things, reached, @task_count)
  for node in reached { @is_marked[node] = false }

  total = reached.count(node => node < @task_count)
  @known[things] = total
  total
}
