// Finds the roots of pileups, and counts the tasks that each one is delaying.
part proofs/search

import graph { Graph }
import ./deadlocks { Deadlock }
import ./sighting { Sighting }
import ./waits { WaitGraph, has_edge }

pub type Root =
  | deadlock(Size)                            // its position in the list of deadlocks
  | running(task: Size, awaited: List<Text>)  // its position, and what it holds that's awaited
  | unheld(thing: Text)                       // awaited, though nobody reports holding it

pub data Blocker { root: Root, delayed: Size }

// Counts the tasks behind some things. Its edges lead from each node to those that it delays.
type Counter {
  delays: Graph,
  task_count: Size,
  is_marked: List<Bool>,                // all false between searches
  known: Map<List<Int>, Size> = Map(),  // The many readers of one lock need only one search.
}
  claim @task_count <= @delays.node_count and @is_marked.size == @delays.node_count
  claim every mark in @is_marked { not mark }
  claim every things, total in @known { total == reached_count(@delays, things, @task_count) }

// Returns every root that delays a task, with those that delay the most first. A deadlock delays
// its own members, too.
pub fn find(sightings: [Sighting], found: [Deadlock]) -> List<Blocker> {
  tasks = sightings.map(each => each.task)
  all = WaitGraph.of(tasks, List.filled_by(tasks.size, at => at))
  var counter = Counter.of(all), blockers = List<Blocker>()
  for position, deadlock in found {
    delayed = counter.count(counter.things_held_by(deadlock.positions))
    blockers.push(Blocker { root: :deadlock(position), delayed })
  }

  for node in 0..all.edges.node_count {
    if not all.edges.successors(node).is_empty() { continue }
    if node < all.task_count {
      things = counter.things_held_by([node])
      root = Root.running(node, things.map(thing => all.thing_name(thing)).sorted())
      blockers.push(Blocker { root, delayed: counter.count(things) })
    } else {
      blockers.push(Blocker { root: :unheld(all.thing_name(node)), delayed: counter.count([node]) })
    }
  }

  blockers.retain(blocker => blocker.delayed > 0)
  blockers.sort_by(blocker => -blocker.delayed)
  blockers
}

fn is_unheld(all: WaitGraph, thing: Size) -> Bool { all.edges.successors(thing).is_empty() }

// Whether things that nobody holds would satisfy this task's wait.
fn needs_no_holder(all: WaitGraph, task: Size) -> Bool {
  things = all.edges.successors(task)
  if all.has_choice(task) {
    things.any(thing => is_unheld(all, thing))
  } else {
    things.all(thing => is_unheld(all, thing))
  }
}

// A task that needs no holder isn't any holder's fault, so it's put down to the unheld things that
// it awaits. Any other task is put down to the held ones.
fn Counter.of(all: WaitGraph) -> Counter {
  blames_unheld = List.filled_by(all.task_count, task => needs_no_holder(all, task))
  causes = all.edges.filter_edges((source, edge) => {
    source >= all.task_count or is_unheld(all, edge.target) == blames_unheld[source]
  })

  is_marked = List.filled(causes.node_count, false)
  Counter { delays: causes.reversed(), task_count: all.task_count, is_marked }
}

// Leaves out the things that delay nobody.
fn Counter.things_held_by(self, holders: [Int]) -> List<Int> {
  things = holders.flat_map(holder => @delays.successors(holder).map(thing => Int(thing)))
  things.filter(thing => not @delays.successors(thing).is_empty())
}

fn Counter.count(edit self, things: [Int]) -> Size {
  claim result == reached_count(@delays, things, @task_count)
  claim identical(@delays, old @delays) and @task_count == old @task_count

  if @known.get(things) is some(count) { return count }

  // allow(slow-guard): the search visits each of `things` anyway.
  reached = @delays.mark_reached(edit @is_marked, things, (_, _) => true)
  prove every node in 0..@delays.node_count { @is_marked[node] == is_listed(reached, node) }
  prove is_search(@delays, things, reached)
  proof search_counts(@delays, things, reached, @task_count)
  for node in reached { @is_marked[node] = false }

  total = reached.count(node => node < @task_count)
  @known[things] = total
  total
}
