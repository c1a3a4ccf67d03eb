// Finds the roots of pileups, and counts the tasks that each one is delaying.
part blame, proofs/folding, proofs/search, proofs/totals

import graph { Graph }
import ./deadlocks { Deadlock }
import ./positions { all_positions }
import ./sighting { Sighting, tasks_of }
import ./snapshot { Name, Task, is_awaiting }
import ./waits { WaitGraph, has_edge }

pub type Root =
  | deadlock(Size)                            // its position in the list of deadlocks
  | running(task: Size, awaited: List<Name>)  // its position, and what it holds that's awaited
  | service(name: Text, folded: List<Int>)    // the positions of its running tasks that are roots
  | unheld(thing: Name)                       // awaited, though nobody reports holding it
  | unshared(thing: Name)                     // awaited as an upgrade by its only holder

pub data Blocker { root: Root, delayed: Size }

// Whether each running task is a blocker of its own, or is folded into one for its service.
pub type Grouping = by_task | by_service

// Counts the tasks behind some things. Its edges lead from each node to those that it delays.
type Counter {
  delays: Graph,
  task_count: Size,
  is_marked: List<Bool>,                // all false between searches
  known: Map<List<Int>, Size> = Map(),  // The many readers of one lock need only one search.
}
  claim @task_count <= @delays.node_count and @is_marked.size == @delays.node_count
  claim every mark in @is_marked { not mark }
  claim every things, total in @known { total == reached_count(@delays, things, @task_count) }

// Returns every root that delays a task, with those that delay the most first. A deadlock delays
// its own members, too. Of equal totals, deadlocks come first, then running tasks or their services
// in the order of `sightings`, and then things.
pub fn find(
  sightings: [Sighting],
  found: [Deadlock],
  grouping: Grouping = :by_task,
) -> List<Blocker> {
  proved require every deadlock in found { deadlock.is_among(sightings) }
  spec known = tasks_of(sightings)

  // Each blocked task counts once in a blocker's total, however many paths connect them.
  claim every blocker in result { is_right(blocker, known, found) and blocker.delayed > 0 }

  // However many tasks are folded, no blocker is said to delay more tasks than are waiting.
  claim every blocker in result { blocker.delayed <= waiting_count(known) }

  claim every blocker in result { is_grouped(blocker.root, sightings, grouping) }

  // No root that delays a task is left out.
  claim every at, deadlock in found {
    lists_deadlock(result, at) or total_of(:holders(deadlock.positions), known) == 0
  }

  claim every at, task in known {
    task.awaits is not none
      or lists_task(result, at, grouping)
      or total_of(:holders([at]), known) == 0
  }

  claim every thing: Name {
    is_held(thing, known) or lists_thing(result, thing) or total_of(:thing(thing), known) == 0
  }

  claim every thing: Name {
    not is_blamed_by_only_holder(thing, known)
      or lists_unshared(result, thing)
      or total_of(:thing(thing), known) == 0
  }

  claim every at in 1..result.size { result[at - 1].delayed >= result[at].delayed }

  tasks = sightings.map(each => each.task)
  all = WaitGraph.of(tasks, all_positions(tasks.size))
  var counter = Counter.of(all, tasks), blockers = List<Blocker>()
  spec delays = counter.delays
  for position, deadlock in found {
    invariant identical(counter.delays, delays) and counter.task_count == tasks.size
    invariant every blocker in blockers { is_right(blocker, tasks, found) }
    invariant every blocker in blockers { is_grouped(blocker.root, sightings, grouping) }
    invariant every at in 0..position { lists_deadlock(blockers, at) }

    things = counter.things_held_by(deadlock.positions)
    proof total_of_holders(delays, all.things, tasks, deadlock.positions, things)
    blockers.push(Blocker { root: :deadlock(position), delayed: counter.count(things) })
  }

  if grouping is :by_service {
    proof delays_a_task_is_right(counter, all.things, tasks)
    services = running_roots_by_service(sightings, counter)

    // One task may be behind several of a service's, so their own totals can't just be added up.
    for name, folded in services {
      invariant identical(counter.delays, delays) and counter.task_count == tasks.size
      invariant every blocker in blockers { is_right(blocker, tasks, found) }
      invariant every blocker in blockers { is_grouped(blocker.root, sightings, grouping) }
      invariant every at in 0..found.size { lists_deadlock(blockers, at) }
      invariant every at, each in sightings {
        not is_running_root(at, tasks)
          or _rest.has(each.latest.service)
          or lists_task(blockers, at, grouping)
      }

      things = counter.things_held_by(folded)
      proof total_of_holders(delays, all.things, tasks, folded, things)
      blockers.push(Blocker { root: :service(name, folded), delayed: counter.count(things) })
    }
  }

  for node in 0..all.edges.node_count {
    invariant identical(counter.delays, delays) and counter.task_count == tasks.size
    invariant every blocker in blockers { is_right(blocker, tasks, found) }
    invariant every blocker in blockers { is_grouped(blocker.root, sightings, grouping) }
    invariant every at in 0..found.size { lists_deadlock(blockers, at) }
    invariant every at in 0..tasks.size {
      (at >= node and grouping is :by_task)
        or not is_running_root(at, tasks)
        or lists_task(blockers, at, grouping)
    }

    invariant every at, thing in all.things {
      tasks.size + at >= node or is_held(thing, tasks) or lists_thing(blockers, thing)
    }

    invariant every at, thing in all.things {
      tasks.size + at >= node
        or not is_blamed_by_only_holder(thing, tasks)
        or lists_unshared(blockers, thing)
    }

    proof {
      if node < tasks.size {
        running_is_right(all, tasks, node)
      } else {
        unheld_is_right(all, tasks, node - tasks.size)
        unshared_is_right(all, delays, tasks, node - tasks.size)
      }
    }

    if node < all.task_count {
      if grouping is :by_service or not all.edges.successors(node).is_empty() { continue }
      things = counter.things_held_by([node])
      proof total_of_holders(delays, all.things, tasks, [node], things)
      root = Root.running(node, things.map(thing => all.thing_name(thing)).sorted())
      blockers.push(Blocker { root, delayed: counter.count(things) })
    } else {
      root: Root = if is_unheld(all, node) {
        :unheld(all.thing_name(node))
      } else if delays_its_only_holder(all, counter.delays, node) {
        :unshared(all.thing_name(node))
      } else {
        continue
      }

      proof search_gives_the_total(
        delays,
        all.things,
        tasks,
        :thing(all.things[node - tasks.size]),
        [node],
      )
      blockers.push(Blocker { root, delayed: counter.count([node]) })
    }
  }

  prove every thing: Name {
    if not all.things.has(thing) { total_of(:thing(thing), tasks) == 0 }
  } by {
    if not all.things.has(thing) { only_awaited_things_delay(delays, all.things, tasks, thing) }
  }

  proof only_waiting_tasks_count(tasks)
  proof a_group_with_a_root_delays_a_task(tasks)
  blockers.retain(blocker => blocker.delayed > 0)
  prove every at in 0..tasks.size {
    if is_running_root(at, tasks) { lists_task(blockers, at, grouping) }
  }

  prove every thing: Name {
    if is_blamed_by_only_holder(thing, tasks) and total_of(:thing(thing), tasks) != 0 {
      lists_unshared(blockers, thing)
    }
  }

  blockers.sort_by(blocker => -blocker.delayed)
  blockers
}

// Folding changes nothing about the deadlocks and things that are listed, or their totals.
pub proof fn only_running_tasks_are_folded(
  sightings: [Sighting],
  found: [Deadlock],
  one: Grouping,
  other: Grouping,
) {
  require every deadlock in found { deadlock.is_among(sightings) }
  claim if find(sightings, found, one) returns first
      and find(sightings, found, other) returns second {
    every blocker in first {
      blocker.root is :running(_, _) | :service(_, _) or second.has(blocker)
    }
  }
}

// The positions of the running tasks that delay a task, under the names of their services.
fn running_roots_by_service(sightings: [Sighting], counter: Counter) -> Map<Text, List<Int>> {
  spec known = tasks_of(sightings)
  proved require every at in 0..known.size {
    if counter.delays_a_task(at) returns answer { answer == (total_of(:holders([at]), known) > 0) }
  }

  claim every name, folded in result { are_roots_of(name, folded, sightings, sightings.size) }
  claim every at, each in sightings {
    not is_running_root(at, known) or result.has(each.latest.service)
  }

  var services = Map<Text, List<Int>>()
  for at, each in sightings {
    invariant every name, folded in services { are_roots_of(name, folded, sightings, at) }
    invariant every done in 0..at {
      not is_running_root(done, known) or services.has(sightings[done].latest.service)
    }

    if each.task.awaits is none and counter.delays_a_task(at) {
      services.get_or_insert(each.latest.service, []).push(at)
    }
  }

  services
}

fn is_unheld(all: WaitGraph, thing: Size) -> Bool { all.edges.successors(thing).is_empty() }

fn delays_its_only_holder(all: WaitGraph, delays: Graph, thing: Size) -> Bool {
  all.edges.successors(thing).any(holder => {
    not all.is_held_against(holder, thing) and delays.successors(thing).has(holder)
  })
}

// Whether things that count as unheld would satisfy this task's wait.
fn needs_no_holder(all: WaitGraph, task: Size) -> Bool {
  things = all.edges.successors(task)
  if all.has_choice(task) {
    things.any(thing => not all.is_held_against(task, thing))
  } else {
    things.all(thing => not all.is_held_against(task, thing))
  }
}

// A task that needs no holder isn't any holder's fault, so it's put down to the unheld things that
// it awaits. Any other task is put down to the held ones.
fn Counter.of(all: WaitGraph, tasks: [Task]) -> Counter {
  proved require all.describes(tasks)
  claim is_delay_graph(result.delays, all.things, tasks) and result.task_count == tasks.size

  blames_unheld = List.filled_by(tasks.size, task => needs_no_holder(all, task))
  prove every at, task in tasks {
    task.awaits is none or blames_unheld[at] == could_go_on(at, tasks)
  } by {
    if task.awaits is not none { needs_no_holder_is_right(all, tasks, at) }
  }

  var pairs = List<(Int, Int)>()
  for node in 0..all.edges.node_count {
    invariant every pair in pairs { is_cause(tasks, all.things, pair.0, pair.1) }

    causes = all.edges.successors(node)
    for at, cause in causes {
      invariant every pair in pairs { is_cause(tasks, all.things, pair.0, pair.1) }
      invariant every to in 0..node {
        every from in 0..all.edges.node_count {
          if is_cause(tasks, all.things, from, to) { pairs.has((from, to)) }
        }
      }

      invariant every done in 0..at {
        if is_cause(tasks, all.things, causes[done], node) { pairs.has((Int(causes[done]), node)) }
      }

      prove has_edge(all.edges, node, cause)
      proof {
        if node < tasks.size { held_against_is_right(all, tasks, node, cause - tasks.size) }
      }

      if node >= tasks.size or all.is_held_against(node, cause) != blames_unheld[node] {
        pairs.push((cause, node))
      }
    }

    prove every from in 0..all.edges.node_count {
      if is_cause(tasks, all.things, from, node) { has_edge(all.edges, node, from) }
    }
  }

  delays = Graph.from_edges(all.edges.node_count, pairs) else panic("the quota bounds a graph")
  prove every from in 0..delays.node_count {
    every to in 0..delays.node_count { has_edge(delays, from, to) == pairs.has((from, to)) }
  }

  Counter { delays, task_count: tasks.size, is_marked: List.filled(delays.node_count, false) }
}

// Leaves out the things that delay nobody.
fn Counter.things_held_by(self, holders: [Int]) -> List<Int> {
  claim are_held_by(result, holders, @delays)

  things = holders.flat_map(holder => @delays.successors(holder).map(thing => Int(thing)))
  things.filter(thing => not @delays.successors(thing).is_empty())
}

fn Counter.delays_a_task(self, holder: Int) -> Bool {
  @delays.successors(holder).any(thing => not @delays.successors(thing).is_empty())
}

fn Counter.count(edit self, things: [Int]) -> Size {
  claim result == reached_count(@delays, things, @task_count)
  claim identical(@delays, old @delays) and @task_count == old @task_count

  if @known.get(things) is some(count) { return count }

  // allow(slow-guard): the search visits each of `things` anyway.
  reached = @delays.mark_reached(edit @is_marked, things, (_, _) => true)
  proof search_counts(@delays, things, reached, @task_count)
  for node in reached { @is_marked[node] = false }

  total = reached.count(node => node < @task_count)
  @known[things] = total
  total
}
