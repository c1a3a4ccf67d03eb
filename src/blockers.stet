// Finds the roots of pileups, and counts the tasks that each one is delaying.
part blame, delays, proofs/folding, proofs/search, proofs/totals

import graph { Graph }
import ./deadlocks { Deadlock }
import ./positions { all_positions }
import ./sighting { Sighting, tasks_of }
import ./snapshot { Name, Task, is_awaiting }
import ./waits { WaitGraph, has_edge }

pub type Root =
  | deadlock(Size)                            // its position in the list of deadlocks
  | running(task: Size, awaited: List<Name>)  // its position, and what it holds that's awaited
  | service(name: Text, folded: List<Int>)    // the positions of its running tasks that are roots
  | unheld(thing: Name)                       // awaited, though nobody reports holding it
  | unshared(thing: Name)                     // awaited as an upgrade by its only holder

pub data Blocker { root: Root, delayed: Size }

// Whether each running task is a blocker of its own, or is folded into one for its service.
pub type Grouping = by_task | by_service

// Returns every root that delays a task, with those that delay the most first. A deadlock delays
// its own members, too. Of equal totals, deadlocks come first, then running tasks or their services
// in the order of `sightings`, and then things.
pub fn find(
  sightings: [Sighting],
  found: [Deadlock],
  grouping: Grouping = :by_task,
) -> List<Blocker> {
  proved require every deadlock in found { deadlock.is_among(sightings) }
  spec known = tasks_of(sightings)

  // Each blocked task counts once in a blocker's total, however many paths connect them.
  claim every blocker in result { is_right(blocker, known, found) and blocker.delayed > 0 }

  // However many tasks are folded, no blocker is said to delay more tasks than are waiting.
  claim every blocker in result { blocker.delayed <= waiting_count(known) }

  claim every blocker in result { is_grouped(blocker.root, sightings, grouping) }

  // No root that delays a task is left out.
  claim every at, deadlock in found {
    lists_deadlock(result, at) or total_of(:holders(deadlock.positions), known) == 0
  }

  claim every at, task in known {
    task.awaits is not none
      or lists_task(result, at, grouping)
      or total_of(:holders([at]), known) == 0
  }

  claim every thing: Name {
    is_held(thing, known) or lists_thing(result, thing) or total_of(:thing(thing), known) == 0
  }

  claim every thing: Name {
    not is_blamed_by_only_holder(thing, known)
      or lists_unshared(result, thing)
      or total_of(:thing(thing), known) == 0
  }

  claim every at in 1..result.size { result[at - 1].delayed >= result[at].delayed }

  tasks = sightings.map(each => each.task)
  wait_graph = WaitGraph.of(tasks, all_positions(tasks.size))
  var delay_graph = DelayGraph.of(wait_graph, tasks), blockers = List<Blocker>()
  spec delays = delay_graph.edges
  for position, deadlock in found {
    invariant identical(delay_graph.edges, delays) and delay_graph.task_count == tasks.size
    invariant every blocker in blockers { is_right(blocker, tasks, found) }
    invariant every blocker in blockers { is_grouped(blocker.root, sightings, grouping) }
    invariant every at in 0..position { lists_deadlock(blockers, at) }

    things = delay_graph.things_held_by(deadlock.positions)
    proof total_of_holders(delays, wait_graph.things, tasks, deadlock.positions, things)
    blockers.push(Blocker { root: :deadlock(position), delayed: delay_graph.count(things) })
  }

  if grouping is :by_service {
    proof delays_a_task_is_right(delay_graph, wait_graph.things, tasks)
    services = running_roots_by_service(sightings, delay_graph)

    // One task may be behind several of a service's, so their own totals can't just be added up.
    for name, folded in services {
      invariant identical(delay_graph.edges, delays) and delay_graph.task_count == tasks.size
      invariant every blocker in blockers { is_right(blocker, tasks, found) }
      invariant every blocker in blockers { is_grouped(blocker.root, sightings, grouping) }
      invariant every at in 0..found.size { lists_deadlock(blockers, at) }
      invariant every at, each in sightings {
        not is_running_root(at, tasks)
          or _rest.has(each.latest.service)
          or lists_task(blockers, at, grouping)
      }

      things = delay_graph.things_held_by(folded)
      proof total_of_holders(delays, wait_graph.things, tasks, folded, things)
      blockers.push(Blocker { root: :service(name, folded), delayed: delay_graph.count(things) })
    }
  }

  for node in 0..wait_graph.edges.node_count {
    invariant identical(delay_graph.edges, delays) and delay_graph.task_count == tasks.size
    invariant every blocker in blockers { is_right(blocker, tasks, found) }
    invariant every blocker in blockers { is_grouped(blocker.root, sightings, grouping) }
    invariant every at in 0..found.size { lists_deadlock(blockers, at) }
    invariant every at in 0..tasks.size {
      (at >= node and grouping is :by_task)
        or not is_running_root(at, tasks)
        or lists_task(blockers, at, grouping)
    }

    invariant every at, thing in wait_graph.things {
      tasks.size + at >= node or is_held(thing, tasks) or lists_thing(blockers, thing)
    }

    invariant every at, thing in wait_graph.things {
      tasks.size + at >= node
        or not is_blamed_by_only_holder(thing, tasks)
        or lists_unshared(blockers, thing)
    }

    proof {
      if node < tasks.size {
        running_is_right(wait_graph, tasks, node)
      } else {
        unheld_is_right(wait_graph, tasks, node - tasks.size)
        unshared_is_right(wait_graph, delays, tasks, node - tasks.size)
      }
    }

    if node < wait_graph.task_count {
      if grouping is :by_service or not wait_graph.edges.successors(node).is_empty() { continue }
      things = delay_graph.things_held_by([node])
      proof total_of_holders(delays, wait_graph.things, tasks, [node], things)
      root = Root.running(node, things.map(thing => wait_graph.thing_name(thing)).sorted())
      blockers.push(Blocker { root, delayed: delay_graph.count(things) })
    } else {
      root: Root = if is_unheld(wait_graph, node) {
        :unheld(wait_graph.thing_name(node))
      } else if delays_its_only_holder(wait_graph, delay_graph.edges, node) {
        :unshared(wait_graph.thing_name(node))
      } else {
        continue
      }

      proof search_gives_the_total(
        delays,
        wait_graph.things,
        tasks,
        :thing(wait_graph.things[node - tasks.size]),
        [node],
      )
      blockers.push(Blocker { root, delayed: delay_graph.count([node]) })
    }
  }

  prove every thing: Name {
    if not wait_graph.things.has(thing) { total_of(:thing(thing), tasks) == 0 }
  } by {
    if not wait_graph.things.has(thing) {
      only_awaited_things_delay(delays, wait_graph.things, tasks, thing)
    }
  }

  proof only_waiting_tasks_count(tasks)
  proof a_group_with_a_root_delays_a_task(tasks)
  blockers.retain(blocker => blocker.delayed > 0)
  prove every at in 0..tasks.size {
    if is_running_root(at, tasks) { lists_task(blockers, at, grouping) }
  }

  prove every thing: Name {
    if is_blamed_by_only_holder(thing, tasks) and total_of(:thing(thing), tasks) != 0 {
      lists_unshared(blockers, thing)
    }
  }

  blockers.sort_by(blocker => -blocker.delayed)
  blockers
}

// Folding changes nothing about the deadlocks and things that are listed, or their totals.
pub proof fn only_running_tasks_are_folded(
  sightings: [Sighting],
  found: [Deadlock],
  one: Grouping,
  other: Grouping,
) {
  require every deadlock in found { deadlock.is_among(sightings) }
  claim if find(sightings, found, one) returns first
      and find(sightings, found, other) returns second {
    every blocker in first {
      blocker.root is :running(_, _) | :service(_, _) or second.has(blocker)
    }
  }
}

// The positions of the running tasks that delay a task, under the names of their services.
fn running_roots_by_service(
  sightings: [Sighting],
  delay_graph: DelayGraph,
) -> Map<Text, List<Int>> {
  spec known = tasks_of(sightings)
  proved require every at in 0..known.size {
    if delay_graph.delays_a_task(at) returns answer {
      answer == (total_of(:holders([at]), known) > 0)
    }
  }

  claim every name, folded in result { are_roots_of(name, folded, sightings, sightings.size) }
  claim every at, each in sightings {
    not is_running_root(at, known) or result.has(each.latest.service)
  }

  var services = Map<Text, List<Int>>()
  for at, each in sightings {
    invariant every name, folded in services { are_roots_of(name, folded, sightings, at) }
    invariant every done in 0..at {
      not is_running_root(done, known) or services.has(sightings[done].latest.service)
    }

    if each.task.awaits is none and delay_graph.delays_a_task(at) {
      services.get_or_insert(each.latest.service, []).push(at)
    }
  }

  services
}

fn is_unheld(wait_graph: WaitGraph, thing: Size) -> Bool {
  wait_graph.edges.successors(thing).is_empty()
}

fn delays_its_only_holder(wait_graph: WaitGraph, delays: Graph, thing: Size) -> Bool {
  wait_graph.edges.successors(thing).any(holder => {
    not wait_graph.is_held_against(holder, thing) and delays.successors(thing).has(holder)
  })
}
