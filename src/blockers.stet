// Finds the roots of pileups, and counts the tasks that each one is delaying.
part blame, delays, proofs/folding, proofs/search, proofs/totals

import graph { Graph }
import ./deadlocks { Deadlock }
import ./positions { all_positions }
import ./sighting { Sighting, tasks_of }
import ./snapshot { Name, Task, is_awaiting }
import ./waits { WaitGraph, has_edge }

pub type Root =
  | deadlock(Size)                            // its position in the list of deadlocks
  | running(task: Size, awaited: List<Name>)  // its position, and what it holds that's awaited
  | service(name: Text, folded: List<Int>)    // the positions of its running tasks that are roots
  | unheld(thing: Name)                       // awaited, though nobody reports holding it
  | unshared(thing: Name)                     // awaited as an upgrade by its only holder

pub data Blocker { root: Root, delayed: Size }

// Whether each running task is a blocker of its own, or is folded into one for its service.
pub type Grouping = by_task | by_service

// Returns every root that delays a task, with those that delay the most first. A deadlock delays
// its own members, too. Of equal totals, deadlocks come first, then running tasks or their services
// in the order of `sightings`, and then things.
pub fn find(
  sightings: [Sighting],
  found: [Deadlock],
  grouping: Grouping = :by_task,
) -> List<Blocker> {
  proved require every deadlock in found { deadlock.is_among(sightings) }
  spec known = tasks_of(sightings)

  // Each blocked task counts once in a blocker's total, however many paths connect them.
  claim every blocker in result { is_right(blocker, known, found) and blocker.delayed > 0 }

  // However many tasks are folded, no blocker is said to delay more tasks than are waiting.
  claim every blocker in result { blocker.delayed <= waiting_count(known) }

  claim every blocker in result { is_grouped(blocker.root, sightings, grouping) }

  // No root that delays a task is left out.
  claim every at, deadlock in found {
    lists_deadlock(result, at) or total_of(:holders(deadlock.positions), known) == 0
  }

  claim every at, task in known {
    task.awaits is not none
      or lists_task(result, at, grouping)
      or total_of(:holders([at]), known) == 0
  }

  claim every thing: Name {
    is_held(thing, known) or lists_thing(result, thing) or total_of(:thing(thing), known) == 0
  }

  claim every thing: Name {
    not is_blamed_by_only_holder(thing, known)
      or lists_unshared(result, thing)
      or total_of(:thing(thing), known) == 0
  }

  claim every at in 1..result.size { result[at - 1].delayed >= result[at].delayed }

  tasks = sightings.map(each => each.task)
  wait_graph = WaitGraph.of(tasks, all_positions(tasks.size))
  var delay_graph = DelayGraph.of(wait_graph, tasks)
  running = running_roots(tasks, delay_graph)

  var blockers = deadlock_blockers(found, edit delay_graph)
  blockers.append(match grouping {
    :by_task => task_blockers(running, wait_graph, edit delay_graph)
    :by_service => service_blockers(running, sightings, edit delay_graph)
  })

  blockers.append(thing_blockers(wait_graph, edit delay_graph))

  proof only_waiting_tasks_count(tasks)
  proof a_group_with_a_root_delays_a_task(tasks)

  // A running root's blocker always delays a task, so it isn't dropped. Saying so speeds up the
  // proof.
  prove every at in running {
    lists_task(blockers.filter(each => each.delayed > 0), at, grouping)
  } by {
    cases grouping
  }

  blockers.retain(blocker => blocker.delayed > 0)
  prove every at in 0..tasks.size {
    if is_running_root(at, tasks) { lists_task(blockers, at, grouping) }
  }

  prove every thing: Name {
    if is_blamed_by_only_holder(thing, tasks) and total_of(:thing(thing), tasks) != 0 {
      lists_unshared(blockers, thing)
    }
  }

  blockers.sort_by(blocker => -blocker.delayed)
  blockers
}

// Folding changes nothing about the deadlocks and things that are listed, or their totals.
pub proof fn only_running_tasks_are_folded(
  sightings: [Sighting],
  found: [Deadlock],
  one: Grouping,
  other: Grouping,
) {
  require every deadlock in found { deadlock.is_among(sightings) }
  claim if find(sightings, found, one) returns first
      and find(sightings, found, other) returns second {
    every blocker in first {
      blocker.root is :running(_, _) | :service(_, _) or second.has(blocker)
    }
  }
}

// The positions of the running tasks that delay a task. Both groupings start from these.
fn running_roots(tasks: [Task], delay_graph: DelayGraph) -> List<Int> {
  proved require identical(delay_graph.tasks, tasks)
  claim are_running_roots(result, tasks)

  proof delays_a_task_is_right(delay_graph, delay_graph.things, tasks)
  all_positions(tasks.size).filter(at => tasks[at].awaits is none and delay_graph.delays_a_task(at))
}

fn deadlock_blockers(found: [Deadlock], edit delay_graph: DelayGraph) -> List<Blocker> {
  spec tasks = old delay_graph.tasks
  proved require every deadlock in found {
    every at in deadlock.positions { 0 <= at < delay_graph.tasks.size }
  }

  claim result.size == found.size
  claim every at, blocker in result {
    blocker.root == :deadlock(at)
      and blocker.delayed == total_of(:holders(found[at].positions), tasks)
  }

  List.filled_by(found.size, at => {
    Blocker { root: :deadlock(at), delayed: delay_graph.count_behind(found[at].positions) }
  })
}

fn task_blockers(
  running: [Int],
  wait_graph: WaitGraph,
  edit delay_graph: DelayGraph,
) -> List<Blocker> {
  spec tasks = old delay_graph.tasks
  proved require are_running_roots(running, delay_graph.tasks)
  claim every at in running { lists_task(result, at, :by_task) }
  claim result.size == running.size
  claim every i, blocker in result {
    blocker.root is :running(at, _)
      and at == running[i]
      and blocker.delayed == total_of(:holders([at]), tasks)
  }

  running.map(at => {
    things = delay_graph.things_held_by([at])
    proof total_of_holders(delay_graph.edges, delay_graph.things, tasks, [at], things)
    awaited = things.map(thing => wait_graph.thing_name(thing)).sorted()
    Blocker { root: :running(at, awaited), delayed: delay_graph.count(things) }
  })
}

fn service_blockers(
  running: [Int],
  sightings: [Sighting],
  edit delay_graph: DelayGraph,
) -> List<Blocker> {
  spec tasks = old delay_graph.tasks
  proved require identical(delay_graph.tasks, tasks_of(sightings))
    and are_running_roots(running, delay_graph.tasks)
  claim every blocker in result {
    blocker.root is :service(name, folded)
      and are_roots_of(name, folded, sightings, sightings.size)
      and blocker.delayed == total_of(:holders(folded), tasks)
  }

  claim every at in running { lists_task(result, at, :by_service) }

  services = running.group_by(at => sightings[at].latest.service[..])
  prove every name, folded in services { are_roots_of(name, folded, sightings, sightings.size) }

  var blockers = List<Blocker>()
  for name, folded in services {
    invariant every at in running {
      _rest.has(sightings[at].latest.service) or lists_task(blockers, at, :by_service)
    }

    // One task may be behind several of a service's, so their own totals can't just be added up.
    blockers.push(Blocker {
      root: :service(name, folded),
      delayed: delay_graph.count_behind(folded),
    })
  }

  blockers
}

fn thing_blockers(wait_graph: WaitGraph, edit delay_graph: DelayGraph) -> List<Blocker> {
  spec tasks = old delay_graph.tasks
  proved require wait_graph.describes(delay_graph.tasks)
    and identical(wait_graph.things, delay_graph.things)
  claim every blocker in result {
    blocker.root is :unheld(_) | :unshared(_) and is_right(blocker, tasks, [])
  }

  claim every thing: Name {
    is_held(thing, tasks) or lists_thing(result, thing) or total_of(:thing(thing), tasks) == 0
  }

  claim every thing: Name {
    not is_blamed_by_only_holder(thing, tasks) or lists_unshared(result, thing)
  }

  var blockers = List<Blocker>()
  for at, thing in wait_graph.things {
    invariant every done in wait_graph.things[..at] {
      is_held(done, tasks) or lists_thing(blockers, done)
    }

    invariant every done in wait_graph.things[..at] {
      not is_blamed_by_only_holder(done, tasks) or lists_unshared(blockers, done)
    }

    node = wait_graph.task_count + at
    proof unheld_is_right(wait_graph, tasks, at)
    proof unshared_is_right(wait_graph, delay_graph.edges, tasks, at)
    root: Root = if is_unheld(wait_graph, node) {
      :unheld(thing)
    } else if delays_its_only_holder(wait_graph, delay_graph.edges, node) {
      :unshared(thing)
    } else {
      continue
    }

    proof search_gives_the_total(delay_graph.edges, wait_graph.things, tasks, :thing(thing), [node])
    blockers.push(Blocker { root, delayed: delay_graph.count([node]) })
  }

  prove every thing: Name {
    if not wait_graph.things.has(thing) { total_of(:thing(thing), tasks) == 0 }
  } by {
    if not wait_graph.things.has(thing) {
      only_awaited_things_delay(delay_graph.edges, wait_graph.things, tasks, thing)
    }
  }

  blockers
}

fn is_unheld(wait_graph: WaitGraph, thing: Size) -> Bool {
  wait_graph.edges.successors(thing).is_empty()
}

fn delays_its_only_holder(wait_graph: WaitGraph, delays: Graph, thing: Size) -> Bool {
  wait_graph.edges.successors(thing).any(holder => {
    not wait_graph.is_held_against(holder, thing) and delays.successors(thing).has(holder)
  })
}
