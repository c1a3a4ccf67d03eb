// Why the tasks that a search reaches from a root's things are the tasks that the root delays.
part of blockers

// Nodes are numbered as in a WaitGraph, and an edge leads from a cause to what it delays.
spec fn is_delay_graph(delays: Graph, things: [Name], tasks: [Task]) -> Bool {
  delays.node_count == tasks.size + things.size
    and (every task in tasks {
      every thing: Name {
        if is_awaiting(task, thing) { things.has(thing) }
      }
    })
    and (every from in 0..delays.node_count {
      every to in delays.successors(from) { to < delays.node_count }
    })
    and every from in 0..delays.node_count {
      every to in 0..delays.node_count {
        has_edge(delays, from, to) == is_cause(tasks, things, from, to)
      }
    }
}

spec fn is_cause(tasks: [Task], things: [Name], from: Int, to: Int) -> Bool {
  (tasks.get(from) is some(holder)
      and things.get(to - tasks.size) is some(held)
      and holder.holds.has(held))
    or (things.get(from - tasks.size) is some(thing) and blames(to, thing, tasks))
}

proof fn unheld_is_right(wait_graph: WaitGraph, tasks: [Task], at: Int) {
  require wait_graph.describes(tasks), 0 <= at < wait_graph.things.size
  claim wait_graph.edges.successors(tasks.size + at).is_empty()
    == not is_held(wait_graph.things[at], tasks)

  node = tasks.size + at

  if wait_graph.edges.successors(node).first() is some(to) {
    prove has_edge(wait_graph.edges, node, to)
  }
}

proof fn held_against_is_right(wait_graph: WaitGraph, tasks: [Task], waiter: Int, at: Int) {
  require wait_graph.describes(tasks), 0 <= waiter < tasks.size, 0 <= at < wait_graph.things.size
  claim if wait_graph.is_held_against(waiter, tasks.size + at) returns answer {
    answer == is_held_against(waiter, wait_graph.things[at], tasks)
  }

  node = tasks.size + at
  prove every to in wait_graph.edges.successors(node) { has_edge(wait_graph.edges, node, to) }
}

proof fn unshared_is_right(wait_graph: WaitGraph, delays: Graph, tasks: [Task], at: Int) {
  require wait_graph.describes(tasks),
    is_delay_graph(delays, wait_graph.things, tasks),
    0 <= at < wait_graph.things.size
  claim if delays_its_only_holder(wait_graph, delays, tasks.size + at) returns answer {
    answer == is_blamed_by_only_holder(wait_graph.things[at], tasks)
  }

  node = tasks.size + at
  thing = wait_graph.things[at]
  prove every holder in 0..tasks.size {
    if wait_graph.is_held_against(holder, node) returns answer {
      answer == is_held_against(holder, thing, tasks)
    }
  } by {
    held_against_is_right(wait_graph, tasks, holder, at)
  }
}

proof fn needs_no_holder_is_right(wait_graph: WaitGraph, tasks: [Task], at: Int) {
  require wait_graph.describes(tasks), 0 <= at < tasks.size, tasks[at].awaits is not none
  claim if needs_no_holder(wait_graph, at) returns answer { answer == could_go_on(at, tasks) }

  count = tasks.size
  prove every p in 0..wait_graph.things.size {
    if wait_graph.is_held_against(at, count + p) returns answer {
      answer == is_held_against(at, wait_graph.things[p], tasks)
    }
  } by {
    held_against_is_right(wait_graph, tasks, at, p)
  }

  prove every to in wait_graph.edges.successors(at) {
    has_edge(wait_graph.edges, at, to)
      and count <= to < count + wait_graph.things.size
      and is_awaiting(tasks[at], wait_graph.things[to - count])
  }
}

// Whether a search starts from the things that `source` keeps, apart from any that nobody blames.
spec fn are_starts(starts: [Int], source: Source, things: [Name], tasks: [Task]) -> Bool {
  (every node in starts {
    things.get(node - tasks.size) is some(thing) and keeps(source, thing, tasks)
  })
    and every at, thing in things {
      every waiter in 0..tasks.size {
        if keeps(source, thing, tasks) and blames(waiter, thing, tasks) {
          starts.has(tasks.size + at)
        }
      }
    }
}

proof fn a_path_is_a_chain(
  delays: Graph,
  things: [Name],
  tasks: [Task],
  source: Source,
  starts: [Int],
  at: Int,
  steps: Int,
  links: Int,
) {
  decreases max(steps, 0)
  require is_delay_graph(delays, things, tasks), are_starts(starts, source, things, tasks)
  require 0 <= at < tasks.size, steps <= links
  claim if is_within(delays, starts, at, steps) { is_behind(source, at, tasks, links) }

  if steps > 1 {
    prove every holder in 0..tasks.size {
      if is_within(delays, starts, holder, steps - 2) {
        is_behind(source, holder, tasks, links - 1)
      }
    } by {
      a_path_is_a_chain(delays, things, tasks, source, starts, holder, steps - 2, links - 1)
    }
  }
}

proof fn a_chain_is_a_path(
  delays: Graph,
  things: [Name],
  tasks: [Task],
  source: Source,
  starts: [Int],
  at: Int,
  links: Int,
  steps: Int,
) {
  decreases max(links, 0)
  require is_delay_graph(delays, things, tasks), are_starts(starts, source, things, tasks)
  require 0 <= at < tasks.size, steps > 2 * max(links, 0)
  claim if is_behind(source, at, tasks, links) { is_within(delays, starts, at, steps) }

  if links > 0 {
    prove every holder in 0..tasks.size {
      if is_behind(source, holder, tasks, links - 1) {
        is_within(delays, starts, holder, steps - 2)
      }
    } by {
      a_chain_is_a_path(delays, things, tasks, source, starts, holder, links - 1, steps - 2)
    }
  }

  prove every position, thing in things {
    if blames(at, thing, tasks)
        and (keeps(source, thing, tasks)
          or links > 0 and any holder in 0..tasks.size {
            tasks[holder].holds.has(thing) and is_behind(source, holder, tasks, links - 1)
          }) {
      is_within(delays, starts, at, steps)
    }
  } by {
    node = tasks.size + position
    prove is_within(delays, starts, node, steps - 1)
  }
}

proof fn search_gives_the_total(
  delays: Graph,
  things: [Name],
  tasks: [Task],
  source: Source,
  starts: [Int],
) {
  require is_delay_graph(delays, things, tasks), are_starts(starts, source, things, tasks)
  claim reached_count(delays, starts, tasks.size) == total_of(source, tasks)

  prove every at in 0..tasks.size {
    every steps: Steps {
      if is_within(delays, starts, at, steps.count) { is_delayed(source, at, tasks) }
    }
  } by {
    a_path_is_a_chain(delays, things, tasks, source, starts, at, steps.count, steps.count)
  }

  prove every at in 0..tasks.size {
    every links: Steps {
      if is_behind(source, at, tasks, links.count) { is_reached(delays, starts, at) }
    }
  } by {
    steps = Steps { count: 2 * max(links.count, 0) + 1 }
    a_chain_is_a_path(delays, things, tasks, source, starts, at, links.count, steps.count)
  }
}

// What `DelayGraph.things_held_by` returns.
spec fn are_held_by(starts: [Int], holders: [Int], delays: Graph) -> Bool {
  (every node in starts {
    any holder in holders { has_edge(delays, holder, node) }
  })
    and every holder in holders {
      every node in 0..delays.node_count {
        every next in 0..delays.node_count {
          if has_edge(delays, holder, node) and has_edge(delays, node, next) { starts.has(node) }
        }
      }
    }
}

proof fn total_of_holders(
  delays: Graph,
  things: [Name],
  tasks: [Task],
  holders: [Int],
  starts: [Int],
) {
  require is_delay_graph(delays, things, tasks), are_held_by(starts, holders, delays)
  require every holder in holders { 0 <= holder < tasks.size }
  claim reached_count(delays, starts, tasks.size) == total_of(:holders(holders), tasks)

  search_gives_the_total(delays, things, tasks, :holders(holders), starts)
}

proof fn only_awaited_things_delay(delays: Graph, things: [Name], tasks: [Task], thing: Name) {
  require is_delay_graph(delays, things, tasks), not things.has(thing)
  claim total_of(:thing(thing), tasks) == 0

  search_gives_the_total(delays, things, tasks, :thing(thing), [])
  prove every node in 0..tasks.size {
    every steps: Steps { not is_within(delays, [], node, steps.count) }
  } by {
    nothing_is_missed(delays, [], [], node, steps.count)
  }
}
