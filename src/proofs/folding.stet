// Why the right tasks are folded into a service's blocker, and why its total can't be inflated.
part of blockers

// Whether a task delays any other can be told without a search.
proof fn delays_a_task_is_right(delay_graph: DelayGraph, things: [Name], tasks: [Task]) {
  require is_delay_graph(delay_graph.edges, things, tasks)
  claim every at in 0..tasks.size {
    if delay_graph.delays_a_task(at) returns answer {
      answer == (total_of(:holders([at]), tasks) > 0)
    }
  } by {
    a_pileup_has_a_first_task(:holders([at]), tasks)
    two_edges_are_blame(delay_graph, things, tasks, at)
  }
}

spec fn is_blamed(source: Source, tasks: [Task]) -> Bool {
  any waiter in 0..tasks.size {
    any thing: Name { blames(waiter, thing, tasks) and keeps(source, thing, tasks) }
  }
}

proof fn two_edges_are_blame(delay_graph: DelayGraph, things: [Name], tasks: [Task], at: Int) {
  require is_delay_graph(delay_graph.edges, things, tasks), 0 <= at < tasks.size
  claim if delay_graph.delays_a_task(at) returns answer {
    answer == is_blamed(:holders([at]), tasks)
  }

  delays = delay_graph.edges
  prove every thing in delays.successors(at) {
    has_edge(delays, at, thing)
      and (delays.successors(thing).is_empty()
        or has_edge(delays, thing, delays.successors(thing)[0]))
  }

  // Naming the waiter and the thing keeps this proof quick.
  prove every thing in delays.successors(at) {
    if delays.successors(thing).first() is some(waiter) {
      waiter < tasks.size
        and things.get(thing - tasks.size) is some(name)
        and blames(waiter, name, tasks)
        and keeps(:holders([at]), name, tasks)
    }
  }
}

proof fn a_chain_has_a_first_task(source: Source, at: Int, tasks: [Task], links: Int) {
  decreases max(links, 0)
  claim if is_behind(source, at, tasks, links) { is_blamed(source, tasks) }

  if links > 0 {
    prove every holder in 0..tasks.size {
      if is_behind(source, holder, tasks, links - 1) { is_blamed(source, tasks) }
    } by {
      a_chain_has_a_first_task(source, holder, tasks, links - 1)
    }
  }
}

proof fn a_pileup_has_a_first_task(source: Source, tasks: [Task]) {
  claim (total_of(source, tasks) > 0) == is_blamed(source, tasks)

  prove every at in 0..tasks.size {
    every links: Steps {
      if is_behind(source, at, tasks, links.count) { is_blamed(source, tasks) }
    }
  } by {
    a_chain_has_a_first_task(source, at, tasks, links.count)
  }
}

proof fn a_group_with_a_root_delays_a_task(tasks: [Task]) {
  claim every group: List<Int> {
    every at in group {
      if is_running_root(at, tasks) { total_of(:holders(group), tasks) > 0 }
    }
  } by {
    a_pileup_has_a_first_task(:holders([at]), tasks)
    a_pileup_has_a_first_task(:holders(group), tasks)
  }
}

proof fn only_waiting_tasks_count(tasks: [Task]) {
  claim every source: Source { total_of(source, tasks) <= waiting_count(tasks) }
}
