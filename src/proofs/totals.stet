// Why the tasks that a search reaches from a root's things are the tasks that the root delays.
part of blockers

// Nodes are numbered as in a WaitGraph, and an edge leads from a cause to what it delays.
spec fn is_delay_graph(delays: Graph, things: [Name], tasks: [Task]) -> Bool {
  delays.node_count == tasks.size + things.size
    and (every task in tasks {
      every thing: Name {
        if is_awaiting(task, thing) { things.has(thing) }
      }
    })
    and (every from in 0..delays.node_count {
      every to in delays.successors(from) { to < delays.node_count }
    })
    and every from in 0..delays.node_count {
      every to in 0..delays.node_count {
        has_edge(delays, from, to) == is_cause(tasks, things, from, to)
      }
    }
}

spec fn is_cause(tasks: [Task], things: [Name], from: Int, to: Int) -> Bool {
  (tasks.get(from) is some(holder)
      and things.get(to - tasks.size) is some(held)
      and holder.holds.has(held))
    or (things.get(from - tasks.size) is some(thing)
      and tasks.get(to) is some(task)
      and blames(task, thing, tasks))
}

proof fn unheld_is_right(all: WaitGraph, tasks: [Task], at: Int) {
  require all.describes(tasks), 0 <= at < all.things.size
  claim all.edges.successors(tasks.size + at).is_empty() == not is_held(all.things[at], tasks)

  node = tasks.size + at
  prove every holder, task in tasks {
    has_edge(all.edges, node, holder) == task.holds.has(all.things[at])
  }

  if all.edges.successors(node).first() is some(to) { prove has_edge(all.edges, node, to) }
}

proof fn needs_no_holder_is_right(all: WaitGraph, tasks: [Task], at: Int) {
  require all.describes(tasks), 0 <= at < tasks.size, tasks[at].awaits is not none
  claim if needs_no_holder(all, at) returns answer { answer == could_go_on(tasks[at], tasks) }

  count = tasks.size
  prove every p in 0..all.things.size {
    is_unheld(all, count + p) == not is_held(all.things[p], tasks)
  } by {
    unheld_is_right(all, tasks, p)
  }

  prove every to in all.edges.successors(at) {
    has_edge(all.edges, at, to)
      and count <= to < count + all.things.size
      and is_awaiting(tasks[at], all.things[to - count])
  }

  prove every p, thing in all.things {
    if is_awaiting(tasks[at], thing) { has_edge(all.edges, at, count + p) }
  }
}
