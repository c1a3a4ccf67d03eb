// What's true of the edges while `WaitGraph.of` gathers them.
part of waits

spec fn names_in(things: Map<Name, ()>) -> [Name] { things.entry_list().map(entry => entry.key) }

spec fn are_links(pairs: [(Int, Int)], tasks: [Task], things: Map<Name, ()>) -> Bool {
  every pair in pairs { is_link(tasks, names_in(things), pair.0, pair.1) }
}

spec fn has_wait(
  pairs: [(Int, Int)],
  count: Int,
  things: Map<Name, ()>,
  node: Int,
  thing: Name,
) -> Bool {
  things.position(thing) is some(at)
    and any pair in pairs { pair.0 == node and pair.1 == count + at }
}

spec fn has_hold(
  pairs: [(Int, Int)],
  count: Int,
  things: Map<Name, ()>,
  node: Int,
  thing: Name,
) -> Bool {
  if things.position(thing) is some(at) {
    any pair in pairs { pair.0 == count + at and pair.1 == node }
  }
}

// The first `done` tasks have an edge for each thing that they await.
spec fn has_waits(pairs: [(Int, Int)], tasks: [Task], things: Map<Name, ()>, done: Int) -> Bool {
  every node, task in tasks {
    every thing: Name {
      if node < done and is_awaiting(task, thing) {
        has_wait(pairs, tasks.size, things, node, thing)
      }
    }
  }
}

// The first `done` tasks have an edge for each awaited thing that they hold.
spec fn has_holds(pairs: [(Int, Int)], tasks: [Task], things: Map<Name, ()>, done: Int) -> Bool {
  every node, task in tasks {
    every thing: Name {
      if node < done and task.holds.has(thing) { has_hold(pairs, tasks.size, things, node, thing) }
    }
  }
}

proof fn all_links_are_there(pairs: [(Int, Int)], tasks: [Task], things: Map<Name, ()>) {
  require has_waits(pairs, tasks, things, tasks.size), has_holds(pairs, tasks, things, tasks.size)
  claim every from in 0..tasks.size + things.size {
    every to in 0..tasks.size + things.size {
      if is_link(tasks, names_in(things), from, to) {
        any pair in pairs { pair.0 == from and pair.1 == to }
      }
    }
  }

  claim every task in tasks {
    every thing: Name {
      if is_awaiting(task, thing) { names_in(things).has(thing) }
    }
  }
}
