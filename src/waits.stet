// Joins tasks into a graph of who waits on whom, and finds the knots in it.
//
// A *knot* is a group of tasks that all wait on each other, directly or not, so that none of them
// could go on even if every task outside the group let go of all that it holds. Whether a knot is
// a real deadlock depends on when its tasks were seen, which this module doesn't know.
part proofs/joining

import graph { Graph }
import ./positions { all_positions }
import ./snapshot { Name, Task, is_awaiting }

// The first `task_count` nodes are tasks, and the rest are the things that they await. An edge
// leads from a task to each thing that it awaits, and from a thing to each of its holders.
pub type WaitGraph {
  pub readonly edges: Graph,
  pub readonly task_count: Size,
  pub readonly things: List<Name>,
  needs_any: List<Bool>,                  // for each task
  pub readonly is_upgrading: List<Bool>,  // for each task
}

pub spec fn has_edge(edges: Graph, from: Int, to: Int) -> Bool {
  0 <= from < edges.node_count and any target in edges.successors(from) { target == to }
}

// Whether this is the graph of exactly what these tasks hold and await.
pub spec fn WaitGraph.describes(self, tasks: [Task]) -> Bool {
  count = tasks.size
  @task_count == count
    and @needs_any.size == count
    and @is_upgrading.size == count
    and @edges.node_count == count + @things.size
    and (every at, task in tasks { @needs_any[at] == (task.awaits?.needs == :any) })
    and (every at, task in tasks { @is_upgrading[at] == task.is_upgrading() })
    and (every j in 0..@things.size {
      every i in 0..j { @things[i] != @things[j] }
    })
    and (every task in tasks {
      every thing: Name {
        if is_awaiting(task, thing) { @things.has(thing) }
      }
    })
    and (every from in 0..@edges.node_count {
      every to in @edges.successors(from) { to < @edges.node_count }
    })
    and every from in 0..@edges.node_count {
      every to in 0..@edges.node_count {
        has_edge(@edges, from, to) == is_link(tasks, @things, from, to)
      }
    }
}

pub spec fn is_link(tasks: [Task], things: [Name], from: Int, to: Int) -> Bool {
  (tasks.get(from) is some(task)
      and things.get(to - tasks.size) is some(thing)
      and is_awaiting(task, thing))
    or (things.get(from - tasks.size) is some(held)
      and tasks.get(to) is some(holder)
      and holder.holds.has(held))
}

// Node i of the result is `tasks[group[i]]`. Tasks outside the group are left out.
pub fn WaitGraph.of(tasks: [Task], group: [Int]) -> WaitGraph {
  spec is_everyone = group == range_list(0, tasks.size)
  claim if is_everyone { result.describes(tasks) }

  var things = Map<Name, ()>(), pairs = List<(Int, Int)>()
  for node, index in group {
    if tasks[index].awaits is some(wait) {
      for thing in wait.of {
        invariant if is_everyone { are_links(pairs, tasks, things) }
        invariant if is_everyone { has_waits(pairs, tasks, things, node) }
        invariant every done in wait.of {
          _rest.has(done) or has_wait(pairs, group.size, things, node, done)
        }

        pairs.push((node, group.size + things.position_or_insert(thing, ())))
      }
    }
  }

  for node, index in group {
    holds = tasks[index].holds
    for thing in holds {
      invariant if is_everyone {
        are_links(pairs, tasks, things)
          and has_waits(pairs, tasks, things, tasks.size)
          and has_holds(pairs, tasks, things, node)
      }

      invariant every done in holds {
        _rest.has(done) or has_hold(pairs, group.size, things, node, done)
      }

      if things.position(thing) is some(position) { pairs.push((group.size + position, node)) }
    }
  }

  edges = Graph.from_edges(group.size + things.size, pairs) else panic("the quota bounds a graph")

  proof {
    if is_everyone { all_links_are_there(pairs, tasks, things) }
  }

  prove every from in 0..edges.node_count {
    every to in 0..edges.node_count { has_edge(edges, from, to) == pairs.has((from, to)) }
  }

  needs_any = group.map(index => tasks[index].awaits?.needs == :any)
  is_upgrading = group.map(index => tasks[index].awaits?.upgrade == true)
  WaitGraph { edges, task_count: group.size, things: things.keys(), needs_any, is_upgrading }
}

pub fn WaitGraph.thing_name(self, node: Size) -> Name { @things[node - @task_count] }

// Whether one free successor is enough for this node. A thing needs all of its holders to let go.
pub fn WaitGraph.has_choice(self, node: Size) -> Bool { node < @task_count and @needs_any[node] }

// Whether a thing counts as held for this task's wait. An upgrade doesn't wait for its own task.
pub fn WaitGraph.is_held_against(self, task: Size, thing: Size) -> Bool {
  @edges.successors(thing).any(holder => holder != task or not @is_upgrading[task])
}

// How many more of its successors a node needs to be free, if `unfree` of them aren't yet. Every
// search fills in `missing` by this rule, and they differ in which successors they count as unfree.
pub fn WaitGraph.missing_count(self, node: Size, unfree: Size) -> Int {
  if not @has_choice(node) { return unfree }
  if unfree == @edges.successors(node).size { 1 } else { 0 }
}

// Flags the nodes that would still be stuck if every task that can go on did so, and let go.
fn WaitGraph.stuck_nodes(self) -> List<Bool> {
  // Every successor counts as unfree, since the search starts from every node, and so takes off the
  // running tasks and the unheld things by itself.
  var missing =
    List.filled_by(@edges.node_count, node => @missing_count(node, @edges.successors(node).size))

  _ = @free_from(all_positions(missing.size), @edges.reversed(), edit missing)
  missing.map(count => count > 0)
}

// `missing` says how many more of its successors each node needs to be free. This takes off those
// of `starts` that are free, and then each node that's freed in turn, and returns the latter in
// order. `waiters` has the edges reversed.
pub fn WaitGraph.free_from(self, starts: [Int], waiters: Graph, edit missing: [Int]) -> List<Int> {
  var helped = List<u32>()  // a node for each wait that's met, but not yet taken off `missing`
  for node in starts {
    @help_waiters(node, waiters.successors(node), missing, edit helped)
  }

  var freed = List<Int>()
  while helped.pop() is some(node) {
    missing[node] -= 1
    if missing[node] == 0 { freed.push(node) }
    @help_waiters(node, waiters.successors(node), missing, edit helped)
  }

  freed
}

// A node that misses nothing is free for all of its waiters. A thing with one holder left is free
// for that holder alone, if it's upgrading.
fn WaitGraph.help_waiters(
  self,
  node: Size,
  waiters: [u32],
  missing: [Int],
  edit helped: List<u32>,
) {
  if missing[node] == 0 {
    helped.extend(waiters)
  } else if missing[node] == 1 and node >= @task_count {
    last = @edges.successors(node).first_where(holder => missing[holder] > 0) else return
    if @is_upgrading[last] and waiters.has(last) { helped.push(last) }
  }
}

// Returns the tasks of each strongly connected component of stuck nodes that has a cycle.
fn WaitGraph.stuck_cycles(self) -> List<List<Int>> {
  is_stuck = @stuck_nodes()
  stuck_edges = @edges.filter_edges((source, edge) => is_stuck[source] and is_stuck[edge.target])

  // A cycle has at least a task and a thing.
  cycles = stuck_edges.strongly_connected_components().to_lists().filter(nodes => nodes.size > 1)
  cycles.map(nodes => nodes.filter(node => node < @task_count))
}

// Returns the largest knots among the tasks in `group`, each as sorted indexes into `tasks`.
pub fn knots(tasks: [Task], group: [Int]) -> List<List<Int>> {
  var found = List<List<Int>>(), pending: List<List<Int>> = [copy group]
  while pending.pop() is some(suspects) {
    for cycle in WaitGraph.of(tasks, suspects).stuck_cycles() {
      members = cycle.map(node => suspects[node]).sorted()

      // A cycle may only be stuck because its way out leads to another knot, so it has to be stuck
      // when it's taken by itself, too.
      if members.size == suspects.size { found.push(members) } else { pending.push(members) }
    }
  }

  found
}
