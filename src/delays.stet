// Who delays whom, and how many tasks are behind each thing.
part of blockers

// Counts the tasks behind some things. Its edges lead from each node to those that it delays.
type DelayGraph {
  edges: Graph,
  task_count: Size,
  is_marked: List<Bool>,                // all false between searches
  known: Map<List<Int>, Size> = Map(),  // The many readers of one lock need only one search.

  // What the graph was made from, so that claims can speak of it.
  tasks: ProofOnly<List<Task>>,
  things: ProofOnly<List<Name>>,
}
  claim is_delay_graph(@edges, @things, @tasks) and @task_count == @tasks.size
  claim @task_count <= @edges.node_count and @is_marked.size == @edges.node_count
  claim every mark in @is_marked { not mark }
  claim every things, total in @known { total == reached_count(@edges, things, @task_count) }

// Whether things that count as unheld would satisfy this task's wait.
fn needs_no_holder(wait_graph: WaitGraph, task: Size) -> Bool {
  things = wait_graph.edges.successors(task)
  if wait_graph.has_choice(task) {
    things.any(thing => not wait_graph.is_held_against(task, thing))
  } else {
    things.all(thing => not wait_graph.is_held_against(task, thing))
  }
}

// A task that needs no holder isn't any holder's fault, so it's put down to the unheld things that
// it awaits. Any other task is put down to the held ones.
fn DelayGraph.of(wait_graph: WaitGraph, tasks: [Task]) -> DelayGraph {
  proved require wait_graph.describes(tasks)
  claim identical(result.tasks, tasks) and identical(result.things, wait_graph.things)

  blames_unheld = List.filled_by(tasks.size, task => needs_no_holder(wait_graph, task))
  prove every at, task in tasks {
    task.awaits is none or blames_unheld[at] == could_go_on(at, tasks)
  } by {
    if task.awaits is not none { needs_no_holder_is_right(wait_graph, tasks, at) }
  }

  var pairs = List<(Int, Int)>()
  for node in 0..wait_graph.edges.node_count {
    invariant every pair in pairs { is_cause(tasks, wait_graph.things, pair.0, pair.1) }

    causes = wait_graph.edges.successors(node)
    for at, cause in causes {
      invariant every pair in pairs { is_cause(tasks, wait_graph.things, pair.0, pair.1) }
      invariant every to in 0..node {
        every from in 0..wait_graph.edges.node_count {
          if is_cause(tasks, wait_graph.things, from, to) { pairs.has((from, to)) }
        }
      }

      invariant every done in 0..at {
        if is_cause(tasks, wait_graph.things, causes[done], node) {
          pairs.has((Int(causes[done]), node))
        }
      }

      prove has_edge(wait_graph.edges, node, cause)
      proof {
        if node < tasks.size {
          held_against_is_right(wait_graph, tasks, node, cause - tasks.size)
        }
      }

      if node >= tasks.size or wait_graph.is_held_against(node, cause) != blames_unheld[node] {
        pairs.push((cause, node))
      }
    }

    prove every from in 0..wait_graph.edges.node_count {
      if is_cause(tasks, wait_graph.things, from, node) { has_edge(wait_graph.edges, node, from) }
    }
  }

  edges =
    Graph.from_edges(wait_graph.edges.node_count, pairs) else panic("the quota bounds a graph")
  prove every from in 0..edges.node_count {
    every to in 0..edges.node_count { has_edge(edges, from, to) == pairs.has((from, to)) }
  }

  DelayGraph {
    edges,
    task_count: tasks.size,
    is_marked: List.filled(edges.node_count, false),
    tasks: proof_only(tasks),
    things: proof_only(wait_graph.things),
  }
}

// Leaves out the things that delay nobody.
fn DelayGraph.things_held_by(self, holders: [Int]) -> List<Int> {
  claim are_held_by(result, holders, @edges)

  things = holders.flat_map(holder => @edges.successors(holder).map(thing => Int(thing)))
  things.filter(thing => not @edges.successors(thing).is_empty())
}

fn DelayGraph.delays_a_task(self, holder: Int) -> Bool {
  @edges.successors(holder).any(thing => not @edges.successors(thing).is_empty())
}

// How many tasks are behind any of these, with each counted once.
fn DelayGraph.count_behind(edit self, holders: [Int]) -> Size {
  proved require every holder in holders { 0 <= holder < @tasks.size }
  claim result == total_of(:holders(holders), @tasks)

  things = @things_held_by(holders)
  proof total_of_holders(@edges, @things, @tasks, holders, things)
  @count(things)
}

fn DelayGraph.count(edit self, things: [Int]) -> Size {
  claim result == reached_count(@edges, things, @task_count)
  claim identical(@edges, old @edges) and @task_count == old @task_count

  if @known.get(things) is some(count) { return count }

  // allow(slow-guard): the search visits each of `things` anyway.
  reached = @edges.mark_reached(edit @is_marked, things, (_, _) => true)
  proof search_counts(@edges, things, reached, @task_count)
  for node in reached { @is_marked[node] = false }

  total = reached.count(node => node < @task_count)
  @known[things] = total
  total
}
