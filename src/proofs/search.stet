// Why a search of the graph counts each task that it can reach, once.
part of blockers

spec fn is_within(delays: Graph, starts: [Int], node: Int, steps: Int) -> Bool {
  decreases max(steps, 0)

  starts.has(node)
    or steps > 0 and any from in 0..delays.node_count {
      has_edge(delays, from, node) and is_within(delays, starts, from, steps - 1)
    }
}

spec fn is_reached(delays: Graph, starts: [Int], node: Int) -> Bool {
  any steps: Steps { is_within(delays, starts, node, steps.count) }
}

// How many of the first `task_count` nodes can be reached.
spec fn reached_count(delays: Graph, starts: [Int], task_count: Int) -> Int {
  range_list(0, task_count).count(node => is_reached(delays, starts, node))
}

spec fn is_listed(found: [u32], node: Int) -> Bool {
  any each in found { each == node }
}

// What a search returns: its starts, all that they lead to, and nothing else, each once.
spec fn is_search(delays: Graph, starts: [Int], found: [u32]) -> Bool {
  (every node in starts { is_listed(found, node) })
    and (every from in found {
      every to in 0..delays.node_count {
        if has_edge(delays, from, to) { is_listed(found, to) }
      }
    })
    and (every at, node in found {
      starts.has(node) or any before in 0..at { has_edge(delays, found[before], node) }
    })
    and (every j in 0..found.size {
      every i in 0..j { found[i] != found[j] }
    })
}

proof fn nothing_is_missed(delays: Graph, starts: [Int], found: [u32], node: Int, steps: Int) {
  decreases max(steps, 0)
  require is_search(delays, starts, found), 0 <= node < delays.node_count
  claim if is_within(delays, starts, node, steps) { is_listed(found, node) }

  if steps > 0 {
    prove every from in 0..delays.node_count {
      if is_within(delays, starts, from, steps - 1) { is_listed(found, from) }
    } by {
      nothing_is_missed(delays, starts, found, from, steps - 1)
    }
  }
}

proof fn nothing_is_extra(delays: Graph, starts: [Int], found: [u32], at: Int, steps: Int) {
  decreases at
  require is_search(delays, starts, found), 0 <= at < found.size, at <= steps
  claim is_within(delays, starts, found[at], steps)

  prove every before in 0..at { is_within(delays, starts, found[before], steps - 1) } by {
    nothing_is_extra(delays, starts, found, before, steps - 1)
  }
}

proof fn each_counts_once(found: [u32], limit: Int) {
  decreases found.size
  require limit >= 0,
    every j in 0..found.size {
      every i in 0..j { found[i] != found[j] }
    }

  claim found.count(node => node < limit)
    == range_list(0, limit).count(node => is_listed(found, node))

  if found.last() is some(last) {
    rest = found[..found.size - 1]
    each_counts_once(rest, limit)

    if last < limit {
      count_differs_at(
        range_list(0, limit),
        last,
        node => is_listed(found, node),
        node => is_listed(rest, node),
      )
    }
  }
}

proof fn search_counts(delays: Graph, starts: [Int], found: [u32], task_count: Int) {
  require is_search(delays, starts, found), 0 <= task_count <= delays.node_count
  claim found.count(node => node < task_count) == reached_count(delays, starts, task_count)

  prove every at, node in found { is_reached(delays, starts, node) } by {
    steps = Steps { count: at }
    nothing_is_extra(delays, starts, found, at, steps.count)
  }

  prove every node in 0..task_count {
    every steps: Steps {
      if is_within(delays, starts, node, steps.count) { is_listed(found, node) }
    }
  } by {
    nothing_is_missed(delays, starts, found, node, steps.count)
  }

  each_counts_once(found, task_count)
}
