// Tasks for tests, and a slow, plain model of a deadlock that shares no code with the program.
import random
import ./sighting { Arrival, Sighting }
import ./snapshot { Name, Task, Wait }

// Reads a task such as "a holds x y awaits any p q".
pub fn task(text: Str) -> Task {
  (before, awaited) = text.cut_text(" awaits ")
  (name, held) = before.cut_text(" holds ")
  var result = Task { name, holds: names(held else "") }
  if awaited is some(wait) {
    (needs, things) = wait.cut(' ')
    of = names(things else "")
    result.awaits = Wait { id: 1, needs: if needs == "any" { :any } else { :all }, of }
  }

  result
}

fn names(text: Str) -> Set<Name> { Set.of<Name>(text.words().map(word => copy word)) }

// The task was first seen at receipt `first`, and its service's latest snapshot quoted `after`.
pub fn seen(seen_task: Task, first: Int = 1, after: Int = 0) -> Sighting {
  start = Arrival { service: "s", boot: 1, seq: 1, receipt: first, after: 0, time: Moment.epoch() }
  latest = Arrival { ..start, seq: 2, receipt: max(first, after) + 1, after }
  Sighting { task: seen_task, first: Frozen.of(start), latest: Frozen.of(latest) }
}

// A world is a few tasks and a few things, so that cycles, sharing and alternatives are all common.
// Generated numbers lean toward a few values, so a world is drawn from a seed.
pub fn random_tasks(edit rng: random.Rng) -> List<Task> {
  count = 1 + rng.below(7)
  var tasks = List<Task>()
  for i in 0..count {
    var text = "t{i} holds x{i}"
    if rng.below(3) == 0 { text.add(" x{rng.below(count + 1)}") }
    if rng.below(7) > 0 {
      text.add(if rng.below(2) == 0 { " awaits all" } else { " awaits any" })
      for _ in 0..=rng.below(3) { text.add(" x{rng.below(count + 1)}") }
    }

    tasks.push(task(text))
  }

  tasks
}

// Whether the task could go on if only the tasks in `group` kept what they hold.
pub fn can_go_on(waiter: Task, tasks: [Task], group: [Int]) -> Bool {
  wait = waiter.awaits else return true
  free = wait.of.count(thing => not group.any(index => tasks[index].holds.has(thing)))
  if wait.needs == :any { free > 0 } else { free == wait.of.size }
}

pub fn waits_on(waiter: Task, holder: Task) -> Bool {
  waiter.awaits is some(wait) and wait.of.has_any(holder.holds)
}

fn reaches_all(tasks: [Task], group: [Int], start: Int) -> Bool {
  var reached: List<Int> = [start]
  for _ in group {
    reached = group.filter(to => reached.any(at => at == to or waits_on(tasks[at], tasks[to])))
  }

  reached.size == group.size
}

// Returns every group of tasks that all wait on each other, and of which none can go on.
pub fn all_knots(tasks: [Task]) -> List<List<Int>> {
  var groups: List<List<Int>> = [[]]
  for index in 0..tasks.size { groups.append(groups.map(group => group + [index])) }

  groups.filter(group => {
    not group.is_empty()
      and group.all(at => not can_go_on(tasks[at], tasks, group) and reaches_all(tasks, group, at))
  })
}
