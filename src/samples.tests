// Tasks for tests, and a slow, plain model of a deadlock that shares no code with the program.
import random
import ./sighting { Arrival, Sighting }
import ./snapshot { Name, Task, Wait }

// Reads a task such as "a holds x y awaits any p q", or "a holds x upgrades all x".
pub fn task(text: Str) -> Task {
  upgrade = text.contains(" upgrades ")
  (before, awaited) = text.cut_text(if upgrade { " upgrades " } else { " awaits " })
  (name, held) = before.cut_text(" holds ")
  var result = Task { name, holds: names(held else ""), awaits: none, cost: 1 }
  if awaited is some(wait) {
    (needs, things) = wait.cut(' ')
    of = names(things else "")
    result.awaits = Wait { id: 1, needs: if needs == "any" { :any } else { :all }, of, upgrade }
  }

  result
}

fn names(text: Str) -> Set<Name> { Set.of<Name>(text.words().map(word => copy word)) }

// The task was first seen at receipt `first`, and its service's latest snapshot quoted `after`.
pub fn seen(seen_task: Task, first: Int = 1, after: Int = 0) -> Sighting {
  start = Arrival { service: "s", boot: 1, seq: 1, receipt: first, after: 0, time: Moment.epoch() }
  latest = Arrival { ..start, seq: 2, receipt: max(first, after) + 1, after }
  Sighting { task: seen_task, first: Frozen.of(start), latest: Frozen.of(latest) }
}

// A world is a few tasks and a few things, so that cycles, sharing and alternatives are all common.
// Generated numbers lean toward a few values, so a world is drawn from a seed.
pub fn random_tasks(edit rng: random.Rng) -> List<Task> {
  count = 1 + rng.below(7)
  var tasks = List<Task>()
  for i in 0..count {
    var text = "t{i} holds x{i}"
    if rng.below(3) == 0 { text.add(" x{rng.below(count + 1)}") }
    if rng.below(7) > 0 {
      text.add(if rng.below(2) == 0 { " awaits all" } else { " awaits any" })
      for _ in 0..=rng.below(3) { text.add(" x{rng.below(count + 1)}") }
    }

    tasks.push(maybe_upgrading(task(text), edit rng))
  }

  tasks
}

// Up to 80 tasks, which mostly await their neighbors' things. That makes for several deadlocks at
// once, with long chains behind them, and many paths from one task to another.
pub fn random_crowd(edit rng: random.Rng) -> List<Task> {
  count = 8 + rng.below(73)
  var tasks = List<Task>()
  for i in 0..count {
    var text = "t{i} holds"
    for _ in 0..rng.below(6) / 4 { text.add(" {thing_near(i, count, edit rng)}") }
    if rng.below(10) > 0 { text.add(" x{i}") } else { text.add(" spare") }
    if rng.below(10) > 0 {
      text.add(if rng.below(3) > 0 { " awaits all" } else { " awaits any" })
      for _ in 0..=rng.below(3) { text.add(" {thing_near(i, count, edit rng)}") }
    }

    tasks.push(maybe_upgrading(task(text), edit rng))
  }

  tasks
}

// A quarter of waits are upgrades, and those tasks hold about half of what they await.
fn maybe_upgrading(take waiter: Task, edit rng: random.Rng) -> Task {
  if edit waiter.awaits is some(wait) and rng.below(4) == 0 {
    wait.upgrade = true
    waiter.holds.extend(wait.of.keys().filter(_ => rng.below(2) == 0))
  }

  waiter
}

fn thing_near(at: Int, count: Size, edit rng: random.Rng) -> Text {
  if rng.below(10) == 0 { "x{rng.below(count)}" } else { "x{at - 4 + rng.below(7)}" }
}

// The receipts are such that some knots are confirmed, some are in part, and some aren't.
pub fn seen_at_random(tasks: [Task], edit rng: random.Rng) -> List<Sighting> {
  tasks.map(each => seen(each, 1 + rng.below(6), rng.below(12)))
}

// Those of a task's awaited things that it could have if only the tasks in `group` kept theirs.
pub fn free_things(waiter: Int, tasks: [Task], group: [Int]) -> List<Name> {
  wait = tasks[waiter].awaits else return []
  rivals = group.filter(at => not (wait.upgrade and at == waiter))
  wait.of.keys().filter(thing => not rivals.any(at => tasks[at].holds.has(thing)))
}

pub fn can_go_on(waiter: Int, tasks: [Task], group: [Int]) -> Bool {
  wait = tasks[waiter].awaits else return true
  free = free_things(waiter, tasks, group).size
  if wait.needs == :any { free > 0 } else { free == wait.of.size }
}

pub fn waits_on(waiter: Task, holder: Task) -> Bool {
  waiter.awaits is some(wait) and wait.of.has_any(holder.holds)
}

fn reaches_all(tasks: [Task], group: [Int], start: Int) -> Bool {
  var reached: List<Int> = [start]
  for done in 0..group.size {
    at = reached.get(done) else break
    reached.append(group.filter(to => not reached.has(to) and waits_on(tasks[at], tasks[to])))
  }

  reached.size == group.size
}

// Whether these tasks all wait on each other, and none of them can go on.
pub fn is_knot(tasks: [Task], group: [Int]) -> Bool {
  not group.is_empty()
    and group.all(at => not can_go_on(at, tasks, group) and reaches_all(tasks, group, at))
}

// Returns what's left of `group` once each task that can go on has done so, and let go.
pub fn still_stuck(tasks: [Task], take group: List<Int>) -> List<Int> {
  while group.find_where(at => can_go_on(at, tasks, group)) is some(found) { group.remove(found) }

  group
}

// Returns every group of tasks that is a knot.
pub fn all_knots(tasks: [Task]) -> List<List<Int>> {
  var groups: List<List<Int>> = [[]]
  for index in 0..tasks.size { groups.append(groups.map(group => group + [index])) }

  groups.filter(group => is_knot(tasks, group))
}

// Returns the tasks that would remain if some were ended, following the words of README.md.
pub fn remaining_without(tasks: [Task], ended: [Int]) -> List<Int> {
  everyone = List.filled_by(tasks.size, at => at)
  free_at_first = everyone.map(at => free_things(at, tasks, everyone))
  var left = everyone.filter(at => not ended.has(at))
  loop {
    next = left.find_where(at => {
      free_things(at, tasks, left) != free_at_first[at] and can_go_on(at, tasks, left)
    })

    left.remove(next else return left)
  }
}
