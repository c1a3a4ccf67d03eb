// Why no deadlock is left once every task has been ended or has gone on.
part of victims

spec fn is_kept_from(waiter: Int, thing: Name, group: [Int], tasks: [Task]) -> Bool {
  any at in group {
    tasks.get(at) is some(task)
      and task.holds.has(thing)
      and (at != waiter or not task.is_upgrading())
  }
}

spec fn is_held_up(waiter: Int, group: [Int], tasks: [Task]) -> Bool {
  tasks.get(waiter) is some(task) and task.awaits is some(wait) and match wait.needs {
    :all => any thing in wait.of { is_kept_from(waiter, thing, group, tasks) }
    :any => every thing in wait.of { is_kept_from(waiter, thing, group, tasks) }
  }
}

// Whether none of the tasks at these positions can go on until one of them lets go.
spec fn is_stuck(group: [Int], tasks: [Task]) -> Bool {
  group.size > 0 and every at in group { is_held_up(at, group, tasks) }
}

spec fn turn_of(at: Int, fates: [Fate]) -> Int {
  if fates.get(at) is some(:goes_on(turn)) { turn } else { 0 }
}

// Otherwise the first of the group to go on would have done so while the rest still held on.
proof fn one_is_ended(group: [Int], tasks: [Task], fates: [Fate]) {
  require is_stuck(group, tasks), fates.size == tasks.size
  require every at, fate in fates {
    fate is :ended or (fate is :goes_on(turn) and endings.is_met(at, turn, tasks, fates))
  }

  claim any at in group { fates.get(at) is some(:ended) }

  if group.min_by(at => turn_of(at, fates)) is some(first) {
    prove is_held_up(first, group, tasks)
    prove every at in group { turn_of(first, fates) <= turn_of(at, fates) }
  }
}
