// What a root's total means, in terms of the reported tasks alone. Only claims use this.
part of blockers

spec fn is_held(thing: Name, tasks: [Task]) -> Bool {
  any task in tasks { task.holds.has(thing) }
}

// Whether things that nobody holds would satisfy this task's wait.
spec fn could_go_on(task: Task, tasks: [Task]) -> Bool {
  task.awaits is some(wait) and match wait.needs {
    :all => every thing in wait.of { not is_held(thing, tasks) }
    :any => any thing in wait.of { not is_held(thing, tasks) }
  }
}

// A task that could go on blames the unheld things that it awaits, and any other the held ones.
spec fn blames(task: Task, thing: Name, tasks: [Task]) -> Bool {
  is_awaiting(task, thing) and is_held(thing, tasks) != could_go_on(task, tasks)
}

// Some tasks, by their positions, or a thing that nobody holds.
spec type Source = holders(List<Int>) | thing(Name)

spec fn keeps(source: Source, thing: Name, tasks: [Task]) -> Bool {
  match source {
    :holders(group) => any at in group { tasks.get(at) is some(task) and task.holds.has(thing) }
    :thing(name) => name == thing
  }
}

// Whether task `at` blames a thing that `source` keeps, through at most `links` other tasks.
spec fn is_behind(source: Source, at: Int, tasks: [Task], links: Int) -> Bool {
  decreases max(links, 0)

  tasks.get(at) is some(task) and any thing: Name {
    blames(task, thing, tasks)
      and (keeps(source, thing, tasks)
        or links > 0 and any holder in 0..tasks.size {
          tasks[holder].holds.has(thing) and is_behind(source, holder, tasks, links - 1)
        })
  }
}

spec data Steps { count: Int }

spec fn is_delayed(source: Source, at: Int, tasks: [Task]) -> Bool {
  any links: Steps { is_behind(source, at, tasks, links.count) }
}

// This asks about each task once, so it doesn't matter how many paths there are.
spec fn total_of(source: Source, tasks: [Task]) -> Int {
  range_list(0, tasks.size).count(at => is_delayed(source, at, tasks))
}

spec fn is_right(blocker: Blocker, tasks: [Task], found: [Deadlock]) -> Bool {
  match blocker.root {
    :deadlock(at) => found.get(at) is some(deadlock)
      and blocker.delayed == total_of(:holders(deadlock.positions), tasks)
    :running(at, _) => tasks.get(at) is some(task)
      and task.awaits is none
      and blocker.delayed == total_of(:holders([at]), tasks)
    :unheld(thing) =>
      not is_held(thing, tasks) and blocker.delayed == total_of(:thing(thing), tasks)
  }
}

spec fn lists_deadlock(blockers: [Blocker], at: Int) -> Bool {
  any blocker in blockers { blocker.root is :deadlock(position) and position == at }
}

spec fn lists_task(blockers: [Blocker], at: Int) -> Bool {
  any blocker in blockers { blocker.root is :running(position, _) and position == at }
}

spec fn lists_thing(blockers: [Blocker], thing: Name) -> Bool {
  any blocker in blockers { blocker.root is :unheld(name) and name == thing }
}
