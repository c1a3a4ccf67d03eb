// What a root's total means, in terms of the reported tasks alone. Only claims use this.
part of blockers

spec fn is_held(thing: Name, tasks: [Task]) -> Bool {
  any task in tasks { task.holds.has(thing) }
}

// Whether a thing counts as held for the wait of task `at`. An upgrade only waits for other tasks.
spec fn is_held_against(at: Int, thing: Name, tasks: [Task]) -> Bool {
  any holder, task in tasks {
    task.holds.has(thing) and (holder != at or not task.is_upgrading())
  }
}

// Whether things that count as unheld would satisfy the wait of task `at`.
spec fn could_go_on(at: Int, tasks: [Task]) -> Bool {
  tasks.get(at) is some(task) and task.awaits is some(wait) and match wait.needs {
    :all => every thing in wait.of { not is_held_against(at, thing, tasks) }
    :any => any thing in wait.of { not is_held_against(at, thing, tasks) }
  }
}

// A task that could go on blames the unheld things that it awaits, and any other the held ones.
spec fn blames(at: Int, thing: Name, tasks: [Task]) -> Bool {
  tasks.get(at) is some(task)
    and is_awaiting(task, thing)
    and is_held_against(at, thing, tasks) != could_go_on(at, tasks)
}

// Whether the thing's only holder is upgrading, and blames it as an unheld one.
spec fn is_blamed_by_only_holder(thing: Name, tasks: [Task]) -> Bool {
  any at, task in tasks {
    task.holds.has(thing) and not is_held_against(at, thing, tasks) and blames(at, thing, tasks)
  }
}

// Some tasks, by their positions, or a thing that counts as unheld.
spec type Source = holders(List<Int>) | thing(Name)

spec fn keeps(source: Source, thing: Name, tasks: [Task]) -> Bool {
  match source {
    :holders(group) => any at in group { tasks.get(at) is some(task) and task.holds.has(thing) }
    :thing(name) => name == thing
  }
}

// Whether task `at` blames a thing that `source` keeps, through at most `links` other tasks.
spec fn is_behind(source: Source, at: Int, tasks: [Task], links: Int) -> Bool {
  decreases max(links, 0)

  any thing: Name {
    blames(at, thing, tasks)
      and (keeps(source, thing, tasks)
        or links > 0 and any holder in 0..tasks.size {
          tasks[holder].holds.has(thing) and is_behind(source, holder, tasks, links - 1)
        })
  }
}

spec data Steps { count: Int }

spec fn is_delayed(source: Source, at: Int, tasks: [Task]) -> Bool {
  any links: Steps { is_behind(source, at, tasks, links.count) }
}

// This asks about each task once, so it doesn't matter how many paths there are.
spec fn total_of(source: Source, tasks: [Task]) -> Int {
  range_list(0, tasks.size).count(at => is_delayed(source, at, tasks))
}

spec fn is_right(blocker: Blocker, tasks: [Task], found: [Deadlock]) -> Bool {
  match blocker.root {
    :deadlock(at) => found.get(at) is some(deadlock)
      and blocker.delayed == total_of(:holders(deadlock.positions), tasks)
    :running(at, _) => tasks.get(at) is some(task)
      and task.awaits is none
      and blocker.delayed == total_of(:holders([at]), tasks)
    :service(_, folded) => blocker.delayed == total_of(:holders(folded), tasks)
    :unheld(thing) =>
      not is_held(thing, tasks) and blocker.delayed == total_of(:thing(thing), tasks)
    :unshared(thing) =>
      is_blamed_by_only_holder(thing, tasks) and blocker.delayed == total_of(:thing(thing), tasks)
  }
}

spec fn waiting_count(tasks: [Task]) -> Int {
  range_list(0, tasks.size).count(at => tasks.get(at) is some(task) and task.awaits is not none)
}

spec fn is_running_root(at: Int, tasks: [Task]) -> Bool {
  tasks.get(at) is some(task) and task.awaits is none and total_of(:holders([at]), tasks) > 0
}

// Whether `running` has just the running roots, in order.
spec fn are_running_roots(running: [Int], tasks: [Task]) -> Bool {
  (every at in running { is_running_root(at, tasks) })
    and (every at in 0..tasks.size { not is_running_root(at, tasks) or running.has(at) })
    and every j in 0..running.size {
      every i in 0..j { running[i] < running[j] }
    }
}

spec fn is_root_of(service: Text, at: Int, sightings: [Sighting]) -> Bool {
  sightings.get(at) is some(each)
    and each.latest.service == service
    and is_running_root(at, tasks_of(sightings))
}

// Whether `folded` has just the service's running roots among the first `count` tasks, once each.
spec fn are_roots_of(service: Text, folded: [Int], sightings: [Sighting], count: Int) -> Bool {
  folded.size > 0
    and (every at in folded { at < count and is_root_of(service, at, sightings) })
    and (every at in 0..count { not is_root_of(service, at, sightings) or folded.has(at) })
    and every j in 0..folded.size {
      every i in 0..j { folded[i] != folded[j] }
    }
}

spec fn is_grouped(root: Root, sightings: [Sighting], grouping: Grouping) -> Bool {
  match root {
    :running(_, _) => grouping is :by_task
    :service(name, folded) =>
      grouping is :by_service and are_roots_of(name, folded, sightings, sightings.size)
    :deadlock(_) | :unheld(_) | :unshared(_) => true
  }
}

spec fn lists_deadlock(blockers: [Blocker], at: Int) -> Bool {
  any blocker in blockers { blocker.root is :deadlock(position) and position == at }
}

spec fn lists_task(blockers: [Blocker], at: Int, grouping: Grouping) -> Bool {
  any blocker in blockers {
    match grouping {
      :by_task => blocker.root is :running(position, _) and position == at
      :by_service => blocker.root is :service(_, folded) and folded.has(at)
    }
  }
}

spec fn lists_thing(blockers: [Blocker], thing: Name) -> Bool {
  any blocker in blockers { blocker.root is :unheld(name) and name == thing }
}

spec fn lists_unshared(blockers: [Blocker], thing: Name) -> Bool {
  any blocker in blockers { blocker.root is :unshared(name) and name == thing }
}
