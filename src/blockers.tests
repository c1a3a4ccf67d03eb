import random
import ./deadlocks
import ./samples { seen }
import ./snapshot { Task }

fn root_name(root: Root, tasks: [Task], found: [Deadlock]) -> Text {
  match root {
    :deadlock(at) => found[at].members.map(member => member.task.name).join("+")
    :running(at, _) => tasks[at].name
    :unheld(thing) => thing
  }
}

// Returns each root and its total, as in "a=3" or, for a deadlock, "a+b=2".
fn totals(tasks: [Task]) -> List<Text> {
  sightings = tasks.map(task => seen(task))
  found = deadlocks.find(sightings)
  find(sightings, found).map(each => "{root_name(each.root, tasks, found)}={each.delayed}")
}

fn ranking(texts: [Str]) -> Text { totals(texts.map(text => samples.task(text))).join(" ") }

test "a task counts once, however many paths lead to it" {
  expect ranking([
    "root holds X Y",
    "left holds L awaits all X Y",
    "right holds R awaits any X Y",
    "last awaits all L R X",
  ]) == "root=3"
}

test "a task counts for each root that delays it, and the largest total comes first" {
  expect ranking(["a holds A", "b holds B", "idle holds I", "c awaits all A B", "d awaits all B"])
    == "b=2 a=1"
}

test "a task with a free alternative isn't the holder's fault" {
  expect ranking(["a holds A", "b holds B awaits any A F", "c awaits all B"]) == "F=2"
  expect ranking(["a holds A", "b holds B awaits all A F", "c awaits all B"]) == "a=2"
}

test "a deadlock delays its members and all who are behind them" {
  expect ranking(["a holds A awaits all B", "b holds B awaits all A", "c awaits all A B"])
    == "a+b=3"
}

test "a cycle with a way out is traced to whoever holds that" {
  expect ranking(["a holds A awaits any B C", "b holds B awaits all A", "c holds C"]) == "c=2"
}

fn could_take_what_is_free(task: Task, tasks: [Task]) -> Bool {
  samples.can_go_on(task, tasks, List.filled_by(tasks.size, at => at))
}

// Adds each task that's delayed by one of `group`, until there are no more.
fn with_all_behind(tasks: [Task], take group: List<Task>) -> List<Task> {
  for _ in tasks {
    for task in tasks {
      is_behind = group.any(holder => samples.waits_on(task, holder))
      if is_behind and not could_take_what_is_free(task, tasks) { group.push_unique(task) }
    }
  }

  group
}

test "the totals match a plain model, and every waiting task has a root" (seed: u32) {
  var rng = random.new(seed)
  for _ in 0..10 {
    tasks = samples.random_tasks(edit rng)
    var pileups = Map<Text, List<Task>>()
    for deadlock in deadlocks.find(tasks.map(task => seen(task))) {
      members = deadlock.members.map(member => member.task)
      pileups[members.map(task => task.name).join("+")] = with_all_behind(tasks, members)
    }

    for task in tasks {
      if task.awaits is some(wait) {
        for thing in wait.of {
          if tasks.any(holder => holder.holds.has(thing)) { continue }
          waiters = tasks.filter(each => each.awaits is some(other) and other.of.has(thing))
          ready = waiters.filter(each => could_take_what_is_free(each, tasks))
          pileups[thing] = with_all_behind(tasks, ready)
        }
      } else {
        pileups[task.name] = with_all_behind(tasks, [task]).filter(each => each != task)
      }
    }

    pileups.retain((_, delayed) => not delayed.is_empty())
    expect totals(tasks).sorted()
      == pileups.map((root, delayed) => "{root}={delayed.size}").sorted()
    for task in tasks {
      expect (task.awaits is not none) == pileups.any((_, delayed) => delayed.has(task))
    }
  }
}
