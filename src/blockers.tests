import random
import ./deadlocks
import ./samples { seen }
import ./sighting { Arrival }
import ./snapshot { Task }

fn root_name(root: Root, tasks: [Task], found: [Deadlock]) -> Text {
  match root {
    :deadlock(at) => found[at].members.map(member => member.task.name).join("+")
    :running(at, _) => tasks[at].name
    :service(name, folded) => "{name}({folded.map(at => tasks[at].name).join(",")})"
    :unheld(thing) | :unshared(thing) => thing
  }
}

// Returns each root and its total, as in "a=3", "a+b=2" for a deadlock or "db(a,b)=2" for a
// service.
fn totals(sightings: [Sighting], grouping: Grouping = :by_task) -> List<Text> {
  tasks = sightings.map(each => each.task)
  found = deadlocks.find(sightings)
  find(sightings, found, grouping)
    .map(each => "{root_name(each.root, tasks, found)}={each.delayed}")
}

fn ranking(texts: [Str]) -> Text {
  totals(texts.map(text => seen(samples.task(text)))).join(" ")
}

test "a task counts once, however many paths lead to it" {
  expect ranking([
    "root holds X Y",
    "left holds L awaits all X Y",
    "right holds R awaits any X Y",
    "last awaits all L R X",
  ]) == "root=3"
}

test "a task counts for each root that delays it, and the largest total comes first" {
  expect ranking(["a holds A", "b holds B", "idle holds I", "c awaits all A B", "d awaits all B"])
    == "b=2 a=1"
}

test "a task with a free alternative isn't the holder's fault" {
  expect ranking(["a holds A", "b holds B awaits any A F", "c awaits all B"]) == "F=2"
  expect ranking(["a holds A", "b holds B awaits all A F", "c awaits all B"]) == "a=2"
}

test "a deadlock delays its members and all who are behind them" {
  expect ranking(["a holds A awaits all B", "b holds B awaits all A", "c awaits all A B"])
    == "a+b=3"
}

test "a cycle with a way out is traced to whoever holds that" {
  expect ranking(["a holds A awaits any B C", "b holds B awaits all A", "c holds C"]) == "c=2"
}

test "a task that is tied to a confirmed deadlock, but isn't confirmed, counts once behind it" {
  a = seen(samples.task("a holds A awaits all B"), 1, 2)
  b = seen(samples.task("b holds B awaits all A"), 2, 2)
  retrying = seen(samples.task("c holds B C awaits all A"), 9, 2)
  behind = seen(samples.task("d awaits all A B C"))
  expect totals([a, b, retrying, behind]) == ["a+b=4"]
}

test "a task counts once at the end of 2 to the 200th paths" {
  var texts: List<Text> = ["root holds L0 R0"]
  for level in 0..200 {
    for side in ["L", "R"] {
      texts.push("t{side}{level} holds {side}{level + 1} awaits all L{level} R{level}")
    }
  }

  expect totals(texts.map(text => seen(samples.task(text)))) == ["root=400"]
}

// Adds each of `waiters` that's delayed by one of `group`, until there are no more.
fn with_all_behind(waiters: [Task], take group: List<Task>) -> List<Task> {
  var done = 0
  while group.get(done) is some(holder) {
    for task in waiters.filter(each => samples.waits_on(each, holder)) { group.push_unique(task) }
    done += 1
  }

  group
}

// Returns the tasks that each root delays.
fn model_pileups(tasks: [Task], found: [Deadlock]) -> Map<Text, List<Task>> {
  everyone = List.filled_by(tasks.size, at => at)
  ready = everyone.filter(at => samples.can_go_on(at, tasks, everyone))
  held_up = everyone.filter(at => not ready.has(at)).map(at => tasks[at])
  var pileups = Map<Text, List<Task>>()
  for deadlock in found {
    members = deadlock.members.map(member => member.task)
    pileups[members.map(task => task.name).join("+")] = with_all_behind(held_up, members)
  }

  for at, task in tasks {
    if task.awaits is not none {
      for thing in samples.free_things(at, tasks, everyone) {
        takers = ready.filter(other => samples.free_things(other, tasks, everyone).has(thing))
        pileups[thing] = with_all_behind(held_up, takers.map(taker => tasks[taker]))
      }
    } else {
      pileups[task.name] = with_all_behind(held_up, [task]).filter(each => each != task)
    }
  }

  pileups.retain((_, delayed) => not delayed.is_empty())
  pileups
}

fn compare_with_model(sightings: [Sighting]) {
  tasks = sightings.map(each => each.task)
  pileups = model_pileups(tasks, deadlocks.find(sightings))
  expect totals(sightings).sorted()
    == pileups.map((root, delayed) => "{root}={delayed.size}").sorted()
  for task in tasks {
    expect (task.awaits is not none) == pileups.any((_, delayed) => delayed.has(task))
  }
}

test "the totals match a plain model, and every waiting task has a root" (seed: u32) {
  var rng = random.new(seed)
  for _ in 0..10 {
    tasks = samples.random_tasks(edit rng)
    compare_with_model(tasks.map(task => seen(task)))
    compare_with_model(samples.seen_at_random(tasks, edit rng))
  }
}

test "a crowd's totals match a plain model, with both confirmed and suspected deadlocks" (
  seed: u32,
) {
  var rng = random.new(seed)
  tasks = samples.random_crowd(edit rng)
  compare_with_model(samples.seen_at_random(tasks, edit rng))
}

test "the random crowds have long queues behind both kinds of deadlock" {
  var rng = random.new(1), confirmed = 0, suspected = 0
  for _ in 0..100 {
    tasks = samples.random_crowd(edit rng)
    sightings = samples.seen_at_random(tasks, edit rng)
    found = deadlocks.find(sightings)
    for blocker in find(sightings, found) {
      :deadlock(at) = blocker.root else continue
      if found[at].members.size < 2 or blocker.delayed < found[at].members.size + 8 { continue }
      if found[at].is_confirmed() { confirmed += 1 } else { suspected += 1 }
    }
  }

  expect confirmed > 30 and suspected > 30
}

fn in_service(service: Str, each: Sighting) -> Sighting {
  first = Frozen.of(Arrival { ..each.first.value, service })
  Sighting { task: each.task, first, latest: Frozen.of(Arrival { ..each.latest.value, service }) }
}

// Each task is written with its service, as in "db/a holds X".
fn ranking_by_service(texts: [Str]) -> Text {
  sightings = texts.map(text => {
    (service, task) = text.cut('/')
    in_service(service, seen(samples.task(task else panic("it has no service"))))
  })

  totals(sightings, :by_service).join(" ")
}

test "a task counts once for a service, however many of its running tasks it's behind" {
  expect ranking_by_service(["db/a holds X", "db/b holds X", "web/w awaits all X"]) == "db(a,b)=1"
  expect ranking_by_service([
    "db/a holds A",
    "db/b holds B",
    "web/left holds L awaits all A",
    "web/pool awaits any A B",
    "web/right holds R awaits all B",
    "web/tail awaits all L R",
  ]) == "db(a,b)=4"
}

test "a task isn't folded if it's waiting, or if nobody is delayed by what it holds" {
  expect ranking_by_service([
    "db/a holds A",
    "db/idle holds I",
    "db/spare holds S",
    "db/waiting holds W awaits all A",
    "web/v awaits any S F",
    "web/w awaits all W",
  ]) == "db(a)=2 F=1"
}

// Folds the ranking by task, following the words of README.md.
fn model_by_service(sightings: [Sighting]) -> List<Text> {
  tasks = sightings.map(each => each.task)
  found = deadlocks.find(sightings)
  pileups = model_pileups(tasks, found)
  var cycles = List<(Text, Int)>(), things = List<(Text, Int)>(), folded = Map<Text, List<Text>>()
  for blocker in find(sightings, found) {
    name = root_name(blocker.root, tasks, found)
    match blocker.root {
      :deadlock(_) => cycles.push((name, blocker.delayed))
      :running(at, _) => folded.get_or_insert(sightings[at].latest.service, []).push(name)
      :service(_, _) => panic("a ranking by task has no services")
      :unheld(_) | :unshared(_) => things.push((name, blocker.delayed))
    }
  }

  services = folded.keys().sorted().map(service => {
    behind = tasks.count(task => folded[service].any(root => pileups[root].has(task)))
    ("{service}({folded[service].sorted().join(",")})", Int(behind))
  })

  lines = cycles + services + things
  lines.sorted_by(((_, total)) => -total).map(((name, total)) => "{name}={total}")
}

test "the ranking by service matches a plain folding of the ranking by task" (seed: u32) {
  var rng = random.new(seed)
  for tasks in [samples.random_tasks(edit rng), samples.random_crowd(edit rng)] {
    service_count = 1 + rng.below(4)
    sightings = samples.seen_at_random(tasks, edit rng)
      .map(each => in_service("s{rng.below(service_count)}", each))
      .sorted_by(each => each.label())
    expect totals(sightings, :by_service) == model_by_service(sightings)
  }
}
