import random
import ./deadlocks
import ./samples

fn is_deadlocked(tasks: [Task], group: [Int]) -> Bool {
  not samples.still_stuck(tasks, group).is_empty()
}

fn leaves_deadlock(tasks: [Task], ended: [Int]) -> Bool {
  is_deadlocked(tasks, List.filled_by(tasks.size, at => at).filter(at => not ended.has(at)))
}

fn is_dearer(members: [Sighting], one: Int, other: Int) -> Bool {
  (a, b) = (members[one], members[other])
  if a.task.cost != b.task.cost { return a.task.cost > b.task.cost }
  if a.first.receipt != b.first.receipt { return a.first.receipt < b.first.receipt }
  one < other
}

fn ranked_by(count: Size, is_before: fn(Int, Int) -> Bool) -> List<Int> {
  var ranking = List.filled_by(count, at => at)
  ranking.sort_with(is_before)
  ranking
}

fn not_spared(tasks: [Task], ranking: [Int]) -> List<Int> {
  var spared = List<Int>()
  for at in ranking {
    if not is_deadlocked(tasks, spared + [at]) { spared.push(at) }
  }

  ranking.filter(at => not spared.has(at))
}

fn expected_first_choice(members: [Sighting]) -> List<Int> {
  tasks = members.map(member => member.task)
  ranking = ranked_by(tasks.size, (one, other) => is_dearer(members, one, other))
  others = not_spared(tasks, ranking)
  total = others.sum(at => tasks[at].cost)
  for at in reverse ranking {
    if tasks[at].cost <= total and not leaves_deadlock(tasks, [at]) { return [at] }
  }

  others.sorted()
}

fn times_awaited(holder: Task, tasks: [Task]) -> Int {
  tasks.sum(task => if task.awaits is some(wait) {
    wait.of.intersection(holder.holds).size
  } else {
    0
  })
}

fn expected_second_choice(members: [Sighting]) -> List<Int> {
  tasks = members.map(member => member.task)
  loads = tasks.map(task => times_awaited(task, tasks))
  ranking = ranked_by(tasks.size, (one, other) => {
    lead = tasks[one].cost * loads[other] - tasks[other].cost * loads[one]
    lead > 0 or (lead == 0 and is_dearer(members, one, other))
  })

  not_spared(tasks, ranking).sorted()
}

// The slow model, which follows the words of README.md.
fn expected_victims(members: [Sighting]) -> List<Int> {
  (first, second) = (expected_first_choice(members), expected_second_choice(members))
  saving = first.sum(at => members[at].task.cost) - second.sum(at => members[at].task.cost)
  if saving > 0 { second } else { first }
}

// Costs are drawn from a small range, so that ties are common, between members and with totals.
fn expect_right_victims(world: [Task], edit rng: random.Rng) {
  highest = 1 + rng.below(5)
  priced = world.map(task => Task { ..task, cost: 1 + rng.below(highest) })
  is_settled = rng.below(3) > 0
  sightings = if is_settled {
    priced.map(task => samples.seen(task, 1 + rng.below(3), 3))
  } else {
    samples.seen_at_random(priced, edit rng)
  }

  for deadlock in deadlocks.find(sightings) {
    choice = choose(deadlock)
    expect (choice is not none) == deadlock.is_confirmed()
    ended = choice else continue
    tasks = deadlock.members.map(member => member.task)
    expect not leaves_deadlock(tasks, ended)
    for spared in ended {
      expect leaves_deadlock(tasks, ended.filter(at => at != spared))
    }

    expect ended == expected_victims(deadlock.members)
  }
}

test "the victims are the model's, they're enough, and none of them could be spared" (seed: u32) {
  var rng = random.new(seed)
  for _ in 0..30 {
    expect_right_victims(samples.random_tasks(edit rng), edit rng)
  }
}

test "the victims in a crowd are the model's, and are enough with none to spare" (seed: u32) {
  var rng = random.new(seed)
  expect_right_victims(samples.random_crowd(edit rng), edit rng)
}

test "the victims are the model's when tasks are alike, or differ only in their kind of wait" (
  seed: u32,
) {
  var rng = random.new(seed)
  for _ in 0..10 {
    world = samples.random_tasks(edit rng)
    var twins = copy world
    for edit twin in twins {
      twin.name = "{twin.name}b"
      if edit twin.awaits is some(wait) {
        if rng.below(3) == 0 { wait.upgrade = not wait.upgrade }
        if rng.below(3) == 0 { wait.needs = :any }
      }
    }

    expect_right_victims(world + twins, edit rng)
  }
}

// One whole crowd has to be ended, so the cheapest choice is known without any ranking.
test "of two crowds that await each other's lock, the cheaper is ended" (seed: u32) {
  var rng = random.new(seed), sightings = List<Sighting>(), totals = List<Int>()
  highest = [1, 50, 1_000_000_000][rng.below(3)]
  for (held, awaited) in [("p", "q"), ("q", "p")] {
    (count, cost, first) = (1 + rng.below(40), 1 + rng.below(highest), 1 + rng.below(2))
    totals.push(count * cost)
    for at in 0..count {
      task = Task { ..samples.task("{held}{at} holds {held} awaits all {awaited}"), cost }
      sightings.push(samples.seen(task, first, 2))
    }
  }

  ended = choose(deadlocks.find(sightings)[0]) else panic("it's confirmed")
  expect ended.sum(at => sightings[at].task.cost) == totals.min()
}

test "three readers are spared if ending both hubs is cheaper, though each hub is dearer" {
  hubs = ["h0 holds p0 awaits all x", "h1 holds p1 awaits all x"]
  readers = List.filled_by(3, at => "r{at} holds x awaits all p0 p1")
  tasks = hubs.map(text => Task { ..samples.task(text), cost: 4 })
    + readers.map(text => Task { ..samples.task(text), cost: 3 })

  expect choose(deadlocks.find(tasks.map(task => samples.seen(task, 1, 1)))[0]) == [0, 1]
}

test "the choice can still cost far more than the cheapest possible" {
  hubs = List.filled_by(2, at => "h{at} holds p awaits all x")
  readers = List.filled_by(50, at => "r{at} holds x awaits any p x")
  tasks = (hubs + readers).map(text => samples.task(text))

  expect not leaves_deadlock(tasks, [0, 1])
  expect choose(deadlocks.find(tasks.map(task => samples.seen(task, 1, 1)))[0])?.size == 50
}
