import random
import ./deadlocks
import ./samples

fn is_deadlocked(tasks: [Task], group: [Int]) -> Bool {
  not samples.still_stuck(tasks, group).is_empty()
}

fn leaves_deadlock(tasks: [Task], ended: [Int]) -> Bool {
  is_deadlocked(tasks, List.filled_by(tasks.size, at => at).filter(at => not ended.has(at)))
}

fn is_dearer(members: [Sighting], one: Int, other: Int) -> Bool {
  (a, b) = (members[one], members[other])
  if a.task.cost != b.task.cost { return a.task.cost > b.task.cost }
  if a.first.receipt != b.first.receipt { return a.first.receipt < b.first.receipt }
  one < other
}

// The slow model, which follows the words of README.md.
fn expected_victims(members: [Sighting]) -> List<Int> {
  tasks = members.map(member => member.task)
  var ranking = List.filled_by(tasks.size, at => at), spared = List<Int>()
  ranking.sort_with((one, other) => is_dearer(members, one, other))
  for at in ranking {
    if not is_deadlocked(tasks, spared + [at]) { spared.push(at) }
  }

  others = ranking.filter(at => not spared.has(at))
  total = others.sum(at => tasks[at].cost)
  for at in reverse ranking {
    if tasks[at].cost <= total and not leaves_deadlock(tasks, [at]) { return [at] }
  }

  others.sorted()
}

// Costs are drawn from a small range, so that ties are common, between members and with totals.
fn expect_right_victims(world: [Task], edit rng: random.Rng) {
  highest = 1 + rng.below(5)
  priced = world.map(task => Task { ..task, cost: 1 + rng.below(highest) })
  is_settled = rng.below(3) > 0
  sightings = if is_settled {
    priced.map(task => samples.seen(task, 1 + rng.below(3), 3))
  } else {
    samples.seen_at_random(priced, edit rng)
  }

  for deadlock in deadlocks.find(sightings) {
    choice = choose(deadlock)
    expect (choice is not none) == deadlock.is_confirmed()
    ended = choice else continue
    tasks = deadlock.members.map(member => member.task)
    expect not leaves_deadlock(tasks, ended)
    for spared in ended {
      expect leaves_deadlock(tasks, ended.filter(at => at != spared))
    }

    expect ended == expected_victims(deadlock.members)
  }
}

test "the victims are the model's, they're enough, and none of them could be spared" (seed: u32) {
  var rng = random.new(seed)
  for _ in 0..30 {
    expect_right_victims(samples.random_tasks(edit rng), edit rng)
  }
}

test "that also holds in a crowd" (seed: u32) {
  var rng = random.new(seed)
  expect_right_victims(samples.random_crowd(edit rng), edit rng)
}

test "that also holds when many tasks are alike, or differ only in their kind of wait" (seed: u32) {
  var rng = random.new(seed)
  for _ in 0..10 {
    world = samples.random_tasks(edit rng)
    var twins = copy world
    for edit twin in twins {
      twin.name = "{twin.name}b"
      if edit twin.awaits is some(wait) {
        if rng.below(3) == 0 { wait.upgrade = not wait.upgrade }
        if rng.below(3) == 0 { wait.needs = :any }
      }
    }

    expect_right_victims(world + twins, edit rng)
  }
}

test "the choice isn't always the cheapest possible" {
  hubs = ["h0 holds p0 awaits all x", "h1 holds p1 awaits all x"]
  readers = List.filled_by(3, at => "r{at} holds x awaits all p0 p1")
  tasks = hubs.map(text => Task { ..samples.task(text), cost: 4 })
    + readers.map(text => Task { ..samples.task(text), cost: 3 })

  // Ending both hubs would cost 8, and not 9.
  expect choose(deadlocks.find(tasks.map(task => samples.seen(task, 1, 1)))[0]) == [2, 3, 4]
}
