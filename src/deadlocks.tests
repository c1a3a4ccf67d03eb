import random
import ./samples { seen, task }

// Returns each deadlock's state and tasks, as in "confirmed a b, suspected c d".
fn summary(sightings: [Sighting]) -> Text {
  lines = find(sightings).map(deadlock => {
    names = deadlock.members.map(member => member.task.name).join(" ")
    "{if deadlock.is_confirmed() { "confirmed" } else { "suspected" }} {names}"
  })

  lines.join(", ")
}

fn a(first: Int, after: Int) -> Sighting { seen(task("a holds A awaits all B"), first, after) }
fn b(first: Int, after: Int) -> Sighting { seen(task("b holds B awaits all A"), first, after) }

// This is tied into the knot of a and b, since it shares B.
fn c(first: Int, after: Int) -> Sighting { seen(task("c holds B awaits all A"), first, after) }

test "every task has to be seen again after the last of them was first seen" {
  expect summary([a(1, 0), b(2, 0)]) == "suspected a b"
  expect summary([a(1, 3), b(2, 0)]) == "suspected a b"
  expect summary([a(1, 1), b(2, 2)]) == "suspected a b"
  expect summary([a(1, 2), b(2, 2)]) == "confirmed a b"
}

test "a task that keeps retrying, or has gone quiet, doesn't hide the deadlock around it" {
  expect summary([a(10, 20), b(11, 21), c(22, 19)]) == "confirmed a b"
  expect summary([a(10, 20), b(11, 21), c(22, 22)]) == "confirmed a b"
  expect summary([a(10, 20), b(11, 21), c(1, 2)]) == "confirmed a b"
  expect summary([a(10, 20), b(11, 21), c(1, 11)]) == "confirmed a b c"
}

test "a task that went quiet long ago doesn't keep a later member out of a deadlock" {
  hub = seen(task("a holds A awaits all B D"), 10, 100)
  later = seen(task("d holds D awaits all A"), 90, 100)
  expect summary([hub, b(11, 100), later]) == "confirmed a b d"
  expect summary([hub, b(11, 100), c(1, 2), later]) == "confirmed a b d"
}

test "of two deadlocks that share a task, the one whose evidence ends first is listed" {
  expect summary([a(1, 100), b(90, 100), c(2, 3)]) == "confirmed a c"
  expect summary([a(1, 100), b(2, 80), c(90, 100)]) == "confirmed a b"
}

fn share_a_moment(sightings: [Sighting], group: [Int]) -> Bool {
  group.all(i => group.all(j => sightings[i].first.receipt <= sightings[j].latest.after))
}

// A knot whose waits all existed at one moment has to be inside a single confirmed deadlock. As no
// task is listed twice, it may give way, but only to one whose evidence ends before its own begins.
fn expect_confirmed_whole(sightings: [Sighting], found: [Deadlock], knot: [Int]) {
  overlapping = found.filter(deadlock => {
    deadlock.is_confirmed() and knot.any(at => deadlock.positions.has(at))
  })

  is_whole = overlapping.any(deadlock => knot.all(at => deadlock.positions.has(at)))
  gives_way = overlapping.any(deadlock => deadlock.members.any(member => {
    knot.any(at => member.latest.after < sightings[at].first.receipt)
  }))

  expect is_whole or gives_way
}

test "what is found is a knot, and nothing that could be confirmed or suspected is missed" (
  seed: u32,
) {
  var rng = random.new(seed)
  for _ in 0..10 {
    tasks = samples.random_tasks(edit rng)
    sightings = tasks.map(each => seen(each, 1 + rng.below(6), rng.below(9)))
    knots = samples.all_knots(tasks)
    found = find(sightings)
    var reported = Set<Int>()
    for deadlock in found {
      expect knots.has(deadlock.positions)
      expect deadlock.is_confirmed() == share_a_moment(sightings, deadlock.positions)
      for at in deadlock.positions { expect reported.add(at) }
    }

    for knot in knots {
      expect knot.any(at => reported.has(at))
      if share_a_moment(sightings, knot) { expect_confirmed_whole(sightings, found, knot) }
    }
  }
}

// There are too many groups here to try each one. But any tasks that are stuck have a knot among
// them, so it's enough that none are left once the listed ones are taken away.
test "no deadlock is missed in a crowd" (seed: u32) {
  var rng = random.new(seed)
  tasks = samples.random_crowd(edit rng)
  sightings = samples.seen_at_random(tasks, edit rng)
  var unlisted = all_positions(tasks.size), unconfirmed = copy unlisted
  for deadlock in find(sightings) {
    expect samples.is_knot(tasks, deadlock.positions)
    expect deadlock.is_confirmed() == share_a_moment(sightings, deadlock.positions)
    expect deadlock.positions.all(at => unlisted.has(at))
    unlisted.retain(at => not deadlock.positions.has(at))
    if deadlock.is_confirmed() { unconfirmed.retain(at => not deadlock.positions.has(at)) }
  }

  expect samples.still_stuck(tasks, unlisted) == []
  for moment in sightings.map(each => each.first.receipt) {
    present = unconfirmed.filter(at => {
      sightings[at].first.receipt <= moment and moment <= sightings[at].latest.after
    })

    expect samples.still_stuck(tasks, present) == []
  }
}

// Tasks come and go over a long time here, so many have gone quiet before others are first seen.
test "no member is left out of a confirmed deadlock, whatever came and went around it" (seed: u32) {
  var rng = random.new(seed)
  tasks = samples.random_crowd(edit rng)
  sightings = tasks.map(each => {
    first = 1 + rng.below(30)
    seen(each, first, if rng.below(3) == 0 { first + rng.below(5) } else { 30 + rng.below(3) })
  })

  found = find(sightings)
  for moment in 1..=30 {
    present = all_positions(tasks.size).filter(at => {
      sightings[at].first.receipt <= moment and moment <= sightings[at].latest.after
    })

    for knot in waits.knots(tasks, present) { expect_confirmed_whole(sightings, found, knot) }
  }
}
