import random
import ./samples

fn knots_of(tasks: [Task]) -> List<List<Int>> { knots(tasks, all_positions(tasks.size)).sorted() }

// Returns the names in each knot, as in "a b, c d".
fn named_knots(texts: [Str]) -> Text {
  tasks = texts.map(text => samples.task(text))
  knots_of(tasks).map(knot => knot.map(index => tasks[index].name).join(" ")).join(", ")
}

const a_for_b = "a holds A awaits all B"
const b_for_a = "b holds B awaits all A"

expect named_knots([]) == ""
expect named_knots([a_for_b, "b holds B"]) == ""
expect named_knots([a_for_b, b_for_a]) == "a b"
expect named_knots(["a holds A awaits all A"]) == "a"

test "a task that only waits behind a knot isn't in it" {
  expect named_knots([a_for_b, b_for_a, "c holds C awaits all A", "d awaits all C"]) == "a b"
}

test "an alternative that is free, or that will be, breaks the cycle" {
  a = "a holds A awaits any B C"
  expect named_knots([a, b_for_a]) == ""
  expect named_knots([a, b_for_a, "c holds C"]) == ""
  expect named_knots([a, b_for_a, "c holds C awaits all D", "d holds D"]) == ""
  expect named_knots([a, b_for_a, "c holds C awaits all A"]) == "a b c"
}

test "a free thing doesn't help a task that needs all, nor does one reader's letting go" {
  expect named_knots(["a holds A awaits all B C", b_for_a]) == "a b"
  expect named_knots([a_for_b, b_for_a, "reader holds B"]) == "a b"
}

test "a cycle behind a knot is one itself only if it would outlast that knot" {
  d = "d holds D awaits all C"
  expect named_knots([a_for_b, b_for_a, "c holds C awaits all D A", d]) == "a b, c d"
  expect named_knots([a_for_b, b_for_a, "c holds C awaits any D A", d]) == "a b"
}

test "an upgrade waits for the other holders, but not for its own task" {
  a = "a holds A upgrades all A"
  expect named_knots([a]) == ""
  expect named_knots([a, "b holds A"]) == ""
  expect named_knots([a, "b holds A upgrades all A", "c awaits all A"]) == "a b"
  expect named_knots([a, "b holds A awaits all A"]) == "a b"
  expect named_knots([a, "b holds A B awaits all B"]) == "b"
}

test "the knots are the largest groups that the model finds" (seed: u32) {
  var rng = random.new(seed)
  for _ in 0..10 {
    tasks = samples.random_tasks(edit rng)
    all = samples.all_knots(tasks)
    largest =
      all.filter(knot => not all.any(other => other.size > knot.size and other.has(knot[0])))
    expect knots_of(tasks) == largest.sorted()
  }
}
