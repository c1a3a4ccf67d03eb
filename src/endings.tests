import random
import ./samples

// Ends the first task, and returns the names of those that would go on, as in "b c".
fn freed_by_first(texts: [Str]) -> Text {
  tasks = texts.map(text => samples.task(text))
  found = fates(tasks, [0])
  freed = all_positions(tasks.size).filter(at => found[at] is :goes_on(_))
  freed.map(at => tasks[at].name).join(" ")
}

test "a task that goes on frees others, but a running one keeps what it holds" {
  expect freed_by_first(["a holds x", "b awaits all y", "c holds y awaits all x"]) == "b c"
  expect freed_by_first(["a holds x", "b holds y", "c awaits all x y", "d awaits any x y"]) == "d"
  expect freed_by_first(["a holds x", "b holds x", "c awaits any x"]) == ""
}

test "a task goes on only once something that it awaits has become unheld" {
  expect freed_by_first(["a holds x", "b holds y awaits all dns", "c awaits all x y"]) == ""
  expect freed_by_first(["a holds x", "b awaits all x dns", "c awaits any x dns"]) == "b c"
}

test "a thing becomes unheld for an upgrade when its last other holder lets go" {
  b = "b holds row upgrades all row"
  expect freed_by_first(["a holds row", b, "c awaits all row"]) == "b c"
  expect freed_by_first(["a holds row", b, "c holds row upgrades all row"]) == ""
  expect freed_by_first(["a holds row", "b holds row awaits all row"]) == ""
  expect freed_by_first(["a holds x", b]) == ""
  expect freed_by_first(["a holds x", "b holds row upgrades all row x"]) == "b"
}

fn expect_as_model(tasks: [Task], edit rng: random.Rng) {
  ended = List.filled_by(rng.below(3 + tasks.size / 4), _ => rng.below(tasks.size))
  remaining = samples.remaining_without(tasks, ended)
  for at, fate in fates(tasks, ended) {
    expect (fate is :ended) == ended.has(at)
    expect (fate is :remains) == remaining.has(at)
  }
}

test "the tasks that go on are those that the model finds, even if one is ended twice" (seed: u32) {
  var rng = random.new(seed)
  for _ in 0..10 { expect_as_model(samples.random_tasks(edit rng), edit rng) }

  expect_as_model(samples.random_crowd(edit rng), edit rng)
}
