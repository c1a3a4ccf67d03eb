import random
import ./samples

// The JSON that a service would send, with every field that has a value.
pub fn encode(sent: Snapshot) -> Text {
  Snapshot { service, boot, seq, after, tasks } = sent
  listed = tasks.map(task => {
    Task { name, holds, awaits, cost } = task
    SentTask { name, holds, awaits, cost }
  })

  json.encode(SentSnapshot { service, boot, seq, after, tasks: some(some(listed)) })
}

fn with_tasks(tasks: Str) -> Text {
  `{"service":"shop","boot":1,"seq":2,"tasks":[` + tasks + "]}"
}

test "a snapshot says what each task holds and awaits" {
  text = with_tasks(`{"name":"a","holds":["x"],"awaits":{"id":7,"needs":"any","of":["y","z"]}}`)
  awaits = Wait { id: 7, needs: :any, of: Set.of<Name>(["z", "y"]) }
  task = Task { name: "a", holds: Set.of<Name>(["x"]), awaits, cost: 1 }
  expect parse(text) == Snapshot { service: "shop", boot: 1, seq: 2, after: none, tasks: [task] }
}

test "one bad task spoils the snapshot" {
  tasks = each(
    `{"name":"a"},{"name":"a"}`,
    `{"name":"a","holds":["x","x"]}`,
    `{"name":"a","awaits":{"id":1,"needs":"all","of":["x","x"]}}`,
    `{"name":""}`,
    `{"name":"a b"}`,
    `{"name":"a","holds":["\u001b[2J"]}`,
    `{"name":"a","await":{"id":1,"needs":"all","of":["x"]}}`,
    `{"name":"a","awaits":{"needs":"all","of":["x"]}}`,
    `{"name":"a","awaits":{"id":-1,"needs":"all","of":["x"]}}`,
    `{"name":"a","awaits":{"id":1,"needs":"most","of":["x"]}}`,
    `{"name":"a","awaits":{"id":1,"needs":"any","of":[]}}`,
  )
  expect parse(with_tasks(tasks)) fails Invalid { .. }
}

fn with_upgrade(flag: Str) -> Text {
  with_tasks(`{"name":"a","awaits":{"id":1,"needs":"all","of":["x"],"upgrade":` + flag + "}}")
}

test "an upgrade is true or false, and nothing else" {
  expect parse(with_upgrade("true")).tasks[0].awaits?.upgrade == true
  expect parse(with_upgrade("false")).tasks[0].awaits?.upgrade == false
  expect parse(with_upgrade(each("null", "1", "0", `"true"`, "[]"))) fails Invalid { .. }
}

fn with_cost(cost: Str) -> Text { with_tasks(`{"name":"a","cost":` + cost + "}") }

test "a cost is a whole number from 1 to 1,000,000,000, and 1 if it's left out" {
  expect parse(with_tasks(`{"name":"a"}`)).tasks[0].cost == 1
  for cost in [1, 1_000_000_000] { expect parse(with_cost("{cost}")).tasks[0].cost == cost }

  bad = each("0", "-1", "1.5", "1000000001", "18446744073709551617", "null", "true", `"2"`, "[2]")
  expect parse(with_cost(bad)) fails Invalid { .. }
}

test "a name has at most 200 characters" {
  expect parse(with_tasks("\{\"name\":\"{"a".repeat(200)}\"}")).tasks.size == 1
  expect parse(with_tasks("\{\"name\":\"{"a".repeat(201)}\"}")) fails Invalid { .. }
}

expect parse(with_tasks("").replace("shop", "shop/1")) fails Invalid { .. }

// Returns the text once for each value in it, at any depth, with that value replaced by null. Each
// comes with the text that leads up to the value.
fn with_each_value_null(text: Str) -> List<(Text, Text)> {
  var found = List<(Text, Text)>()
  for start in 1..text.size {
    if text[start - 1] is not (':' | '[' | ',') { continue }
    for end in start + 1..text.size {
      if text[end] is (',' | ']' | '}')
          and json.try_decode<json.Tree>(text[start..end]) is not none {
        found.push((text[..start], "{text[..start]}null{text[end..]}"))
      }
    }
  }

  found
}

test "null means none for after and awaits, empty for tasks and holds, and is bad elsewhere" (
  seed: u32,
) {
  var rng = random.new(seed)
  tasks = samples.random_tasks(edit rng)
  sent = Snapshot { service: "shop", boot: 1, seq: 2, after: "r", tasks: tasks.first_items(3) }
  for (before, text) in with_each_value_null(encode(sent)) {
    var meant = copy sent
    task = before.count(`"name"`) - 1
    match before.last_bytes(8) {
      `"after":` => meant.after = none
      `"tasks":` => meant.tasks = []
      `"holds":` => meant.tasks[task].holds = Set()
      `awaits":` => meant.tasks[task].awaits = none
      else => {
        expect parse(text) fails Invalid { .. }
        continue
      }
    }

    expect parse(text) == meant
  }
}

test "a snapshot that was cut short is refused" {
  text = with_tasks(`{"name":"a","holds":["x"]}`)
  for size in 0..text.size { expect parse(text[..size]) fails Invalid { .. } }
}
