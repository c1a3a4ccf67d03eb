import ./samples { task }
import ./snapshot { Counter, Task }

const start = MonotonicTime.distant_past()

fn idle_tasks(service: Str, seq: Counter, count: Size) -> Snapshot {
  Snapshot { service, boot: 1, seq, after: none, tasks: List.filled_by(count, i => task("t{i}")) }
}

fn Collector.offer(edit self, snapshot: Snapshot, now: MonotonicTime = start) -> Text {
  @accept(snapshot, now, Moment.epoch())
}

fn Collector.only_sighting(self) -> Sighting { @list()[0].sightings[0] }

test "the quota refuses growth, and room comes back as services shrink or expire" {
  var state = Collector("run")
  _ = state.offer(idle_tasks("big", 1, 99_998))
  expect state.offer(idle_tasks("small", 1, 1)) fails :full
  _ = state.offer(idle_tasks("small", 1, 0))

  // A full collector still takes updates of the same size.
  _ = state.offer(idle_tasks("big", 2, 99_998))
  expect state.offer(idle_tasks("big", 3, 99_999)) fails :full
  _ = state.offer(idle_tasks("big", 3, 99_997))
  _ = state.offer(idle_tasks("small", 2, 1), start + 1s)

  state.forget_silent(start + 31s, 30s)
  expect state.list().size == 1
  _ = state.offer(idle_tasks("other", 1, 99_997), start + 31s)
  expect state.offer(idle_tasks("last", 1, 0), start + 31s) fails :full
}

fn Collector.refuse(edit self, service: Str, seq: Counter, now: MonotonicTime = start) {
  @add_mark(idle_tasks(service, seq, 1), now)
}

test "a service is outdated until it catches up with its newest refusal, or expires" {
  var state = Collector("run")
  _ = state.offer(idle_tasks("db", 1, 0))
  for seq in [4, 6, 5] { state.refuse("db", seq) }

  _ = state.offer(idle_tasks("db", 5, 0), start + 20s)
  state.forget_spent_marks(start + 40s, 30s)
  expect state.outdated_names() == ["db"]
  _ = state.offer(idle_tasks("db", 6, 0), start + 40s)
  expect state.outdated_names() == []
  state.forget_spent_marks(start + 40s, 30s)
  expect state.marks.count() == 0

  state.refuse("db", 7, start + 70s)
  state.forget_silent(start + 71s, 30s)
  _ = state.offer(idle_tasks("db", 1, 0), start + 71s)
  expect state.outdated_names() == []
}

test "refusals of services that aren't kept are bounded, expire, and never crowd out a kept one's" {
  var state = Collector("run")
  _ = state.offer(idle_tasks("db", 1, 0))
  for at in 0..3_000 { state.refuse("new{at}", 2) }

  state.refuse("db", 2)
  state.forget_spent_marks(start + 30s, 30s)
  expect state.marks.count() == 1_001
  _ = state.offer(idle_tasks("new0", 1, 0), start + 30s)
  state.forget_spent_marks(start + 31s, 30s)
  expect state.marks.count() == 2 and state.outdated_names().sorted() == ["db", "new0"]
}

fn Collector.expired_names(self, now: MonotonicTime) -> List<Text> {
  @expired.recent(now).map(each => each.latest.service)
}

test "an expired service takes no entries, and a refusal doesn't make it forgotten" {
  var state = Collector("run")
  _ = state.offer(idle_tasks("db", 1, 1))
  expired_at = start + 31s
  state.forget_silent(expired_at, 30s)
  _ = state.offer(idle_tasks("big", 1, 99_999), expired_at)
  expect state.offer(idle_tasks("db", 2, 0), expired_at) fails :full
  state.refuse("db", 2, expired_at)
  expect state.expired_names(expired_at + 1h - 1us) == ["db"]
  expect state.expired_names(expired_at + 1h) == []
}

test "services that expire later push out those whose snapshots were accepted first" {
  var state = Collector("run")
  names = List.filled_by(1_200, at => "s{1_200 - at}")
  for at, name in names {
    _ = state.offer(idle_tasks(name, 1, 1), start + 1s * (at / 600))
  }

  state.forget_silent(start + 31s, 30s)
  expect state.expired_names(start + 31s) == names[..600]
  state.forget_silent(start + 32s, 30s)
  expect state.expired_names(start + 32s) == names[200..]
}

const waiter = "a holds x awaits all y z"

fn shop(seq: Counter, tasks: [Task], boot: Counter = 1, after: Text? = none) -> Snapshot {
  Snapshot { service: "shop", boot, seq, after, tasks }
}

test "a wait that persists keeps its first sighting, in whatever order its things are listed" {
  var state = Collector("run")
  expect state.offer(shop(1, [task(waiter)])) == "run-1"
  expect not state.only_sighting().spans(1)
  expect state.offer(shop(5, [task("b"), task("a holds x awaits all z y")], after: "run-1"))
    == "run-2"
  seen = state.only_sighting()
  expect seen.first.seq == 1 and seen.latest.seq == 5 and seen.spans(1) and not seen.spans(2)
}

test "a new cost replaces the old one, but makes no new wait and takes no entry" {
  var state = Collector("run")
  for seq, cost in [1, 50, 7, 1] {
    _ = state.offer(shop(seq, [Task { ..task(waiter), cost }]))
    expect state.only_sighting().task.cost == cost and state.only_sighting().first.seq == 0
    expect state.entries == 5
  }
}

test "any change to a task but its cost starts its sighting again" {
  var retried = task(waiter)
  if edit retried.awaits is some(wait) { wait.id = 2 }
  second = each(
    shop(2, [retried]),
    shop(2, [task("a holds x awaits any y z")]),
    shop(2, [task("a holds x upgrades all y z")]),
    shop(2, [task("a holds x awaits all y")]),
    shop(2, [task("a awaits all y z")]),
    shop(2, [task("b holds x awaits all y z")]),
    shop(2, [task(waiter)], boot: 2),
  )
  var state = Collector("run")
  _ = state.offer(shop(1, [task(waiter)]))
  _ = state.offer(second)
  expect state.only_sighting().first.seq == 2
}

test "a task that was missing from a snapshot starts again" {
  var state = Collector("run")
  _ = state.offer(shop(1, [task(waiter)]))
  _ = state.offer(shop(2, []))
  _ = state.offer(shop(3, [task(waiter)]))
  expect state.only_sighting().first.seq == 3
}

test "a receipt that this run didn't issue shows nothing" {
  var state = Collector("run")
  _ = state.offer(shop(1, [task(waiter)]))
  after = each(
    "old-1",
    "run-2",
    "run--1",
    "run-",
    "1",
    "",
    "run-99999999999999999999",
    "run-01",
    "run-+1",
  )
  _ = state.offer(shop(2, [task(waiter)], after: after))
  expect state.only_sighting().latest.after == 0
}

// The receipt that the shop's only task counts as quoting, with an expiry of 30s.
fn Collector.counted(self, now: MonotonicTime) -> Int {
  @list()[0].sightings_at(now, 30s)[0].latest.after
}

test "receipts stop counting once the highest hasn't risen for longer than the expiry" {
  var state = Collector("run")
  for seq in 1..=3 { _ = state.offer(shop(seq, [task(waiter)])) }

  _ = state.offer(shop(4, [task(waiter)], after: "run-3"))
  _ = state.offer(shop(5, [task(waiter)], after: "run-1"), start + 10s)
  _ = state.offer(shop(6, [task(waiter)], after: "run-2"), start + 20s)
  expect state.counted(start + 30s) == 2 and state.counted(start + 30s + 1us) == 0

  // Neither the same receipt, a restart, a receipt that wasn't issued nor a stale snapshot helps.
  _ = state.offer(shop(1, [task(waiter)], boot: 2, after: "run-99"), start + 40s)
  _ = state.offer(shop(2, [task(waiter)], boot: 2, after: "run-3"), start + 40s)
  expect state.offer(shop(2, [task(waiter)], boot: 2, after: "run-8"), start + 40s) fails :stale(2)
  expect state.counted(start + 40s) == 0

  _ = state.offer(shop(3, [task(waiter)], boot: 2, after: "run-4"), start + 50s)
  expect state.counted(start + 80s) == 4
}

test "a service's longest name may be its own, a task's or a thing's" {
  (text, longest) = each(
    ("a", 4),
    ("abcde holds x", 5),
    ("a holds x abcdef awaits all y", 6),
    ("a holds x awaits any y abcdefg", 7),
  )
  var state = Collector("run")
  _ = state.offer(shop(1, [task(text), task("z")]))
  expect state.sum(service => service.longest_name()) == longest
}
