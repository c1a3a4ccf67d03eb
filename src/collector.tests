import ./snapshot { Counter, Task }

const start = MonotonicTime.distant_past()

fn idle_tasks(service: Str, seq: Counter, count: Size) -> Snapshot {
  Snapshot { service, boot: 1, seq, tasks: List.filled_by(count, i => Task { name: "t{i}" }) }
}

test "the quota refuses growth, and room comes back as services shrink or expire" {
  var state = Collector {}
  state.accept(idle_tasks("big", 1, 99_998), start)
  expect state.accept(idle_tasks("small", 1, 1), start) fails :full
  state.accept(idle_tasks("small", 1, 0), start)

  // A full collector still takes updates of the same size.
  state.accept(idle_tasks("big", 2, 99_998), start)
  expect state.accept(idle_tasks("big", 3, 99_999), start) fails :full
  state.accept(idle_tasks("big", 3, 99_997), start)
  state.accept(idle_tasks("small", 2, 1), start + 1s)

  state.forget_silent(start + 31s, 30s)
  expect state.list().size == 1
  state.accept(idle_tasks("other", 1, 99_997), start + 31s)
  expect state.accept(idle_tasks("last", 1, 0), start + 31s) fails :full
}
