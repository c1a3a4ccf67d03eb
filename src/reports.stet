// The text that operators read.
import ./collector { Service }

pub fn services(known: [Frozen<Service>], now: MonotonicTime) -> Text {
  var text = ""
  for service in known {
    tasks = service.snapshot.tasks
    waiting = tasks.count(task => task.awaits is not none)
    text.add("{service.snapshot.service}: {tasks.size.with_noun("task", "tasks")}, ")
    text.add("{waiting} waiting, in snapshot {service.snapshot.seq} {ago(service.heard_at, now)}\n")
  }

  text
}

fn ago(then: MonotonicTime, now: MonotonicTime) -> Text { "({(now - then).seconds()}s ago)" }
