// The text that operators read.
import ./collector { Service }

pub fn services(known: [Frozen<Service>], now: MonotonicTime) -> Text {
  var text = ""
  for service in known {
    tasks = service.sightings
    waiting = tasks.count(each => each.task.awaits is not none)
    text.add("{service.latest.service}: {tasks.size.with_noun("task", "tasks")}, ")
    text.add("{waiting} waiting, in snapshot {service.latest.seq} {ago(service.heard_at, now)}")
    text.add(if service.latest.after == 0 { ", which quoted no receipt\n" } else { "\n" })
  }

  text
}

fn ago(then: MonotonicTime, now: MonotonicTime) -> Text { "({(now - then).seconds()}s ago)" }
