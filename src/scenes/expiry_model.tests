// Compares what reports say of kept and expired services with a plain model, over hours of services
// that come and go.
import random
import server/scenarios { wait }
import ../main { with_server }
import ./clients { FewSeeds, ask, numbered, report }

with scenarios

// A service's latest accepted snapshot, as the service saw it.
data Heard { service: Text, seq: Int, task_count: Size, at: MonotonicTime }

fn Heard.age(self) -> Duration { Clock.monotonic() - @at }

fn Heard.source(self) -> Text { "in snapshot {@seq} ({@age().seconds()}s ago)" }

fn Heard.as_expired(self) -> Text {
  "expired with {Int(@task_count).with_noun("task", "tasks")}, {@source()}"
}

fn Heard.as_kept(self) -> Text {
  count = Int(@task_count).with_noun("task", "tasks")
  "{count}, 0 waiting, {@source()}, which quoted no receipt"
}

// `heard` is in the order that the snapshots were accepted.
fn expect_accounted_for(heard: [Heard], expiry: Duration) {
  kept = heard.filter(each => each.age() <= expiry)
  expired = heard.filter(each => each.task_count > 0 and expiry < each.age() < expiry + 1h)
  var warning = ""
  if expired.last() is some(last) {
    others = if expired.size > 1 { ", and so did {expired.size - 1} more" } else { "" }
    warning = "warning: {last.service} {last.as_expired()}{others}\n"
  }

  for command in ["blockers", "blockers by service 0", "deadlocks", "victims"] {
    expect ask(command) == "{warning}end\n"
  }

  expect ask("without x/t") == "{warning}no such task x/t\nwould go on: 0 of 0 waiting\nend\n"
  lines = kept.map(each => "{each.service}: {each.as_kept()}\n").sorted()
    + expired.map(each => "{each.service}: {each.as_expired()}\n").sorted()
  expect ask("services") == "{warning}{lines.join("")}end\n"
}

// Waits until the next whole `step`, counting from `began`.
fn wait_for_next(step: Duration, began: MonotonicTime) {
  wait(step - Duration.from_ms((Clock.monotonic() - began).ms() % step.ms()))
}

test "no service's tasks drop out of the reports unannounced, however it comes and goes" (
  seed: FewSeeds,
) {
  set_time_limit(120s)

  // Steps begin on the second, so that no age changes during one. Long waits end on the minute, so
  // that no report falls between a service's expiry and the check for it.
  expiry = if seed % 3 == 0 { 1h + 90s } else { 90s }
  with_server(expiry: "{expiry.seconds()}s", () => {
    var rng = random.new(seed), heard = List<Heard>()
    began = Clock.monotonic()
    for _ in 0..12 {
      for _ in 0..rng.below(4) {
        wait_for_next(1s, began)
        (service, seq, task_count) = ("s{rng.below(6)}", rng.below(4), rng.below(3))
        at = Clock.monotonic()
        if report(service, seq, numbered(task_count, `{"name":"t#"}`)).starts_with("ok ") {
          heard.retain(each => each.service != service)
          heard.push(Heard { service, seq, task_count, at })
        }

        expect_accounted_for(heard, expiry)
      }

      for _ in 0..rng.below(4) {
        wait(1m * rng.below(14))
        wait_for_next(1m, began)
        expect_accounted_for(heard, expiry)
      }
    }
  })
}
