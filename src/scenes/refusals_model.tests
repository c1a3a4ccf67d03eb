// Compares the warnings of refusals, and the marks in `services`, with a plain model that only
// knows what services were answered.
import random
import server/scenarios { udp_listen_at, wait }
import ../main { with_server }
import ./clients { FewSeeds, ask, fill_quota, numbered, report, send }

with scenarios

// One snapshot's answer, as its service saw it. `era` counts the long waits before it.
data Answered { service: Text, version: (Int, Int), answer: Text, era: Int }

// In these tests, --expiry is two and a half eras.
fn is_recent(each: Answered, era: Int) -> Bool { era - each.era <= 2 }

// A service whose earlier boot is being refused can't say that its tasks have moved on.
fn latest_lower_boot(history: [Answered], era: Int) -> Text? {
  for at, each in reverse history {
    if each.answer != "stale" or not is_recent(each, era) { continue }
    kept = history[..at].last_where(
      one => one.service == each.service and one.answer.starts_with("ok ")
    ) else panic("a snapshot is only stale beside one that was accepted")
    if each.version.0 < kept.version.0 {
      boots = "boot {each.version.0} is lower than boot {kept.version.0}"
      return "warning: a snapshot from {each.service} was refused as stale: {boots}"
    }
  }

  none
}

fn expected_warnings(history: [Answered], era: Int) -> List<Text> {
  recent = history.filter(each => is_recent(each, era))
  var lines = List<Text>()
  if recent.last_where(each => each.answer == "full") is some(full) {
    lines.push("warning: a snapshot from {full.service} was refused as full")
  }

  if recent.last_where(each => each.answer.starts_with("bad ")) is some(bad) {
    lines.push("warning: a snapshot from 127.0.0.1:5555 was refused as bad: {bad.answer[4..]}")
  }

  if latest_lower_boot(history, era) is some(line) { lines.push(line) }
  lines
}

fn expect_refusals_shown(history: [Answered], era: Int) {
  for command in ["blockers 0", "deadlocks", "services"] {
    lines = ask(command).lines().map(line => {
      (before, rest) = line.cut_text(" (")
      before + (rest?.cut_text(" ago)").1 else "")
    })

    warnings = expected_warnings(history, era)
    expect lines.first_items(warnings.size) == warnings
    expect not lines[warnings.size].starts_with("warning:")
    if command != "services" { continue }
    for line in lines[warnings.size..lines.size - 1] {
      own = history.filter(each => line.starts_with("{each.service}:"))
      kept = own.last_where(each => each.answer.starts_with("ok "))
      is_behind = kept is some(latest)
        and own.any(each => each.answer == "full" and each.version > latest.version)
      expect line.ends_with(", but a newer one was refused as full") == is_behind
    }
  }
}

test "every report tells of just the refusals that services were answered with" (seed: FewSeeds) {
  set_time_limit(120s)
  with_server(expiry: "10m", () => {
    var rng = random.new(seed), history = List<Answered>()
    udp_listen_at("mangled", 5555)
    for era in 0..5 {
      // These leave room for 20 entries, and are sent often enough not to expire.
      if era % 2 == 0 { fill_quota(seq: era, entries_each: 4_999) }

      // Each era has services of its own, whose snapshots arrive in any order.
      for _ in 0..rng.below(3) * 5 {
        (service, boot, seq) = ("db{era}.{rng.below(2)}", rng.below(6) / 5, rng.below(6))
        answer = match rng.below(6) {
          0 => send(service, "not a snapshot")
          1 | 2 => report(service, seq, "", boot)
          3 | 4 => report(service, seq, numbered(20, `{"name":"t#"}`), boot)
          else => report("mangled", seq, numbered(2, "\{\"name\":\"t{seq}\"}"))
        }

        history.push(Answered { service, version: (boot, seq), answer, era })
        expect_refusals_shown(history, era)
      }

      wait(4m)
      expect_refusals_shown(history, era + 1)
    }
  })
}

test "every report warns of the latest lower boot, as services' boots rise and fall" (seed: u32) {
  with_server(expiry: "10m", () => {
    var rng = random.new(seed), history = List<Answered>()
    for era in 0..5 {
      for _ in 0..rng.below(3) * 4 {
        (service, boot, seq) = ("db{rng.below(2)}", rng.below(4), rng.below(3))
        answer = report(service, seq, "", boot)
        history.push(Answered { service, version: (boot, seq), answer, era })
        expect_refusals_shown(history, era)
      }

      wait(4m)
      expect_refusals_shown(history, era + 1)
    }
  })
}
