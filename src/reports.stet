// The text that operators read.
import ./blockers { Grouping }
import ./collector { Service }
import ./deadlocks { Deadlock }
import ./endings
import ./expiries { Expired }
import ./sighting { Arrival, Sighting }
import ./victims
import ./warnings { Warnings }

// What the server knew when an operator asked.
pub data View {
  services: List<Frozen<Service>>,
  outdated: List<Text>,  // the services that have had a newer snapshot refused as full
  refusal_warnings: Warnings,
  expired: List<Expired>,  // in the order that their snapshots were accepted
  now: MonotonicTime,
  expiry: Duration,
}

pub fn list_warnings(view: View) -> Text {
  (now, recent) = (view.now, view.refusal_warnings)
  var text = ""
  if recent.full is some(full) {
    text.add("warning: a snapshot from {full.service} was refused as full {ago(full.at, now)}\n")
  }

  if recent.bad is some(bad) {
    text.add("warning: a snapshot from {bad.sender} was refused as bad {ago(bad.at, now)}: ")
    text.add("{bad.reason}\n")
  }

  if recent.stale is some(stale) {
    text.add("warning: a snapshot from {stale.service} was refused as stale {ago(stale.at, now)}: ")
    text.add("boot {stale.boot} is lower than boot {stale.kept_boot}\n")
  }

  if view.expired.last() is some(last) {
    text.add("warning: {last.latest.service} {describe_expiry(last, now)}")
    if view.expired.size > 1 { text.add(", and so did {view.expired.size - 1} more") }
    text.add("\n")
  }

  text
}

fn describe_expiry(expired: Expired, now: MonotonicTime) -> Text {
  tasks = with_noun(expired.task_count, "task")
  "expired with {tasks}, in snapshot {expired.latest.seq} {ago(expired.heard_at, now)}"
}

pub fn list_services(view: View) -> Text {
  (now, outdated) = (view.now, Set.of(view.outdated))
  var text = ""
  for service in view.services {
    tasks = service.sightings
    waiting = tasks.count(each => each.task.awaits is not none)
    text.add("{service.latest.service}: {with_noun(tasks.size, "task")}, ")
    text.add("{waiting} waiting, in snapshot {service.latest.seq} {ago(service.heard_at, now)}")
    if service.quoted_receipt(now, view.expiry) == 0 { text.add(", which quoted no receipt") }
    if outdated.has(service.latest.service) { text.add(", but a newer one was refused as full") }
    text.add("\n")
  }

  for each in view.expired.sorted_by(each => each.latest.service[..]) {
    text.add("{each.latest.service}: {describe_expiry(each, now)}\n")
  }

  text
}

// As in "1 task" or "2000 tasks". Scripts read these too, so unlike Int.with_noun it has no commas.
fn with_noun(count: Size, noun: Str) -> Text {
  if count == 1 { "1 {noun}" } else { "{count} {noun}s" }
}

fn ago(then: MonotonicTime, now: MonotonicTime) -> Text { "({(now - then).seconds()}s ago)" }

// The result is in order of service, and then of task.
fn all_sightings(view: View) -> List<Sighting> {
  view.services.flat_map(service => service.sightings_at(view.now, view.expiry))
}

pub fn list_blockers(view: View, grouping: Grouping, limit: Size?) -> Text {
  blocker_lines(all_sightings(view), grouping, limit)
}

fn blocker_lines(sightings: [Sighting], grouping: Grouping, limit: Size?) -> Text {
  found = deadlocks.find(sightings)
  ranked = blockers.find(sightings, found, grouping)
  shown = ranked.first_items(limit else ranked.size)
  var text = ""
  for blocker in shown {
    root = match blocker.root {
      :deadlock(at) => title(found[at])
      :running(at, awaited) => "task {sightings[at].label()}, which holds {awaited.join(" ")}"
      :service(name, folded) => "service {name} ({with_noun(folded.size, "running task")})"
      :unheld(thing) => "thing {thing}, which nobody reports holding"
      :unshared(thing) => "thing {thing}, which nobody else reports holding"
    }

    text.add("{blocker.delayed} delayed by {root}\n")
  }

  if shown.size < ranked.size { text.add("and {ranked.size - shown.size} more\n") }
  text
}

pub fn list_deadlocks(view: View) -> Text {
  deadlocks.find(all_sightings(view)).map(deadlock => evidence(deadlock)).join("")
}

pub fn list_victims(view: View) -> Text {
  found = deadlocks.find(all_sightings(view))
  found.map(deadlock => "{title(deadlock)}: {advice(deadlock)}\n").join("")
}

fn advice(deadlock: Deadlock) -> Text {
  chosen = victims.choose(deadlock) else return "end nothing yet"
  cost = chosen.sum(at => deadlock.members[at].task.cost)
  "for a cost of {cost}, end {chosen.map(at => deadlock.members[at].label()).join(" ")}"
}

// What would follow if the tasks with these labels were ended.
pub fn list_without(view: View, labels: Set<Text>) -> Text {
  sightings = all_sightings(view)
  var named = Map<Text, Int>(), text = ""
  for at, each in sightings {
    label = each.label()
    if labels.has(label) { named[label] = at }
  }

  for label in labels {
    if not named.has(label) { text.add("no such task {label}\n") }
  }

  fates = endings.fates(sightings.map(each => each.task), named.values())
  var remaining = List<Sighting>()
  for at, each in take sightings {
    if fates[at] is :remains { remaining.push(each) }
  }

  going_on = fates.count(fate => fate is :goes_on(_))
  still_waiting = remaining.count(each => each.task.awaits is not none)
  text.add("would go on: {going_on} of {going_on + still_waiting} waiting\n")
  text + blocker_lines(remaining, :by_task, none)
}

// A deadlock is named after its first member, so it keeps its name from one report to the next.
fn title(deadlock: Deadlock) -> Text {
  state = if deadlock.is_confirmed() { "confirmed" } else { "suspected" }
  "{state} deadlock {deadlock.members[0].label()} ({with_noun(deadlock.members.size, "task")})"
}

// Each member's wait and when it was seen, and then which members hold each thing that they await.
fn evidence(deadlock: Deadlock) -> Text {
  var text = "{title(deadlock)}\n", holders = Map<Text, List<Text>>()
  round_end = deadlock.first_round_end()
  for member in deadlock.members {
    wait = member.task.awaits else panic("a deadlock's members all wait")
    things = wait.of.keys().sorted()
    text.add("  {member.label()} awaits {wait.needs} of {things.join(" ")} ")
    text.add(if wait.upgrade { "(wait {wait.id}, upgrade)\n" } else { "(wait {wait.id})\n" })
    text.add("    first seen in {describe(member.first.value)}\n")
    if member.spans(round_end) {
      text.add("    seen again in {describe(member.latest.value)}\n")
    } else {
      text.add("    not yet seen in a second round\n")
    }

    for thing in things { holders[thing] = [] }
  }

  for member in deadlock.members {
    for thing in member.task.holds {
      if edit holders.get(thing) is some(labels) { labels.push(member.label()) }
    }
  }

  for thing, labels in holders {
    if not labels.is_empty() { text.add("  {thing} is held by {labels.join(" ")}\n") }
  }

  text
}

fn describe(arrival: Arrival) -> Text {
  after = if arrival.after == 0 { "" } else { ", taken after receipt {arrival.after}" }
  "snapshot {arrival.seq} (receipt {arrival.receipt} at {arrival.time}{after})"
}
