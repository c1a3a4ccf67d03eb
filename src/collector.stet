// Keeps each service's latest tasks, and how long each of them has been as it is.
part proofs/evidence

import shared_state { SharedState, Table, Visitor }
import ./expiries { Expired, Expiries }
import ./marks { Marks }
import ./sighting { Arrival, Sighting, tasks_of }
import ./snapshot { Counter, Snapshot, Task, Version, have_distinct_names, is_same_but_for_cost }

// The quota, which bounds both memory and the time that a report takes.
const max_entries = 100_000

pub shared port Shared = SharedState<Collector>

// The highest receipt that a service has quoted, in any boot, and when it first did so.
data Quote { receipt: Int, since: MonotonicTime }

pub type Service {
  pub readonly latest: Frozen<Arrival>,
  pub readonly heard_at: MonotonicTime,
  pub readonly sightings: List<Sighting>,  // as reported, so a report has to use `sightings_at`
  pub readonly entries: Size,
  highest: Quote,
}
  // No task is listed twice, and they all come from one snapshot.
  claim have_distinct_names(tasks_of(@sightings))
  claim every each in @sightings { identical(each.latest, @latest) }
  claim @entries == entries_for(tasks_of(@sightings))

// The receipt that the latest snapshot counts as quoting, or 0. A service that gets no more answers
// keeps quoting an old one, and its deadlock would then outrank every newer one for good.
pub fn Service.quoted_receipt(self, now: MonotonicTime, expiry: Duration) -> Int {
  if now - @highest.since > expiry { 0 } else { @latest.after }
}

// The service's sightings, as they count at this time.
pub fn Service.sightings_at(self, now: MonotonicTime, expiry: Duration) -> List<Sighting> {
  // The quoted receipt stops counting exactly when the highest hasn't risen for longer than
  // `expiry`, and nothing else changes.
  spec has_lapsed = now - @highest.since > expiry
  claim result.size == @sightings.size
  claim every at, each in result {
    identical(each.task, @sightings[at].task)
      and each.first == @sightings[at].first
      and each.latest.value
        == if has_lapsed { Arrival { ..@latest.value, after: 0 } } else { @latest.value }
  }

  after = @quoted_receipt(now, expiry)
  if after == @latest.after { return @sightings }
  latest = Frozen.of(Arrival { ..@latest.value, after })
  @sightings.map(each => Sighting { ..each, latest })
}

// The size of the longest name of the service, its tasks and their things.
pub fn Service.longest_name(self) -> Size {
  var longest = @latest.service.size
  for each in @sightings {
    longest = max(longest, each.task.name.size)
    for thing in each.task.holds { longest = max(longest, thing.size) }

    if each.task.awaits is some(wait) {
      for thing in wait.of { longest = max(longest, thing.size) }
    }
  }

  longest
}

fn Service.as_expired(self, now: MonotonicTime) -> Expired {
  Expired { latest: @latest, task_count: @sightings.size, heard_at: @heard_at, expired_at: now }
}

// What the quota charges a service for these tasks.
spec fn entries_for(tasks: [Task]) -> Int {
  1 + tasks.size + tasks.sum(task => task.holds.size) + tasks.sum(task => awaited_count(task))
}

spec fn awaited_count(task: Task) -> Int {
  if task.awaits is some(wait) { wait.of.size } else { 0 }
}

pub type Collector {
  run: Text,  // tells this process's receipts from those of an earlier one
  last_receipt: Size = 0,
  services: Table<Text, Frozen<Service>> = Table(),
  entries: Int = 0,  // the total of the services' entries
  marks: Marks = Marks(),
  pub readonly expired: Expiries = Expiries(),

  // A proof can't add up a Table, so it adds up this copy of each service's entries.
  charges: ProofOnly<SpecMap<Text, Int>> = proof_only(SpecMap<Text, Int>()),
  // Every snapshot that this run has accepted, in order of their receipts.
  accepted: ProofOnly<List<Snapshot>> = proof_only([]),
}
  claim @entries <= max_entries
  // The quota's count is the total of what's kept.
  claim every name: Text { @charges.get(name) == @services.get(name)?.entries }
  claim @entries == @charges.entry_list().sum(charge => charge.value)
  // A service that's kept is never said to have expired.
  claim every each in @expired.all { @services.get(each.latest.service) is none }
  // The evidence is never made up. A task's first and latest sightings both name a snapshot that
  // was really accepted, from one boot of its own service, and that listed it just as it is. Only
  // the cost may have been different in the first.
  claim @accepted.size == @last_receipt
  claim every name: Text {
    if @services.get(name) is some(service) {
      service.latest.service == name and has_evidence(service.sightings, name, @run, @accepted)
    }
  }

spec fn has_evidence(sightings: [Sighting], name: Str, run: Str, accepted: [Snapshot]) -> Bool {
  every each in sightings {
    each.first.service == name
      and each.first.boot == each.latest.boot
      and was_reported(each.task, each.first.value, run, accepted)
      and was_reported(each.task, each.latest.value, run, accepted)
      and accepted.get(each.latest.receipt - 1) is some(sent)
      and sent.tasks.has(each.task)
  }
}

spec fn was_reported(task: Task, arrival: Arrival, run: Str, accepted: [Snapshot]) -> Bool {
  accepted.get(arrival.receipt - 1) is some(sent)
    and sent.service == arrival.service
    and sent.boot == arrival.boot
    and sent.seq == arrival.seq
    and (any listed in sent.tasks { is_same_but_for_cost(listed, task) })
    and (arrival.after == 0 or sent.after is some(quoted) and quoted == "{run}-{arrival.after}")
}

// Why `accept` turned a snapshot down.
pub type Refusal = stale(kept_boot: Counter) | full

fn Collector.visit_tables(edit self, edit visitor: Visitor) {
  @services.visit(edit visitor)
  @marks.visit_tables(edit visitor)
}

pub fn Collector.new(run: Str) -> Collector { Collector { run } }

pub fn new(run: Str) -> SharedState<Collector> {
  shared_state.new(Collector.new(run), Collector.visit_tables)
}

// A service, a task and each mention of a thing count as one entry.
fn entry_count(snapshot: Snapshot) -> Size {
  1 + snapshot.tasks.sum(task => 1 + task.holds.size + (task.awaits?.of.size else 0))
}

// Returns the number of a receipt that this process issued, or 0 for anything else.
fn Collector.receipt_number(self, receipt: Str) -> Int {
  claim result == 0 or (1 <= result <= @last_receipt and receipt == "{@run}-{result}")
  claim every number in 1..=@last_receipt {
    if receipt == "{@run}-{number}" { result == number }
  }

  digits = receipt.strip_prefix("{@run}-") else return 0
  number = digits.to_int() else return 0
  if 1 <= number <= @last_receipt and digits == "{number}" { number } else { 0 }
}

// Replaces all that the service said before, and returns a receipt.
pub fn Collector.accept(edit self, snapshot: Snapshot, now: MonotonicTime, time: Moment) -> Text
    fails Refusal {
  proved require have_distinct_names(snapshot.tasks)

  claim if fails { identical(self, old self) }

  // A snapshot is refused only if it isn't newer than the one that's kept, or if it doesn't fit.
  spec previous = (old @services).get(snapshot.service)
  spec is_stale = previous is some(before)
    and (snapshot.boot < before.latest.boot
      or (snapshot.boot == before.latest.boot and snapshot.seq <= before.latest.seq))
  spec needed = old @entries - (previous?.entries else 0) + entries_for(snapshot.tasks)
  claim if is_stale {
    fails :stale(kept_boot) and previous?.latest.boot == kept_boot
  } else if needed > 100_000 {
    fails :full
  } else {
    succeeds
  }

  // Receipts count up by one, so none is issued twice.
  claim if succeeds {
    @run == old @run
      and @last_receipt == old @last_receipt + 1
      and result == "{@run}-{@last_receipt}"
      and identical(@accepted, old @accepted + [snapshot])
  }

  // A quoted receipt is recorded exactly when it's one that this run had already issued.
  claim if succeeds {
    @services.get(snapshot.service) is some(kept)
      and kept.latest.receipt == @last_receipt
      and (kept.latest.after == 0
        or snapshot.after is some(quoted) and quoted == "{@run}-{kept.latest.after}")
      and every number in 1..@last_receipt {
        if snapshot.after is some(quoted) and quoted == "{@run}-{number}" {
          kept.latest.after == number
        }
      }
  }

  // What's kept is this snapshot, with all of its tasks and no others.
  claim if succeeds {
    @services.get(snapshot.service) is some(kept)
      and kept.latest.service == snapshot.service
      and kept.latest.boot == snapshot.boot
      and kept.latest.seq == snapshot.seq
      and kept.latest.time == time
      and kept.heard_at == now
      and is_permutation(tasks_of(kept.sightings), snapshot.tasks)
  }

  // The time of the highest quoted receipt moves exactly when a higher one is quoted.
  claim if succeeds {
    @services.get(snapshot.service) is some(kept)
      and kept.highest == match previous {
        some(before) if kept.latest.after <= before.highest.receipt => before.highest
        else => Quote { receipt: kept.latest.after, since: now }
      }
  }

  // Each task is matched with its own sighting in this service's previous snapshot.
  claim if succeeds {
    @services.get(snapshot.service) is some(kept) and every each in kept.sightings {
      follows(each, if previous is some(before) { before.sightings } else { [] })
    }
  }

  // Other services are left alone, even those that have expired.
  claim every each in (old @expired).all {
    each.latest.service == snapshot.service or @expired.all.has(each)
  }

  claim every other: Text {
    other == snapshot.service or identical(@services.get(other), (old @services).get(other))
  }

  known = @services.get(snapshot.service)
  if known is some(service) and not snapshot.version().is_newer_than(service.latest.version()) {
    fail :stale(service.latest.boot)
  }

  entries = entry_count(snapshot)
  total = @entries - (known?.entries else 0) + entries
  if total > max_entries { fail :full }

  latest = Frozen.of(Arrival {
    service: snapshot.service,
    boot: snapshot.boot,
    seq: snapshot.seq,
    receipt: @last_receipt + 1,
    after: @receipt_number(snapshot.after else ""),
    time,
  })

  highest = if known is some(service) and service.highest.receipt >= latest.after {
    service.highest
  } else {
    Quote { receipt: latest.after, since: now }
  }

  earlier: [Sighting] = if known is some(service) { service.sightings } else { [] }
  sightings = follow_tasks(earlier, snapshot, latest)

  // The evidence that's already kept stays true, and this snapshot backs the new sightings.
  spec record = @accepted + [snapshot]
  prove every name: Text {
    if @services.get(name) is some(service) { has_evidence(service.sightings, name, @run, record) }
  } by {
    if @services.get(name) is some(service) {
      evidence_lasts(service.sightings, name, @run, @accepted, snapshot)
    }
  }

  prove every task in snapshot.tasks { was_reported(task, latest.value, @run, record) }
  proof evidence_follows(sightings, earlier, snapshot, latest, @run, record)

  if known is none { @expired.forget(snapshot.service) }
  @entries = total
  @charges = proof_only(@charges.with_entry(snapshot.service, entries))
  @last_receipt = latest.receipt
  @accepted = proof_only(@accepted + [snapshot])
  updated = Service { latest, heard_at: now, sightings, entries, highest }
  @services.put(snapshot.service, Frozen.of(updated))
  "{@run}-{@last_receipt}"
}

spec fn is_unchanged(each: Sighting, known: Sighting) -> Bool {
  is_same_but_for_cost(known.task, each.task) and known.latest.boot == each.latest.boot
}

// If the same task was there before, in the same state and boot, its first sighting is kept.
// Otherwise it's first seen now.
spec fn follows(each: Sighting, earlier: [Sighting]) -> Bool {
  (every known in earlier {
    if is_unchanged(each, known) { each.first == known.first }
  }) and (each.first == each.latest or any known in earlier { is_unchanged(each, known) })
}

fn follow_tasks(
  earlier: [Sighting],
  snapshot: Snapshot,
  arrival: Frozen<Arrival>,
) -> List<Sighting> {
  proved require have_distinct_names(tasks_of(earlier))
  claim is_permutation(tasks_of(result), snapshot.tasks)
  claim every each in result { identical(each.latest, arrival) and follows(each, earlier) }

  var positions = Map<Text, Int>()
  for position, known in earlier { positions[known.task.name] = position }

  snapshot.tasks.sorted_by(task => task.name[..]).map(task => {
    position = positions.get(task.name) else return Sighting.next(none, task, arrival)
    Sighting.next(earlier[position], task, arrival)
  })
}

// The services that have had no snapshot accepted for longer than `expiry`.
fn Collector.silent_names(self, now: MonotonicTime, expiry: Duration) -> List<Text> {
  claim every name: Text {
    result.has(name) == (@services.get(name) is some(service) and now - service.heard_at > expiry)
  }

  @services.keys_where((_, service) => now - service.heard_at > expiry)
}

pub fn Collector.has_silent(self, now: MonotonicTime, expiry: Duration) -> Bool {
  claim result == any name: Text {
    @services.get(name) is some(service) and now - service.heard_at > expiry
  }

  not @silent_names(now, expiry).is_empty()
}

pub fn Collector.forget_silent(edit self, now: MonotonicTime, expiry: Duration) {
  // It drops exactly the services that have been silent for too long.
  claim every name: Text {
    if (old @services).get(name) is some(before) and now - before.heard_at <= expiry {
      identical(@services.get(name), (old @services).get(name))
    } else {
      @services.get(name) is none
    }
  }

  // None that had tasks just vanishes, and nor does one that expired earlier.
  claim every name: Text {
    if (old @services).get(name) is some(before) and before.sightings.size > 0 {
      @services.has(name) or @expired.accounts_for(Expired {
        latest: before.latest,
        task_count: before.sightings.size,
        heard_at: before.heard_at,
        expired_at: now,
      })
    }
  }

  claim every each in (old @expired).all { @expired.accounts_for(each) }

  // Only a service that was kept, and had tasks, is newly remembered.
  claim every each in @expired.all {
    (old @expired).all.has(each)
      or ((old @services).get(each.latest.service) is some(before)
        and each.task_count == before.sightings.size
        and each.task_count > 0)
  }

  claim @run == old @run and @last_receipt == old @last_receipt

  silent = @silent_names(now, expiry)
  leaving = silent.map(name => @services.at(name).as_expired(now))
  @expired.add(leaving.filter(each => each.task_count > 0))
  for at, name in silent {
    invariant every other: Text {
      if silent[..at].has(other) {
        @services.get(other) is none
      } else {
        identical(@services.get(other), (old @services).get(other))
      }
    }

    @entries -= @services.at(name).entries
    @services.remove(name)
    @marks.remove(name)
    @charges = proof_only(@charges.without(name))
  }
}

fn Collector.kept_version(self, name: Text) -> Version? {
  @services.get(name).map(service => service.latest.version())
}

// Marks the service of a snapshot that `accept` refused as full.
pub fn Collector.add_mark(edit self, refused: Snapshot, now: MonotonicTime) {
  claim identical(self, Collector { ..old self, marks: @marks })

  @marks.add(refused.service, refused.version(), is_kept: @services.has(refused.service), now)
}

pub fn Collector.outdated_names(self) -> List<Text> {
  @marks.outdated_names(name => @kept_version(name))
}

pub fn Collector.spent_marks(self, now: MonotonicTime, expiry: Duration) -> List<Text> {
  @marks.spent_names(now, expiry, name => @kept_version(name))
}

pub fn Collector.forget_spent_marks(edit self, now: MonotonicTime, expiry: Duration) {
  claim identical(self, Collector { ..old self, marks: @marks })

  for name in @spent_marks(now, expiry) { @marks.remove(name) }
}

pub fn Collector.sum(self, measure: fn(Service) -> Int) -> Int {
  var total = 0
  @services.each((_, service) => { total += measure(service.value) })
  total
}

// Returns the services in order of their names.
pub fn Collector.list(self) -> List<Frozen<Service>> {
  // Each service that's kept is listed once, and no other is.
  claim every name: Text {
    if @services.get(name) is some(service) {
      any listed in result { identical(listed, service) }
    }
  }

  claim every listed in result {
    identical(@services.get(listed.latest.service), some(listed))
  }

  claim every at in 1..result.size { result[at - 1].latest.service < result[at].latest.service }

  keys = @services.keys()
  prove every name: Text { keys.has(name) == @services.has(name) }
  prove every j in 0..keys.size {
    every i in 0..j { keys[i] != keys[j] }
  }

  keys.sorted().map(name => @services.at(name))
}
