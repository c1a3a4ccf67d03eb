// Why each accepted snapshot leaves all of the collector's evidence true.
part of collector

// A later snapshot takes nothing from the record.
proof fn evidence_lasts(
  sightings: [Sighting],
  name: Str,
  run: Str,
  accepted: [Snapshot],
  next: Snapshot,
) {
  require has_evidence(sightings, name, run, accepted)
  claim has_evidence(sightings, name, run, accepted + [next])
}

// A new sighting's first evidence is either the new snapshot, or that of an unchanged, earlier one.
proof fn evidence_follows(
  sightings: [Sighting],
  earlier: [Sighting],
  snapshot: Snapshot,
  latest: Frozen<Arrival>,
  run: Str,
  accepted: [Snapshot],
) {
  require has_evidence(earlier, snapshot.service, run, accepted)
  require latest.service == snapshot.service
  require accepted.get(latest.receipt - 1) is some(sent) and identical(sent, snapshot)
  require every task in snapshot.tasks { was_reported(task, latest.value, run, accepted) }
  require is_permutation(tasks_of(sightings), snapshot.tasks)
  require every each in sightings { identical(each.latest, latest) and follows(each, earlier) }
  claim has_evidence(sightings, snapshot.service, run, accepted)

  prove every at, each in sightings {
    identical(tasks_of(sightings)[at], each.task)
      and was_reported(each.task, each.latest.value, run, accepted)
  }

  prove every each in sightings { was_reported(each.task, each.first.value, run, accepted) } by {
    if earlier.first_where(known => is_unchanged(each, known)) is some(known) {
      prove each.first == known.first
      prove was_reported(known.task, known.first.value, run, accepted)
    }
  }
}
