# Notes

## Open questions
None.

## Rules that must always hold
1. A deadlock is confirmed only when the same waits persist through a second round of snapshots.
   Late, repeated or reordered snapshots never confirm waits that didn't all exist at one moment.
2. A task with an available alternative is never called deadlocked, and nor is an upgrade on account
   of its own holds.
3. No deadlock is missed. One that lasts, among services that quote new receipts, is confirmed in
   the end with all of its members, whatever comes and goes around it, and even beside a service
   that gets no answers. It only gives way to a confirmed one that shares a task with it, and has a
   member that isn't known to have been seen since it formed. A cost that keeps changing never
   delays or undoes a confirmation.
4. Every waiting task is traced to at least one root blocker, and counts once in a blocker's total,
   however many paths connect them. In `blockers by service` a service is one blocker, which stands
   for just those of its running tasks that `blockers` lists.
5. An old or bad snapshot never replaces a newer or good one, and never stops the collector.
6. Every report warns while snapshots are being refused as full, as bad or for a lower `boot`, and
   while an expired service is remembered. What's kept for these warnings changes no verdict or
   total, and never makes the server's memory grow without bound.
7. `victims` names only members of confirmed deadlocks. Ending a deadlock's victims leaves no
   deadlock among its other members, and sparing any one of them would leave one. They never cost
   more than the first choice.
8. `without` counts each task at most once, and never says that a task would go on while it still
   needs something that a remaining task holds.
9. Neither `victims` nor `without` ends a task or changes any later answer.

## Other rules

### Snapshots and receipts
- A snapshot's numbers are written as whole numbers, so a cost of `2.0` or `1e3` is `bad`.
- An answer is cut to the size of its datagram, which includes any byte-order mark.
- Changing `upgrade` makes a new wait, even with the same `id`.
- Only the receipt in a service's latest snapshot counts. If that's missing, or from before the
  deadlock formed, a confirmed deadlock is suspected again until a later one is quoted.
- A receipt lapses at the moment that README.md gives, even in a snapshot that's already kept,
  though not in the evidence of a wait's first sighting. Only accepted snapshots raise a service's
  highest receipt, and a new `boot` doesn't reset it.
- A receipt that this run of the server didn't issue counts as none. After a restart, deadlocks have
  to be confirmed again.

### Deadlocks and blockers
- Without `upgrade`, a task that awaits a thing that it holds is deadlocked, as with a lock that
  isn't reentrant.
- A deadlock's members are the tasks that wait on each other. A task that's only stuck behind them
  isn't a member. A deadlock's total counts both kinds.
- A deadlock is named after its first member, in order of service and then task.
- A cycle that waits on another deadlock is listed too only if it would outlast that one.
- No task is in two listed deadlocks. If part of a cycle is confirmed, that part is the deadlock. Of
  two confirmed deadlocks that share a task, the one whose evidence ends first is listed, and the
  other's remaining tasks count as behind it.
- A deadlock stays listed until a newer snapshot breaks it or one of its services expires.
- Evidence names every member that holds an awaited thing, even one that's upgrading it.
- A task behind several roots counts once for each, so totals can add up to more than the tasks.
- For an upgrade, a thing counts as unheld unless another task holds it.

### `victims` and `without`
- Where ending any of several members alone would do, the first choice of `victims` is the last of
  them in its ranking.
- In `without`, a thing becomes unheld for an upgrade when its last other holder lets go. One that
  never had another holder can help to meet the wait, but doesn't set the task going.
- One name that no task could have makes the whole `without` line an error. A repeated name that
  isn't reported gets one `no such task` line.

### Refusals and expiry
- An expired service's tasks take no entries, and any `boot` and `seq` are accepted from it. The
  hour for which it's remembered counts from the check that expired it, and not from its snapshot. A
  refused snapshot neither ends nor extends that hour.
- A refusal as `full` of a service that isn't kept is remembered for `--expiry`, and only if fewer
  than 1,000 services have one. It marks the line in `services` if an older snapshot is then
  accepted. The warning, and kept services, have no such limit.
- Near the process's memory limit, snapshots are dropped until services expire. One that's refused
  as `full` then gives its warning, but may not mark its line in `services`.
- The warning of a lower `boot` lasts for `--expiry` even if its service is accepted meanwhile.
- A line of `services` can say both that it quoted no receipt and that a newer one was refused, in
  that order.
- An error has no warnings before it.
