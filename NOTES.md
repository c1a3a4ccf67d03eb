# Notes

## Open questions
None.

## Rules that must always hold
1. A deadlock is confirmed only when the same waits persist through a second round of snapshots.
   Late, repeated or reordered snapshots never confirm waits that didn't all exist at one moment.
2. A task with an available alternative is never called deadlocked.
3. Each blocked task counts once in a blocker's total, however many paths connect them.
4. No deadlock is missed: one that lasts, among services that quote new receipts, is confirmed with
   all of its members, whatever comes and goes around it. It only gives way to a confirmed one that
   shares a task with it, and has a member that isn't known to have been seen since it formed.
5. Every waiting task is traced to at least one root blocker.
6. An old or bad snapshot never replaces a newer or good one, and never stops the collector.
7. A task whose wait is an upgrade is never called deadlocked on account of its own holds.
8. While snapshots are being refused as full or bad, every report says so, and no number of refusals
   makes the server's memory grow without bound.
9. A lasting deadlock among services that quote new receipts is confirmed in the end, even beside a
   service that gets no answers.
10. `victims` names only members of confirmed deadlocks. Ending a deadlock's victims leaves no
    deadlock among its other members, and sparing any one of them would leave one. They never cost
    more than the first choice.
11. `without` counts each task at most once, and never says that a task would go on while it still
    needs something that a remaining task holds.
12. A cost that keeps changing never delays or undoes a confirmation.
13. Neither `victims` nor `without` ends a task or changes any later answer.
14. In `blockers by service`, every running task that `blockers` lists is folded into the line of
    its own service, and no other task is.
15. `blockers by service` lists just the deadlocks and things that `blockers` does, with the same
    totals.
16. Every report warns while an expired service is remembered, or a lower `boot` is being refused.
    Neither changes any verdict or total, or makes the server's memory grow without bound.

## Other rules
- Several holders share a thing, as readers share a lock, and a waiter needs all of them to let go.
- Without `upgrade`, a task that awaits a thing that it holds is deadlocked, as with a lock that
  isn't reentrant.
- Changing `upgrade` makes a new wait, even with the same `id`.
- Evidence names every member that holds an awaited thing, even one that's upgrading it.
- There's no sign-in. Anyone who can reach the two ports may report and read.
- A service that quotes no receipt is still ranked, but its deadlocks are only ever suspected.
- A deadlock's members are the tasks that wait on each other. A task that's only stuck behind them
  isn't a member. A deadlock's total counts both kinds.
- A cycle that waits on another deadlock is listed too only if it would outlast that one.
- No task is in two listed deadlocks. If part of a cycle is confirmed, that part is the deadlock.
- Of two confirmed deadlocks that share a task, the one whose evidence ends first is listed. The
  other's remaining tasks count as behind it.
- A deadlock is named after its first member, in order of service and then task.
- A task behind several roots counts once for each, so totals can add up to more than the tasks.
- In `blockers by service`, a service is one blocker, so rule 3 holds of its "combined total". A task
  behind several of its running tasks counts once, and the total can be less than their lines' sum.
- A task whose wait could be met by unheld things counts for those things, and for no holder. Any
  other waiting task counts only for the roots behind the held things that it awaits. For an
  upgrade, a thing is unheld unless another task holds it.
- A deadlock stays listed until a newer snapshot breaks it or one of its services expires. Expiry is
  checked once a second, `--expiry` is at least 1s, and a refused snapshot doesn't put it off.
- An expired service's tasks are gone and take no entries, and any `boot` and `seq` are accepted from
  it. The hour for which it's remembered counts from the check that expired it, and not from its
  snapshot. A refused snapshot neither ends nor extends that hour.
- A refusal changes no task, receipt, verdict or expiry.
- A refusal as `full` of a service that isn't kept is remembered for `--expiry`, and only if fewer
  than 1,000 services have one. It marks the line in `services` if an older snapshot is then
  accepted. The warning, and kept services, have no such limit.
- The warning of a lower `boot` lasts for `--expiry` even if its service is accepted meanwhile.
- An error has no warnings before it.
- A line of `services` can say both that it quoted no receipt and that a newer one was refused, in
  that order.
- Only the receipt in a service's latest snapshot counts. If that's missing, or from before the
  deadlock formed, a confirmed deadlock is suspected again until a later one is quoted.
- A receipt lapses at the moment that README.md gives, even in a snapshot that's already kept. Only
  accepted snapshots raise a service's highest receipt, and a new `boot` doesn't reset it. Evidence
  still says which receipt a wait's first sighting quoted.
- A receipt that this run of the server didn't issue counts as none. After a restart, deadlocks have
  to be confirmed again.
- An answer is cut to the size of its datagram, which includes any byte-order mark.
- Near the process's memory limit, snapshots are dropped with no answer until services expire, and
  those give no warning. One that's refused as `full` then gives its warning, but may not mark its
  line in `services`.
- A cost is written like a snapshot's other numbers, so `2.0` and `1e3` are `bad`.
- Where ending any of several members alone would do, the first choice of `victims` is the last of
  them in its ranking.
- In `without`, a thing becomes unheld for an upgrade when its last other holder lets go. One that
  never had another holder can help to meet the wait, but doesn't set the task going.
- A repeated name that isn't reported gets one `no such task` line. One name that no task could have
  makes the whole line an error.
- A report that takes over a minute gives an error, and not part of an answer.
- An operator's line has at most 4,096 bytes, and a longer one closes the connection.
- An operator who is silent for 15 minutes is disconnected.
