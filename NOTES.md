# Notes

## Open questions
- **What does it mean when several tasks hold one thing?** The spec doesn't say. Here they share it,
  as readers share a lock, and a waiter needs all of them to let go. So a pool has to be reported as
  a wait for any one of its slots, each with a name of its own. Under one name, its waiter can be
  called deadlocked though a running task is about to free a slot.
- **Is a task that awaits a thing that it holds deadlocked?** Here it is, as with a lock that isn't
  reentrant. So a wait has to list only what the task still lacks. A reader that waits to become a
  writer has to leave that lock out of `holds`, or it's called deadlocked with itself.
- **Who may report and who may read?** The spec names no accounts, so anyone who can reach the two
  ports may. They belong on a trusted network.
- **Can services read an answer to each datagram?** The spec only has them send. Here they have to
  quote the server's receipts, since nothing else shows that a second snapshot isn't just a late
  one. A service that can't is still ranked, but its deadlocks are only ever suspected.
- **Which is listed when two confirmed deadlocks share a task, but weren't seen at one moment?** Here
  it's the one whose evidence ends first, so that tasks that come and go can't displace a lasting
  one. But a service that has gone silent then keeps its deadlock listed until it expires, and the
  newer one's other tasks only count as behind it. So does one that gets no more answers, for as long
  as its task is stuck. The alternative is to list both, with some tasks in many deadlocks.
- **Should operators be told when snapshots are being turned away?** Here they aren't. A service
  that's refused as `full`, or dropped for lack of memory, is shown as it last was, ended deadlocks
  included, and then expires. The alternative is a warning line in each reply, which scripts would
  have to expect.
- **Is no report better than part of one?** A graph within the quota can take over a minute, such as
  a chain of 16,000 tasks tied to 12,500 services that went quiet at different times. Until those
  expire, `blockers` and `deadlocks` give only an error. The alternative is to stop confirming after
  a while, and list the rest as suspected.

## Rules that must always hold
1. A deadlock is confirmed only when the same waits persist through a second round of snapshots.
   Late, repeated or reordered snapshots never confirm waits that didn't all exist at one moment.
2. A task with an available alternative is never called deadlocked.
3. Each blocked task counts once in a blocker's total, however many paths connect them.
4. No deadlock is missed: one that lasts is confirmed with all of its members, whatever comes and
   goes around it. It only gives way to a confirmed one that shares a task with it, and has a member
   that isn't known to have been seen since it formed.
5. Every waiting task is traced to at least one root blocker.
6. An old or bad snapshot never replaces a newer or good one, and never stops the collector.

## Other rules
- A deadlock's members are the tasks that wait on each other. A task that's only stuck behind them
  isn't a member. A deadlock's total counts both kinds.
- A cycle that waits on another deadlock is listed too only if it would outlast that one.
- No task is in two listed deadlocks. If part of a cycle is confirmed, that part is the deadlock.
- A deadlock is named after its first member, in order of service and then task.
- A task behind several roots counts once for each, so totals can add up to more than the tasks.
- A task whose wait could be met by things that nobody holds counts for those things, and for no
  holder. Any other waiting task counts only for the roots behind the held things that it awaits.
- A deadlock stays listed until a newer snapshot breaks it or one of its services expires. Expiry is
  checked once a second, `--expiry` is at least 1s, and a refused snapshot doesn't put it off.
- An expired service is forgotten altogether, so any `boot` and `seq` are then accepted from it.
- Only the receipt in a service's latest snapshot counts. If that's missing, or from before the
  deadlock formed, a confirmed deadlock is suspected again until a later one is quoted.
- A receipt that this run of the server didn't issue counts as none. After a restart, deadlocks have
  to be confirmed again.
- An answer is cut to the size of its datagram, and a datagram that doesn't begin with `{` gets none.
- Near the process's memory limit, snapshots are dropped with no answer until services expire.
- An operator's line has at most 256 bytes, and a longer one closes the connection.
- An operator who is silent for 15 minutes is disconnected.
