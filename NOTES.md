# Notes

## Open questions
- **What does it mean when several tasks hold one thing?** The spec doesn't say. Here they share it,
  as readers share a lock, and a waiter needs all of them to let go. So a pool has to be reported as
  a wait for any one of its slots, each with a name of its own.
- **Is a task that awaits a thing that it holds deadlocked?** Here it is, as with a lock that isn't
  reentrant. So a wait has to list only what the task still lacks.
- **Who may report and who may read?** The spec names no accounts, so anyone who can reach the two
  ports may. They belong on a trusted network.

## Rules that must always hold
1. A deadlock is confirmed only when the same waits persist through a second round of snapshots.
   Late, repeated or reordered snapshots never confirm waits that didn't all exist at one moment.
2. A task with an available alternative is never called deadlocked.
3. Each blocked task counts once in a blocker's total, however many paths connect them.
4. No deadlock is missed: one that lasts is confirmed, whatever comes and goes around it.
5. Every waiting task is traced to at least one root blocker.
6. An old or bad snapshot never replaces a newer or good one, and never stops the collector.
