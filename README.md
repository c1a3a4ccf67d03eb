# Who Is Waiting on Whom

When hundreds of tasks are stuck across many services, this server finds the few that matter. Each
service sends it snapshots, over UDP, of what its tasks hold and await. Operators then ask it, over
TCP, what is at the root of a pileup, which tasks are deadlocked, and which of them to end. It only
confirms a deadlock once later snapshots show that the same waits have lasted.

## Running it

Build the server and start it, with one address for snapshots and one for operators:

    stet build
    tmp/main --snapshots 127.0.0.1:7400 --operators 127.0.0.1:7401

It keeps everything in memory, and drops the tasks of a service that has been silent for 30 s. You
can change that time with an option such as `--expiry 2m`, down to `1s`. Neither port asks who is
calling, so keep them on a trusted network.

## Try it

Start the server as above, and paste this into bash in another terminal. It plays four services. Two
web requests are waiting for a query, which is waiting for a migration. Meanwhile the shop and the
bank each hold what the other needs.

```bash
exec 3<>/dev/udp/127.0.0.1/7400 4<>/dev/tcp/127.0.0.1/7401
boot=$(date +%s)

running() { echo '{"name":"'$1'","holds":["'$2'"]}'; }  # TASK HOLDS
waiting() {  # TASK HOLDS AWAITS
  echo '{"name":"'$1'","holds":["'$2'"],"awaits":{"id":1,"needs":"all","of":["'$3'"]}}'
}
report() {  # SERVICE RECEIPT TASKS. It prints the new receipt.
  echo '{"service":"'$1'","boot":'$boot',"seq":'$seq',"after":"'$2'","tasks":['$3']}' >&3
  head -1 <&3 | cut -d' ' -f2
}
round() {
  seq=$1
  db=$(report db "$db" "$(running migrate schema),$(waiting query pool schema)")
  web=$(report web "$web" "$(waiting get1 page1 pool),$(waiting get2 page2 pool)")
  shop=$(report shop "$shop" "$(waiting job cart ledger)")
  bank=$(report bank "$bank" "$(waiting job ledger cart)")
}
ask() { echo "> $1"; echo "$1" >&4; sed '/^end$/q' <&4; }

round 1; ask blockers
round 2; round 3; ask blockers; ask deadlocks; ask victims
```

It prints this, though with other times:

    > blockers
    3 delayed by task db/migrate, which holds schema
    2 delayed by suspected deadlock bank/job (2 tasks)
    end
    > blockers
    3 delayed by task db/migrate, which holds schema
    2 delayed by confirmed deadlock bank/job (2 tasks)
    end
    > deadlocks
    confirmed deadlock bank/job (2 tasks)
      bank/job awaits all of cart (wait 1)
        first seen in snapshot 1 (receipt 4 at 2027-01-07T15:20:00.102396Z)
        seen again in snapshot 3 (receipt 12 at 2027-01-07T15:20:00.136421Z, taken after receipt 8)
      shop/job awaits all of ledger (wait 1)
        first seen in snapshot 1 (receipt 3 at 2027-01-07T15:20:00.100743Z)
        seen again in snapshot 3 (receipt 11 at 2027-01-07T15:20:00.133892Z, taken after receipt 7)
      cart is held by shop/job
      ledger is held by bank/job
    end
    > victims
    confirmed deadlock bank/job (2 tasks): for a cost of 1, end bank/job
    end

The migration is the root of the pileup, since it delays the query and both requests. The deadlock
is only suspected after one round, because the two waits might never have existed at the same time.
The server answers each snapshot with a *receipt*, which the service quotes in its next one. Those
show that both waits lasted, so the deadlock is then confirmed.

## What you can rely on

These things are proved, for every input:
- A blocker's total counts each task that it delays once, however many paths connect them, and the
  largest total comes first.
- A listed deadlock is confirmed exactly when receipts show that each member was seen again after
  all of their waits had arrived.
- An old snapshot never replaces a newer one that's kept.

These are checked each time that a report is worked out, and the checks are proved:
- No task with an available alternative is called deadlocked.
- Ending a deadlock's victims leaves no deadlock among its other members.

It is only tested that no deadlock is missed, that every waiting task is traced to a root, and that
the victims are those that the rules below give. Reading snapshots and writing replies are only
tested too. [The last section](#whats-proved-and-whats-tested-in-full) has the whole list.

## Limits

- The server keeps at most 100,000 entries. Each service, task and mention of a thing is one.
- Snapshots that arrive in one large burst can be lost with no warning. Services should spread them
  out, and not all report at the same instant. On Linux, `net.core.rmem_max` sets the room for a
  burst, up to the 16 MB that the server asks for.
- A report shows the state from when it began. So a slow `victims` can name tasks whose deadlock has
  since ended.
- Operators who don't read large replies can make the server busy for others. A report also runs on
  after its operator hangs up.
- A service that reports under several names gets a line for each in `blockers by service`.
- A long list of victims may not fit in one `without` line, which has at most 4,096 bytes.

The rest of this page is for reference. It says what services send, what operators can ask, how much
time and memory that takes, and exactly what is proved.

## For services

Every few seconds, send one JSON object in one datagram. It replaces all that you said before. A
service that doesn't fit in 64 KB can report under several names. Each task has to stay under one
of them, or it's taken for two tasks.

**Report no tasks before you stop.** Otherwise operators are warned for an hour, as if you had hung.

| Field | Meaning |
|-|-|
| `service` | Its name, which no other running process uses. It has no `/` |
| `boot` | A number that's higher each time it starts, such as its start time |
| `seq` | A number that's higher in each snapshot of one boot |
| `after` | The last receipt that it had **before it took** this snapshot, if it had any |
| `tasks` | All of its tasks that hold or await something. With none, it's `[]` or `null`, and can't be left out |
| `tasks[].name` | The task's name within the service |
| `tasks[].holds` | The things that it holds. With none, it may be `null` or left out. All services share the names of things |
| `tasks[].awaits` | Left out if the task is running. Otherwise `needs` is `"all"` or `"any"`, and `of` lists the things that it still lacks |
| `tasks[].awaits.id` | A number that changes whenever the task begins a wait, even a retry, or lets go of something. It never comes back, for that task name in that boot |
| `tasks[].awaits.upgrade` | `true` if the task only waits for *other* holders, as a reader does that wants to write. Keep the lock in `holds`, where it still blocks everyone else. Left out, it's `false` |
| `tasks[].cost` | What it would cost to end the task, as a whole number from 1 to 1,000,000,000. Left out, it's 1. Only the latest counts, and changing it doesn't make a new wait |

Tasks that hold the same thing share it, as readers do, and a waiter needs all of them to let go. So
**report a pool as a wait for any of its slots,** each with a name of its own. Under one name, its
waiter could be called deadlocked though a running task is about to free a slot.

A name is 1 to 200 visible ASCII characters, and no list may have one twice. The answer is one line:

| Answer | Meaning |
|-|-|
| `ok RECEIPT` | Accepted. Quote the receipt in later snapshots |
| `stale` | A snapshot at least as new was already accepted |
| `full` | It would take the server past 100,000 entries |
| `bad REASON` | It's malformed, has an unknown field, or is wrapped in `[ ]` |

One UTF-8 byte-order mark at the very start of a datagram is ignored. A datagram that doesn't then
begin with `{` or `[`, after any white space, gets no answer.

**Receipts are what rule out stale snapshots.** A deadlock is only *suspected* until each of its
tasks is seen, unchanged, in a snapshot that was taken after all of their waits had reached the
server. A snapshot's arriving late doesn't show that, but the receipt that it quotes does, with no
need for clocks to agree. Confirming takes two or three snapshots from each service. The tasks of
a service that never quotes a receipt count in `blockers`, but their deadlocks are only suspected.

Keep quoting new ones. Once the highest receipt that a service has quoted hasn't risen for longer
than `--expiry`, its snapshots count as quoting none, until one quotes a higher receipt. Otherwise a
service that gets no more answers could hide a newer deadlock behind its own.

## For operators

Send a line of at most 4,096 bytes, and read up to the line `end`. After a line that begins
`error:`, the connection closes. It also closes after a longer line, or after 15 minutes of silence.

| Command | Reply |
|-|-|
| `blockers`, `blockers N` | All the root blockers, or the first N, with the largest total first |
| `blockers by service`, `blockers by service N` | The same, with each service's running tasks folded into one blocker |
| `deadlocks` | The confirmed deadlocks and then the suspected ones, each with its evidence |
| `services` | Each service, the age of its snapshot, and whether that quoted no receipt. Then those that expired with tasks |
| `victims` | A line for each deadlock, in the order of `deadlocks`, with the members to end if it's confirmed |
| `without SERVICE/TASK ...` | How many tasks would go on if these were ended, and the blockers that would be left |

**While snapshots are being refused, a report may be out of date.** So each reply begins with the
latest refusal as `full`, the latest as `bad`, and the latest as `stale` for a `boot` that's lower
than the kept one, until `--expiry` has passed since each:

    warning: a snapshot from db was refused as full (4s ago)
    warning: a snapshot from 10.0.0.7:41234 was refused as bad (0s ago): two tasks are named a
    warning: a snapshot from web was refused as stale (0s ago): boot 0 is lower than boot 1

Warnings don't count toward N. The reason is whole, even if the service's answer was cut. A stale
snapshot from the kept `boot`, or a datagram that gets no answer, gives no warning. In `services`, a
line ends `, but a newer one was refused as full` for as long as that's so of the snapshot that's
kept.

A lower `boot` may mean that the service restarted after its clock was set back. Its old tasks are
then reported until it expires. But a late datagram from before a restart gives this warning too.

**A service that hangs takes its tasks, and any deadlock of theirs, out of the reports.** So one
that expires with at least one task is remembered for an hour, or until a snapshot from it is
accepted. Only the 1,000 whose snapshots were accepted last are remembered. While there are any,
each reply has one more warning, after the others, which names the last of them and gives its
snapshot's age:

    warning: b expired with 1 task, in snapshot 3 (34s ago), and so did 2 more

`services` lists them all after the kept services, in order of name:

    b: expired with 1 task, in snapshot 3 (34s ago)

Any other line of a report that would begin `error:` or `warning:`, as for a service of that name,
is indented by a space.

A root blocker is a running task, a deadlock, or an awaited thing that nobody reports holding:

    3 delayed by suspected deadlock bank/b (2 tasks)
    2 delayed by task bank/a, which holds r
    1 delayed by thing dns, which nobody reports holding
    1 delayed by thing row, which nobody else reports holding

The last is a thing whose only holder awaits it as an upgrade. In evidence, such a wait is shown as
`(wait 1, upgrade)`.

### Deciding which team to call

One slow service can fill `blockers` with small lines. `blockers by service` folds the lines for a
service's running tasks into one, and says how many there were. Here the operator's lines are
marked `>`:

    > blockers
    3 delayed by task batch/export, which holds file
    2 delayed by task db/a, which holds r1
    2 delayed by task db/b, which holds r2
    1 delayed by task db/c, which holds r3
    end
    > blockers by service
    5 delayed by service db (3 running tasks)
    3 delayed by service batch (1 running task)
    end

**A service's total can be less than the sum of its lines,** since a task that's behind several of
them counts once. Sixty readers who keep one writer waiting have a total of 1.

The lines for deadlocks and things stay as they are, even if a deadlock is all in one service. Of
equal totals, deadlocks come first, then services in order of name, and then things. N, and the line
`and K more`, count the lines after folding.

### Deciding whom to end

Ask `victims` for advice, and try it out with `without`. Neither ends a task or changes any later
answer:

    > victims
    confirmed deadlock db/tx1 (2 tasks): for a cost of 1, end db/tx2
    end
    > without db/tx2
    would go on: 4 of 8 waiting
    3 delayed by thing smtp, which nobody reports holding
    1 delayed by task db/migrate, which holds ddl
    end
    > without db/tx2 db/migrate
    would go on: 5 of 8 waiting
    3 delayed by thing smtp, which nobody reports holding
    end

For a suspected deadlock, `victims` says `end nothing yet`. For a confirmed one, it makes a first
choice:
- It ranks the members from dearest to cheapest, by `cost`. Of equal costs, the wait first seen
  under the earlier receipt is dearer, and then the earlier by service and task.
- Going down that ranking, it spares each member, unless there would be a deadlock among it and
  those already spared. The others are the victims, and the cost is their total.
- But if ending one member alone would do, and costs no more than that total, it chooses only the
  cheapest such member.

It then makes a second choice, and names that only if it costs strictly less than the first:
- A member's *load* is the number of times that things it holds are named in the members' waits, its
  own included.
- It ranks the members by cost divided by load, exactly, highest first. Ties keep the first ranking.
- Going down that ranking, it spares members in the same way.

**The answer can still cost far more than the cheapest possible.** It also goes by the members'
holds alone, so those that are spared may still be blocked by other tasks, or deadlocked with them.
`without` shows that.

In `without`, the named tasks let go of all that they hold, whether they're running or waiting. A
waiting task goes on once a thing that it awaits has become unheld, and unheld things can meet its
wait. It then finishes and lets go too. Every other task stays as reported, so a running one keeps
what it holds. The count is out of the waiting tasks that weren't named.

A name splits at its first `/`, and counts once if it's repeated. One that isn't reported gets a
line `no such task NAME` before the count, and the others still count.

## Time and memory

At the full quota, most reports take under a second, though `victims` can take 35 s on a tangled
deadlock of 20,000 to 25,000 tasks. A contrived graph can take over a minute, and then the report is
stopped, and the operator gets an error and no part of the answer. Snapshots are taken in meanwhile,
however many operators are asking.

A report first reserves 0.6 to 2 KB for each entry, by the length of the names, and waits up to 30 s
for that before it says `error: the server is busy`. For a full quota, allow the server 256 MB if
names are no longer than a UUID, and 400 MB otherwise.

## What's proved and what's tested, in full

These things are proved of `blockers`:
- A root's total is the number of tasks that it delays, directly or through other tasks, with each
  counted once however many paths connect them.
- Every running task, unheld thing and listed deadlock that delays a task is ranked, with the
  largest total first. So is a thing that its only holder is waiting to upgrade, if no other task is
  in that holder's way.

Here a task is *delayed* by the holders of the things that it awaits. But if unheld things could
meet its wait, it's delayed by those things instead. So a task that needs both a held lock and an
unheld `dns` counts for the lock's holder, and not for `dns`. src/blame.stet has the exact
definition.

These are proved of `blockers by service`:
- Every running task that delays a task is folded into a blocker for its own service, and no other
  task is.
- A service's total is the number of tasks that any of those delay, with each counted once. So it's
  never more than the number of waiting tasks.
- The deadlocks and things are just those of `blockers`, with the same totals.
- The largest total comes first.

For both commands, the proofs take the list of deadlocks as given. That no blocker is listed twice,
the order of equal totals, what N leaves out, and the things that a running task is said to hold are
only tested.

These are proved of confirming a deadlock:
- A listed deadlock counts as confirmed exactly when the receipts show that each member's latest
  snapshot was taken after every member's wait first arrived. So one snapshot is never enough and,
  if services fill in `after` and `id` as above, no member's wait ended before another's began.
- The snapshots in which a task was "first seen" and "seen again" were really accepted since the
  server started. Both came from one boot of the task's own service, and listed it with the same
  holds and the same wait.
- A task keeps its "first seen" exactly when the snapshot that's being replaced had it with the same
  holds and the same wait, in the same boot. Its cost may change.
- The server never issues a receipt twice while it runs, and it recognizes a quoted receipt exactly
  when it has issued it since it started. That receipts differ after a restart is only tested.
- A recognized receipt counts as none exactly while the highest that its service has quoted hasn't
  risen for longer than `--expiry`.

These are proved of what's kept:
- A well-formed snapshot is stale exactly when it isn't newer than the one that's kept. If it is
  newer, it's accepted unless it would take the server past 100,000 entries. A refusal changes
  no task, receipt or expiry.
- An accepted snapshot's tasks are exactly what's kept for its service, no two have one name, and
  other services are left alone.
- The entries that count toward the 100,000 are always just those that are kept, as snapshots are
  replaced and services expire.
- An expiry check drops exactly the services that have had no snapshot accepted for longer than
  `--expiry`, even if they're still sending ones that are refused. Running it every second is only
  tested.
- A service that expires with tasks is remembered for an hour, unless a snapshot from it is accepted
  or 1,000 that were accepted later are remembered. No more than 1,000 ever are, and none that's
  kept or that expired with no tasks. The warning and the lines in `services` are only tested.

This is proved of `victims`:
- The victims never cost more than the first choice. That each choice follows its rule is only
  tested.

The proofs don't rule out a crash or running out of memory. Near its memory limit, the server drops
even good snapshots, with no answer and no warning. The proofs also assume the claims of Stet's own
libraries. Reading JSON, passing what's kept to a report (lapsed receipts included), and the text of
answers and reports are only tested.

These are checked each time that a report is worked out, by checks that are proved. If one failed,
the operator would get an error in place of the report:
- No member of a deadlock, suspected or confirmed, has an available alternative. Its wait can't be
  met until a member lets go of something, and for an upgrade that has to be another member.
- Ending a deadlock's victims leaves no deadlock among its other members. Victims are members, and
  are chosen exactly when the deadlock is confirmed.
- In `without`, each task is just one of ended, going on and remaining, and none goes on while it
  still needs something that a remaining task holds. Looking up the names and adding up the reply
  are only tested.

These are only tested:
- That no deadlock is missed, that a deadlock's members all wait on each other, that no task is in
  two deadlocks, and that every waiting task has a root. These are compared with plain models on
  random graphs of up to 80 tasks, with upgrades and with both confirmed and suspected deadlocks.
  Deadlocks that share a task are listed as one, or else one of them gives way, as NOTES.md says.
- That only deadlocks that really existed are confirmed, from the services' tasks to the verdict.
  This is compared with a true history, with locks changing hands, with datagrams lost, repeated,
  delayed and reordered, with restarts on both sides, and with costs that keep changing.
- That the victims are the ones that the rankings give, that sparing any one would leave a deadlock,
  and that `without` frees just the tasks that it should. These are compared with plain models too.
- That `victims` and `without` change no later answer.
- That a lasting deadlock is confirmed in the end beside services that get no answers.
- That a bad snapshot is refused and doesn't stop the server, what `null` means in each place, which
  datagrams get an answer, and the options.
- That reports tell of just the refusals that services were answered with, and that a flood of
  refusals or expiries doesn't make memory grow (test/refusals.py and test/expiry.py).
- That every report warns of the services that expired with tasks, compared with a plain model over
  hours of services that come and go.
- That an operator is cut off for a long line or 15 minutes of silence, and is told when the server
  is busy or a report was stopped. That stop is tested with a limit far shorter than the real
  minute.
- The built server at its quota and with many operators (test/load.py), and under limits on its
  memory (test/memory.py).
