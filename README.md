# Who Is Waiting on Whom

Services send UDP snapshots of what each of their tasks holds and awaits. This server joins them
into one graph. Operators ask it, over TCP, for the root blockers, how many tasks each is delaying,
and the evidence for every deadlock.

    stet build
    tmp/main --snapshots 127.0.0.1:7400 --operators 127.0.0.1:7401

It keeps everything in memory, and forgets a service that has been silent for 30 s (`--expiry 2m`
changes that). Neither port asks who is calling, so keep them on a trusted network.

## Try it

With the server running, this plays two services whose tasks are deadlocked, in bash:

```bash
exec 3<>/dev/udp/127.0.0.1/7400
report() {  # SERVICE SEQ RECEIPT HOLDS AWAITS
  task='{"name":"job","holds":["'$4'"],"awaits":{"id":1,"needs":"all","of":["'$5'"]}}'
  echo '{"service":"'$1'","boot":1,"seq":'$2',"after":"'$3'","tasks":['$task']}' >&3
  head -1 <&3 | cut -d' ' -f2
}
for seq in 1 2 3; do
  shop=$(report shop $seq "$shop" cart ledger)
  bank=$(report bank $seq "$bank" ledger cart)
done
exec 4<>/dev/tcp/127.0.0.1/7401
echo deadlocks >&4; sed '/^end$/q' <&4
```

    confirmed deadlock bank/job (2 tasks)
      bank/job awaits all of cart (wait 1)
        first seen in snapshot 1 (receipt 2 at 2027-01-07T15:20:00.102396Z)
        seen again in snapshot 3 (receipt 6 at 2027-01-07T15:20:00.116421Z, taken after receipt 4)
      shop/job awaits all of ledger (wait 1)
        first seen in snapshot 1 (receipt 1 at 2027-01-07T15:20:00.100743Z)
        seen again in snapshot 3 (receipt 5 at 2027-01-07T15:20:00.113892Z, taken after receipt 3)
      cart is held by shop/job
      ledger is held by bank/job
    end

## For services

Every few seconds, send one JSON object in one datagram. It replaces all that you said before. A
service that doesn't fit in 64 KB can report under several names.

| Field | Meaning |
|-|-|
| `service` | Its name, which no other running process uses. It has no `/` |
| `boot` | A number that's higher each time it starts, such as its start time |
| `seq` | A number that's higher in each snapshot of one boot |
| `after` | The last receipt that it had **before it took** this snapshot, if it had any |
| `tasks[].name` | The task's name within the service |
| `tasks[].holds` | The things that it holds, if any. All services share the names of things |
| `tasks[].awaits` | Left out if the task is running. Otherwise `needs` is `"all"` or `"any"`, and `of` lists the things that it still lacks |
| `tasks[].awaits.id` | A number that changes whenever the task begins a wait, even a retry, or lets go of something |

A name is 1 to 200 visible ASCII characters, and no list may have one twice. The answer is one line:

| Answer | Meaning |
|-|-|
| `ok RECEIPT` | Accepted. Quote the receipt in later snapshots |
| `stale` | A snapshot at least as new was already accepted |
| `full` | It would take the server past 100,000 entries. Each service, task and mention of a thing is one |
| `bad REASON` | It's malformed, or has an unknown field |

**Receipts are what rule out stale snapshots.** A deadlock is only *suspected* until each of its
tasks is seen, unchanged, in a snapshot that was taken after all of their waits had reached the
server. A snapshot's arriving late doesn't show that, but the receipt that it quotes does, with no
need for clocks to agree. Confirming takes two or three snapshots from each service. The waits of
a service that never quotes a receipt are never confirmed.

## For operators

Send a line, and read up to the line `end`. After a line that begins `error:`, the connection closes.

| Command | Reply |
|-|-|
| `blockers`, `blockers N` | All the root blockers, or the first N, with the largest total first |
| `deadlocks` | The confirmed deadlocks and then the suspected ones, each with its evidence |
| `services` | Each service, the age of its snapshot, and whether that quoted no receipt |

A root blocker is a running task, a deadlock, or an awaited thing that nobody reports holding:

    3 delayed by suspected deadlock bank/b (2 tasks)
    2 delayed by task bank/a, which holds r
    1 delayed by thing dns, which nobody reports holding

At the full quota, most reports take under a second and 200 MB. The slowest graph that we
contrived took 17 s, and a report is stopped after a minute. Snapshots are taken in meanwhile.

## What's proved, and what's tested

Proved:
- A deadlock counts as confirmed exactly when the receipts show that each member's latest snapshot
  was taken after every member's wait first arrived. So one snapshot is never enough and, if
  services fill in `after` and `id` as above, no member's wait ended before another's began. Issuing
  and reading receipts is only tested.
- A wait keeps its first sighting exactly when the task, with all that it holds and awaits, and the
  service's boot are unchanged. Finding the task's previous sighting is only tested.
- A snapshot is accepted only if it's newer than the one that's kept, and one that's refused as
  stale or full changes nothing.

Checked on every report, by a check that's proved: no member of a deadlock, suspected or confirmed,
has an available alternative. Its wait can't be met until a member lets go of something.

Only tested:
- That no deadlock is missed, that each blocked task counts once in a total, and that every waiting
  task has a root. These are compared with brute-force models on random graphs.
- That only deadlocks that really existed are confirmed from end to end. This is compared with a true
  history, with datagrams lost, repeated, delayed and reordered, and with restarts on both sides.
- Parsing, expiry, the quota's count and the text of reports. test/load.py runs the built server at
  its quota.
