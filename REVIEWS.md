# Reviews

## 2027-01-07, at 9d49af4

**No bug found.** All of this was tried on the built server, over real sockets:

- **Answers.** After each of 120,000 random snapshots (5 services, up to 10 tasks), `blockers`,
  `blockers by service [N]`, `victims`, `without` and the members and verdicts in `deadlocks` matched
  a new brute-force model. The snapshots had shared holds, upgrades, waits for any, tied and changing
  costs, shuffled lists, new boots, repeats, and old or missing receipts.
- **Odd text.** About 100 odd datagrams (cut short, doubled, with repeated fields, extreme numbers,
  control characters or `end` lines), and commands that were pipelined, half closed or at 4,096 bytes.
- **Time.** Expiry, a receipt that lapses and recovers, receipts from an earlier run of the server,
  and a shutdown during a report.
- **Size.** Twelve shapes of graph at the quota, and 5,000 services midway through confirming one
  deadlock. The slowest lone report took 11 s. With eight operators asking at once, under the memory
  that README.md asks for, no snapshot was lost.

### For the owner to decide

README.md or NOTES.md allows each of these, but each could hurt a user. The worst comes first.

1. **A service that restarts with a lower `boot` leaves its old deadlock confirmed, with no warning.**
   That happens if `boot` is its start time and its clock was set back. With a/t and b/t confirmed, a
   sent `boot` 0 and no tasks, and got `stale`. `victims` still said `end b/t`, and `services` showed
   nothing amiss. It lasts until a expires. Likewise, one empty snapshot from a stranger, under a's
   name with a huge `boot`, removed a real deadlock, and a's own next snapshot was `stale`.
2. **A pool that's reported under one name gets a healthy task named as a victim.** db/a holds `pool`
   and is running, db/b holds `pool` and awaits `row`, and db/c holds `row` and awaits `pool`.
   `victims` said `end db/c`. README.md tells services not to report a pool that way.
3. **A snapshot that begins with a byte-order mark, or is wrapped in `[ ]`, vanishes.** It gets no
   answer, and by README.md no warning, so neither side learns that the service is missing.
4. **The advice of `victims` can be too long to try with `without`.** 104 tasks of db, named by UUIDs,
   all hold `row` and await it as an upgrade. `without` and the 103 victims gave
   `error: that line is too long`. Asking in parts doesn't answer the same question.
5. **A few operators can keep the others waiting.** With a ring of 33,000 tasks, 200-character names
   and 400 MB, three connections asked `deadlocks` and didn't read the reply. `blockers 1` then waited
   30 s and said that the server is busy. With a tangled deadlock of 20,000 tasks and 256 MB, it took
   38 s behind eight `victims`, against 0.04 s alone. A report also runs on after its operator has
   hung up: 60 abandoned `victims`, one every 2 s, kept the server working for a minute after the last.
6. **Once memory is short, a service can't even report that it has no tasks.** With 32 MB, far below
   what README.md asks for, a kept service's empty snapshot got no answer, and even `services` said
   that the server is busy.

## 2027-01-07, a second review, at 0ccdee2

**No bug found.** This looked where the review above didn't, again on the built server:

- **Evidence, against a true history.** In 400 simulated systems, locks changed hands, services
  restarted, and datagrams were lost, repeated and reordered. The whole text of each deadlock in 98,000
  replies, apart from its times, matched a new model. A phantom deadlock was suspected 3,000 times, and
  never confirmed. Once a system stood still, ending all the victims left no real deadlock.
- **Starting and pausing.** IPv6, host names, ports in use, odd values of `--expiry`, README.md's
  example, senders that had closed their sockets, and a server frozen for longer than `--expiry`.
- **Long use, in the memory that README.md asks for.** 100,000 services that were then all refused as
  full, a full quota replaced 480 times while three operators polled, 40 operators who sat idle after
  large replies, and 2 million services that came and expired. Nothing was lost, and no leak showed.
- **Costs at size.** Nine shapes of deadlock, of 16,000 to 33,000 tasks, each with equal, random and
  rising costs. `blockers` took under 0.2 s, and `victims` up to 24 s.

### For the owner to decide

The documents allow each of these, or don't speak of it. The worst comes first.

1. **`victims` can name 500 tasks where two would do, even with no costs given.** db/w1 and db/w2 hold
   `p` and await `row`. web/r0 to r499, first seen later, hold `row` and await `p`. `victims` named all
   500 of web's tasks, yet `without db/w1 db/w2` gave `would go on: 500 of 500 waiting`. With no db/w2,
   it names db/w1 alone. That's the stated rule, but "isn't always the cheapest" doesn't suggest so
   large a difference.
2. **A confirmed deadlock vanishes, with no warning, once one of its services stops reporting.** A
   process that hangs altogether would do that. With a/t and b/t confirmed, b went silent. After
   `--expiry`, `deadlocks` gave only `end`, `services` didn't mention b, and `blockers` blamed
   `thing y, which nobody reports holding`.
3. **Beside a service that quotes no receipt, the victim can be one whose end frees nobody.** a/t holds
   `p` and awaits all of `x` and `y`. b/t holds `x`, c/t holds `y`, and both await `p`. c never quotes a
   receipt. After ten rounds, `victims` said `end b/t`, and `deadlocks` didn't mention c/t.
   `without b/t` freed 0 of 2, while `without a/t`, at the same cost, freed both.
4. **When services all report at the same instant, most can go unheard in every round.** 367 services,
   in one ring with 200-character names, sent 22 MB within 4 ms, once a second. After five rounds
   `services` listed 157, and `blockers` showed unheld things and no deadlock. Nothing warned or was
   logged. A burst of 6 MB got through, with `net.core.rmem_max` at 4 MB. README.md doesn't mention
   that setting, or tell services to spread out their snapshots.
5. **A slow `victims` can name tasks whose deadlock has ended, and doesn't say how old its answer is.**
   Each of 24,900 tasks awaited the next one's thing and a random one's, and 30% needed only one. A
   second after `victims` was asked, every service reported no tasks, and `deadlocks` gave only `end`.
   After 24 s, `victims` named 1,146 tasks to end.
6. **A service that's split to fit in datagrams is split in `blockers by service` too.** A database
   that reported as db1, db2 and db3, as README.md suggests, delayed six tasks. It got three lines of
   2, all below `3 delayed by service batch`, which is the problem that the command was added for.
7. **`blockers` understates an unheld thing that's needed along with a held one.** 300 tasks await all
   of db/t's `lock` and `dns`, and one more is stuck on `dns` alone. `blockers` gave 300 for db/t and 1
   for `dns`, and `without db/t` said that 300 would go on. If `dns` is down, ending db/t frees nobody.
8. **A service whose JSON library writes an empty list as `null`, as Go's does for a nil slice, is
   refused.** `"tasks":null` and `"holds":null` are `bad`, though `"after":null` and `"awaits":null`
   are accepted. Operators do get a warning.
