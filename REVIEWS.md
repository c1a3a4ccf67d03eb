# Reviews

## 2027-01-07, at 9d49af4

**No bug found.** All of this was tried on the built server, over real sockets:

- **Answers.** After each of 120,000 random snapshots (5 services, up to 10 tasks), `blockers`,
  `blockers by service [N]`, `victims`, `without` and the members and verdicts in `deadlocks` matched
  a new brute-force model. The snapshots had shared holds, upgrades, waits for any, tied and changing
  costs, shuffled lists, new boots, repeats, and old or missing receipts.
- **Odd text.** About 100 odd datagrams (cut short, doubled, with repeated fields, extreme numbers,
  control characters or `end` lines), and commands that were pipelined, half closed or at 4,096 bytes.
- **Time.** Expiry, a receipt that lapses and recovers, receipts from an earlier run of the server,
  and a shutdown during a report.
- **Size.** Twelve shapes of graph at the quota, and 5,000 services midway through confirming one
  deadlock. The slowest lone report took 11 s. With eight operators asking at once, under the memory
  that README.md asks for, no snapshot was lost.

### For the owner to decide

README.md or NOTES.md allows each of these, but each could hurt a user. The worst comes first.

1. **A service that restarts with a lower `boot` leaves its old deadlock confirmed, with no warning.**
   That happens if `boot` is its start time and its clock was set back. With a/t and b/t confirmed, a
   sent `boot` 0 and no tasks, and got `stale`. `victims` still said `end b/t`, and `services` showed
   nothing amiss. It lasts until a expires. Likewise, one empty snapshot from a stranger, under a's
   name with a huge `boot`, removed a real deadlock, and a's own next snapshot was `stale`.
2. **A pool that's reported under one name gets a healthy task named as a victim.** db/a holds `pool`
   and is running, db/b holds `pool` and awaits `row`, and db/c holds `row` and awaits `pool`.
   `victims` said `end db/c`. README.md tells services not to report a pool that way.
3. **A snapshot that begins with a byte-order mark, or is wrapped in `[ ]`, vanishes.** It gets no
   answer, and by README.md no warning, so neither side learns that the service is missing.
4. **The advice of `victims` can be too long to try with `without`.** 104 tasks of db, named by UUIDs,
   all hold `row` and await it as an upgrade. `without` and the 103 victims gave
   `error: that line is too long`. Asking in parts doesn't answer the same question.
5. **A few operators can keep the others waiting.** With a ring of 33,000 tasks, 200-character names
   and 400 MB, three connections asked `deadlocks` and didn't read the reply. `blockers 1` then waited
   30 s and said that the server is busy. With a tangled deadlock of 20,000 tasks and 256 MB, it took
   38 s behind eight `victims`, against 0.04 s alone. A report also runs on after its operator has
   hung up: 60 abandoned `victims`, one every 2 s, kept the server working for a minute after the last.
6. **Once memory is short, a service can't even report that it has no tasks.** With 32 MB, far below
   what README.md asks for, a kept service's empty snapshot got no answer, and even `services` said
   that the server is busy.
