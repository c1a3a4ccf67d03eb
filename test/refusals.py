#!/usr/bin/env python3
"""Has the built server refuse a flood of snapshots, and some while its memory is short."""
from harness import ask, encode, fill_memory, report, ring, send, server, task


def resident_mb(process):
    with open(f"/proc/{process.pid}/status") as status:
        return next(int(line.split()[1]) for line in status if line.startswith("VmRSS")) / 1024


def refuse(numbers):
    for at in numbers:
        assert send(encode(str(at).zfill(200), 1, [task("t")])) == ["full"]
        assert send(encode("db", 1, [task(str(at).zfill(200))] * 2))[0] == "bad"
        assert send(encode("s0", at, [], boot=0)) == ["stale"]


# Each refusal has a name of its own. Keeping those would take over 10 MB.
def refusals_take_no_more_memory(process):
    report([task(str(at)) for at in range(99_900)], per_service=999, rounds=1)
    refuse(range(5_000))
    before = resident_mb(process)
    refuse(range(5_000, 55_000))
    assert resident_mb(process) < before + 3
    full, bad, stale = ask("deadlocks")
    assert full.startswith(f"warning: a snapshot from {'54999'.zfill(200)} was refused as full")
    assert bad.endswith(f"ago): two tasks are named {'54999'.zfill(200)}")
    assert stale.startswith("warning: a snapshot from s0 was refused as stale")


def refusals_are_answered_and_shown_when_memory_is_short():
    report(ring(33_000), per_service=90, rounds=1)  # This fills the quota.
    fill_memory()
    assert send(encode("s0", 2, ring(400))) == ["full"]
    assert send(encode("s0", 3, [task("a b")]))[0] == "bad"
    assert send(encode("s0", 4, [], boot=0)) == ["stale"]
    full, bad, stale, *services = ask("services")
    assert stale.startswith("warning: a snapshot from s0 was refused as stale")
    assert full.startswith("warning: a snapshot from s0 was refused as full")
    assert bad.startswith("warning: a snapshot from 127.0.0.1:") and len(services) == 367


print("refusals_take_no_more_memory")
with server() as process:
    refusals_take_no_more_memory(process)

print("refusals_are_answered_and_shown_when_memory_is_short")
with server(STET_MEMORY="32M"):
    refusals_are_answered_and_shown_when_memory_is_short()
