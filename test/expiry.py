#!/usr/bin/env python3
"""Has services expire on the built server: a flood of them, and some while its memory is short."""
import contextlib
import time

from harness import ask, encode, send, server, task


# Remembering all of these services would take more memory than the server has.
def expiries_take_no_more_memory():
    names = [str(at).zfill(200) for at in range(90_000)]
    for start in range(0, 90_000, 15_000):
        for name in names[start:start + 15_000]:
            assert send(encode(name, 1, [task("t")]))[0] == "ok"
        time.sleep(3)
    warning, *services = ask("services")
    assert warning.startswith(f"warning: {names[-1]} expired")
    assert warning.endswith(", and so did 999 more")
    assert [line.split(":")[0] for line in services] == names[-1_000:]


# They're remembered just when the server is refusing to store anything more.
def services_that_expire_when_memory_is_short():
    names = []
    with contextlib.suppress(TimeoutError):
        for at in range(50_000):
            name = str(at).zfill(200)
            assert send(encode(name, 1, [task("t")]), timeout=3)[0] == "ok"
            names.append(name)
        raise AssertionError("memory didn't run short")
    time.sleep(10)
    warning, *services = ask("services")
    assert warning.startswith(f"warning: {names[-1]} expired with 1 task")
    assert [line.split(":")[0] for line in services] == names[-1_000:]


print("expiries_take_no_more_memory")
with server(expiry="1s", STET_MEMORY="32M"):
    expiries_take_no_more_memory()

print("services_that_expire_when_memory_is_short")
with server(expiry="10s", STET_MEMORY="32M"):
    services_that_expire_when_memory_is_short()
