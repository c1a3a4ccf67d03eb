#!/usr/bin/env python3
"""Runs the built server under limits on its memory."""
import contextlib
import socket
import time

from harness import ADDRESS, ask, encode, fill_memory, play, report, ring, send, server, task


def a_full_quota_in_256_mb():
    report(ring(33_000))
    assert len(ask("services")) == 66
    assert ask("blockers") == ["33000 delayed by confirmed deadlock s0/0 (33000 tasks)"]


# Each shape fills the quota, and is the costliest that we know for some part of a report.
def costly_shapes(width):
    name = lambda at: str(at).zfill(width)
    things = [name(at) for at in range(200)]
    yield [task(name(at), [name(at)], of=[name(at)]) for at in range(33_000)], 90
    yield [task(name(at), of=[name(at * 200 + i) for i in range(200)]) for at in range(490)], 1
    yield [task(name(at), things, of=["hub"]) for at in range(485)] + [task("hub", ["hub"], of=things)], 1
    yield [task(name(at)) for at in range(99_000)], 250


# A command mustn't be refused for memory that it wouldn't use, nor run out of what it reserved.
def commands_that_fit_are_answered():
    everything = ["services", "blockers", "blockers by service", "deadlocks", "victims", "without FIRST"]
    for width, limit, commands in [(36, "256M", everything), (200, "128M", ["services"]), (200, "400M", everything)]:
        for tasks, per_service in costly_shapes(width):
            with server(STET_MEMORY=limit):
                report(tasks, per_service, width=width)
                for command in commands:
                    ask(command.replace("FIRST", "s0".ljust(width, "-") + "/" + tasks[0]["name"]))


def a_line_for_each_of_the_most_services():
    for width, limit in [(36, "256M"), (200, "400M")]:
        with server(STET_MEMORY=limit):
            report([task("r", ["lock"])] * 33_332 + [task("w", of=["lock"])], 1, rounds=1, width=width)
            assert len(ask("blockers by service")) == 33_332


def a_shortage_of_memory():
    play({f"s{at}": [] for at in range(0, 33_000, 90)}, rounds=1)
    fill_memory()
    with socket.create_connection(ADDRESS, timeout=120) as connection:
        connection.sendall(b"blockers\n")
        connection.shutdown(socket.SHUT_WR)  # Otherwise the server would wait 30 s for memory.
        assert connection.makefile().read() == "error: the server is busy\n"

    # Room comes back as the services expire.
    deadline = time.monotonic() + 60
    while time.monotonic() < deadline:
        with contextlib.suppress(TimeoutError):
            assert send(encode("new", 1, []), timeout=1)[0] in ("ok", "stale")
            return
    raise AssertionError("no snapshot was taken again")


print("a_full_quota_in_256_mb")
with server(STET_MEMORY="256M"):
    a_full_quota_in_256_mb()

print("commands_that_fit_are_answered")
commands_that_fit_are_answered()

print("a_line_for_each_of_the_most_services")
a_line_for_each_of_the_most_services()

print("a_shortage_of_memory")
with server(expiry="15s", STET_MEMORY="32M"):
    a_shortage_of_memory()
