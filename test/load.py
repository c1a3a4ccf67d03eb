#!/usr/bin/env python3
"""Runs the built server on real sockets, with the quota filled by graphs of awkward shapes."""
import itertools
import socket
import threading
import time
from concurrent.futures import ThreadPoolExecutor

from harness import ADDRESS, ask, encode, play, report, ring, send, server, task


# How many snapshots the server takes in a second, when 100 are always waiting for it.
def intake_rate(seqs=itertools.count()):
    with socket.socket(socket.AF_INET, socket.SOCK_DGRAM) as sender:
        sender.settimeout(30)
        for _ in range(100):
            sender.sendto(encode("busy", next(seqs), []), ADDRESS)
        deadline, taken = time.monotonic() + 1, 0
        while time.monotonic() < deadline:
            assert sender.recv(100).startswith(b"ok")
            sender.sendto(encode("busy", next(seqs), []), ADDRESS)
            taken += 1
        return taken


def poll(command, done):
    with socket.create_connection(ADDRESS, timeout=120) as connection:
        while not done.is_set():
            connection.sendall(command.encode() + b"\n")
            tail = b"\n"
            while tail != b"\nend\n":
                received = connection.recv(1 << 20)
                assert received, f"{command} was cut short: {tail}"
                tail = (tail + received[-5:])[-5:]


# The rate is compared with the same server's when it's left alone, so a slow machine passes too.
def expect_intake_while_polled(command):
    alone, done = intake_rate(), threading.Event()
    with ThreadPoolExecutor(16) as operators:
        polls = [operators.submit(poll, command, done) for _ in range(16)]
        try:
            time.sleep(0.3)
            polled = intake_rate()
        finally:
            done.set()
        for each in polls:
            each.result()
    print(f"  {command}: {polled} snapshots were taken meanwhile, against {alone} alone")
    assert polled > alone / 20


def one_ring_with_the_longest_names():
    report(ring(33_000, width=200), per_service=90)
    assert send(encode("more", 1, [task(f"t{at}") for at in range(1000)])) == ["full"]
    with ThreadPoolExecutor(4) as operators:
        for warning, *lines in operators.map(ask, ["deadlocks"] * 4):
            assert warning.startswith("warning: a snapshot from more was refused as full ")
            assert lines[0].startswith("confirmed") and len(lines) == 1 + 4 * 33_000
    assert ask("blockers")[1].startswith("33000 delayed by confirmed deadlock")


def a_service_for_each_task():
    report(ring(25_000), per_service=1)
    assert len(ask("services")) == 25_000
    assert ask("blockers") == ["25000 delayed by confirmed deadlock s0/0 (25000 tasks)"]


def operators_who_poll_many_services():
    for at in range(50_000):
        assert send(encode(f"s{at}", 1, []))[0] == "ok"
    for command in ["blockers 1", "deadlocks", "services"]:
        expect_intake_while_polled(command)


def operators_who_poll_a_large_graph():
    report(ring(33_000, width=200), per_service=90)
    for command in ["blockers", "deadlocks"]:
        expect_intake_while_polled(command)


def many_readers_of_one_lock():
    readers = [task(f"r{at}", ["lock"]) for at in range(24_900)]
    report(readers + [task(f"w{at}", of=["lock"]) for at in range(24_900)])
    lines = ask("blockers")
    assert len(lines) == 24_900 and all(line.startswith("24900 delayed by task") for line in lines)
    readers_by_service = sorted((f"s{at}", len(readers[at:at + 500])) for at in range(0, 24_900, 500))
    assert ask_promptly("blockers by service") == [
        f"24900 delayed by service {name} ({count} running tasks)" for name, count in readers_by_service
    ]


def a_service_for_each_reader():
    names = [str(at).zfill(200) for at in range(33_332)]
    play({**{name: [task("r", ["lock"])] for name in names}, "web": [task("w", of=["lock"])]}, rounds=1)
    assert ask_promptly("blockers by service") == [f"1 delayed by service {name} (1 running task)" for name in names]


def many_readers_who_all_upgrade():
    report([task(f"r{at}", ["lock"], of=["lock"], upgrade=True) for at in range(33_000)])
    assert ask("blockers") == ["33000 delayed by confirmed deadlock s0/r0 (33000 tasks)"]
    assert len(ask("deadlocks")) == 2 + 3 * 33_000


def upgrades_of_many_things_that_nobody_shares():
    rows = lambda at: [f"{at}.{row}" for row in range(2_490)]
    report([task(f"t{at}", rows(at), of=rows(at), upgrade=True) for at in range(20)], 1)
    lines = ask("blockers")
    assert len(lines) == 49_800 and all(line.endswith("nobody else reports holding") for line in lines)
    assert ask("deadlocks") == []


def many_roots_of_one_long_chain():
    roots = [task(f"r{at}", ["c0", f"own{at}"]) for at in range(12_000)]
    owners = [task(f"o{at}", of=[f"own{at + i}" for i in range(10)]) for at in range(0, 12_000, 10)]
    report(roots + owners + [task(f"t{at}", [f"c{at + 1}"], of=[f"c{at}"]) for at in range(16_000)], 300)

    # Snapshots are still taken while a slow report is worked out.
    with ThreadPoolExecutor(1) as operator:
        reply, seq = operator.submit(ask, "blockers"), 0
        while not reply.done():
            seq += 1
            assert send(encode("busy", seq, []))[0] == "ok"
    print(f"  {seq} snapshots were taken meanwhile")
    assert seq > 100
    lines = reply.result()
    assert len(lines) == 12_000 and all(line.startswith("16001 delayed by task") for line in lines)
    names = sorted(f"s{at}" for at in range(0, 12_000, 300))
    assert ask_promptly("blockers by service") == [f"16030 delayed by service {name} (300 running tasks)" for name in names]


# Each knot only comes apart from the rest once the one before it has, so the time that this
# takes grows with the square of the count.
def knots_inside_knots():
    count, tasks = 3_000, []
    for at in range(count):
        tasks.append(task(f"k{at}", [f"k{at}"], "all", [f"k{at}", f"link{at}"]))
        tasks.append(task(f"link{at + 1}", [f"link{at + 1}"], "any", [f"k{at}", "hub"]))
    report(tasks + [task(f"hub{at}", ["hub"], of=[f"k{at + i}" for i in range(100)]) for at in range(0, count, 100)], 50)
    assert sum(line.startswith("confirmed") for line in ask("deadlocks")) == count


# Services from s000 on each get tasks t00 to t99. `shape` makes a task from its name and number.
def report_fleet(shape, count=30_000):
    play({f"s{s:03}": [shape(f"t{t:02}", 100 * s + t) for t in range(100)] for s in range(count // 100)})


def label(number):
    return f"s{number // 100:03}/t{number % 100:02}"


def ask_promptly(command):
    started = time.monotonic()
    lines = ask(command)
    assert time.monotonic() - started < 10
    return lines


def expect_victims(numbers, count=30_000):
    advice = f"for a cost of {len(numbers)}, end {' '.join(map(label, numbers))}"
    assert ask_promptly("victims") == [f"confirmed deadlock s000/t00 ({count} tasks): {advice}"]


def victims_of_a_ring():
    report_fleet(lambda name, at: task(name, [f"x{at}"], of=[f"x{(at + 1) % 30_000}"]))
    expect_victims([29_999])
    assert ask_promptly("without s299/t99") == ["would go on: 29999 of 29999 waiting"]
    longest_line = " ".join(["without", *map(label, range(454))]).ljust(4_096)
    assert ask_promptly(longest_line) == ["would go on: 29546 of 29546 waiting"]


def victims_among_upgrades():
    report_fleet(lambda name, _: task(name, ["row"], of=["row"], upgrade=True))
    expect_victims(range(1, 30_000))
    assert ask_promptly("without s299/t99") == [
        "would go on: 0 of 29999 waiting",
        "29999 delayed by confirmed deadlock s000/t00 (29999 tasks)",
    ]


# Such a task takes four entries, so fewer fit in the quota.
def neighbors(at):
    return [f"x{(at + step) % 24_000}" for step in (-1, 1)]


def victims_who_need_both_neighbors():
    report_fleet(lambda name, at: task(name, [f"x{at}"], "all", neighbors(at)), 24_000)
    expect_victims(range(1, 24_000, 2), 24_000)


def victims_who_need_either_neighbor():
    report_fleet(lambda name, at: task(name, [f"x{at}"], "any", neighbors(at)), 24_000)
    expect_victims([23_999], 24_000)


def victims_among_the_readers_of_two_locks():
    report_fleet(lambda name, at: task(name, [f"x{at // 15_000}"], of=[f"x{1 - at // 15_000}"]))
    expect_victims(range(15_000, 30_000))


def two_victims_in_place_of_a_crowd():
    report_fleet(lambda name, at: task(name, ["p"], of=["row"]) if at < 2 else task(name, ["row"], of=["p"]))
    expect_victims([0, 1])


def the_largest_datagram():
    datagram = encode("shop", 1, ring(800))
    assert send(datagram.ljust(65_507))[0] == "ok"
    assert send(b'{"tasks":' + b"[" * 65_000)[0] == "bad"
    warning, *roots = ask("blockers")
    assert warning.startswith("warning: a snapshot from 127.0.0.1:") and " was refused as bad " in warning
    assert roots == ["800 delayed by suspected deadlock shop/0 (800 tasks)"]


for check in [
    the_largest_datagram,
    one_ring_with_the_longest_names,
    a_service_for_each_task,
    operators_who_poll_many_services,
    operators_who_poll_a_large_graph,
    many_readers_of_one_lock,
    a_service_for_each_reader,
    many_readers_who_all_upgrade,
    upgrades_of_many_things_that_nobody_shares,
    many_roots_of_one_long_chain,
    knots_inside_knots,
    victims_of_a_ring,
    victims_among_upgrades,
    victims_who_need_both_neighbors,
    victims_who_need_either_neighbor,
    victims_among_the_readers_of_two_locks,
    two_victims_in_place_of_a_crowd,
]:
    print(check.__name__)
    with server():
        check()
