"""What the scripts share: starting the built server, and playing its services and operators."""
import contextlib
import json
import os
import socket
import subprocess
import time

ADDRESS = ("127.0.0.1", int(os.environ["PORT"]))


@contextlib.contextmanager
def server(expiry="10m", **variables):
    address = "%s:%d" % ADDRESS
    command = [os.environ["PROGRAM"], "--snapshots", address, "--operators", address, "--expiry", expiry]
    process = subprocess.Popen(command, stdout=subprocess.PIPE, env={**os.environ, **variables})
    try:
        assert process.stdout.readline().startswith(b"listening")
        yield process
        process.terminate()
        assert process.wait(10) == 0
    finally:
        process.kill()


def task(name, holds=(), needs="all", of=(), upgrade=False):
    result = {"name": name, "holds": list(holds)}
    if of:
        result["awaits"] = {"id": 1, "needs": needs, "of": list(of)}
    if upgrade:
        result["awaits"]["upgrade"] = True
    return result


def encode(service, seq, tasks, after=None, boot=1):
    snapshot = {"service": service, "boot": boot, "seq": seq, "after": after, "tasks": tasks}
    return json.dumps(snapshot, separators=(",", ":")).encode()


def send(datagram, timeout=30):
    with socket.socket(socket.AF_INET, socket.SOCK_DGRAM) as sender:
        sender.settimeout(timeout)
        sender.sendto(datagram, ADDRESS)
        return sender.recv(65536).decode().split()


def play(services, rounds=3):
    receipts = {}
    for seq in range(rounds):
        for service, tasks in services.items():
            answer = send(encode(service, seq, tasks, receipts.get(service)))
            assert answer[0] == "ok", answer
            receipts[service] = answer[1]


def report(tasks, per_service=500, rounds=3, width=1):
    starts = range(0, len(tasks), per_service)
    play({f"s{at}".ljust(width, "-"): tasks[at:at + per_service] for at in starts}, rounds)


def ask(command):
    started = time.monotonic()
    with socket.create_connection(ADDRESS, timeout=120) as connection:
        connection.sendall(command.encode() + b"\n")
        lines = []
        for line in connection.makefile():
            if line == "end\n":
                print(f"  {command[:40]}: {len(lines)} lines in {time.monotonic() - started:.2f}s")
                return lines
            lines.append(line.rstrip("\n"))
    raise AssertionError(f"{command} was cut short: {lines[-1:]}")


def ring(size, width=1):
    name = lambda at: str(at % size).zfill(width)
    return [task(name(at), [name(at)], of=[name(at + 1)]) for at in range(size)]


# Gives the services s0, s90, s180 and so on long names for their tasks, until a snapshot is dropped.
# They have to have reported once, since a known service can take memory further than a new one.
def fill_memory():
    tasks = ring(33_000, width=200)
    for at in range(0, 33_000, 90):
        try:
            assert send(encode(f"s{at}", 1, tasks[at:at + 90]), timeout=3)[0] == "ok"
        except TimeoutError:
            return
    raise AssertionError("memory didn't run short")
