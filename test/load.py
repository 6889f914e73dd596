#!/usr/bin/env python3
"""Fills each of the daemon's quotas, and checks that it still answers, warns and sleeps."""
import contextlib
import json
import os
import resource
import socket
import subprocess
import time

QUOTA = 10_000
MAX_WAITING = 1000
PROGRAM = os.environ["PROGRAM"]

hard_limit = resource.getrlimit(resource.RLIMIT_NOFILE)[1]
resource.setrlimit(resource.RLIMIT_NOFILE, (hard_limit, hard_limit))
with open("suspend", "w") as script:
    script.write('#!/bin/sh\necho "$1" > alarm\nexec sleep 60\n')
os.chmod("suspend", 0o755)


def wait_for(condition):
    deadline = time.monotonic() + 30
    while not condition():
        assert time.monotonic() < deadline, "it took too long"
        time.sleep(0.05)


def start_daemon(*more_options):
    options = "--socket socket serve --sleep ./suspend --state state --linger 3s --warning 1s"
    command = [PROGRAM, *options.split(), *more_options]
    started = subprocess.Popen(command, stderr=subprocess.DEVNULL)
    wait_for(lambda: status().returncode == 0)
    return started


def status():
    return subprocess.run([PROGRAM, "--socket", "socket", "status"], capture_output=True)


def count_lines(*first_words):
    lines = status().stdout.decode().splitlines()
    return [sum(line.startswith(word + " ") for line in lines) for word in first_words]


def send(request):
    with socket.socket(socket.AF_UNIX) as connection:
        connection.connect("socket")
        connection.sendall(request.encode() + b"\n")
        connection.settimeout(30)
        return connection.makefile()


def ask(request):
    with send(request) as reply:
        return reply.read()


def take_alarm():
    wait_for(lambda: os.path.exists("alarm") and os.path.getsize("alarm") > 0)
    with open("alarm") as file:
        alarm = int(file.read())
    os.remove("alarm")
    return alarm


def long_name(number):
    return f"{number:x>200}"


def timestamp(seconds):
    return time.strftime("%Y-%m-%dT%H:%M:%SZ", time.gmtime(seconds))


first = int(time.time()) + 86_400
holder = subprocess.Popen(["sleep", "120"])
daemon = start_daemon()
try:
    assert ask(f"busy seed {holder.pid}") == "ok\n"

    # A watcher that stops reading is cut off, so that it can't take old news for the latest.
    stuck = send("watch")
    assert stuck.readline() == "awake because seed is busy\n"
    for number in range(25_000):
        assert ask(f"object {long_name(number)}") == "ok\n"
    with contextlib.suppress(ConnectionResetError):
        assert len(stuck.read()) < 4 << 20

    # Most of each quota is written to the file, since every request would wait for the disk.
    daemon.kill()
    daemon.wait()
    with open("state/ledger.json") as file:
        saved = json.load(file)
    owner = saved["ledger"]["claims"][0]["owner"]
    saved["ledger"] = {
        "claims": [{"name": long_name(n), "owner": owner} for n in range(QUOTA - 1)],
        "bookings": [
            {
                "name": long_name(n),
                "window": {"from": timestamp(first + n), "until": timestamp(first + n + 1)},
            }
            for n in reversed(range(QUOTA - 2))
        ],
    }
    with open("state/ledger.json", "w") as file:
        json.dump(saved, file)

    daemon = start_daemon()
    began = time.monotonic()
    assert ask(f"busy last {holder.pid}") == "ok\n"
    assert ask("busy extra") == "error there are too many claims\n"
    assert ask(f"busy last {holder.pid}") == "ok\n", "a repeat needs no room"
    assert count_lines("claim") == [QUOTA]

    # A chore will be a claim, so it needs the room for one, and keeps it.
    assert ask(f"chore extra 0 {first}") == "error there are too many claims\n"
    assert ask(f"done last {holder.pid}") == "ok\n"
    for request in ["wake last", "chore last"] * 2:
        assert ask(f"{request} {first + QUOTA} {first + QUOTA}") == "ok\n"
    assert ask("busy extra") == "error there are too many claims\n"
    assert ask(f"wake extra {first} {first}") == "error there are too many windows\n"
    assert count_lines("claim", "window", "waking") == [QUOTA - 1, QUOTA, QUOTA // 2]
    print(f"13 requests on a full ledger took {time.monotonic() - began:.2f} s")

    watchers = [send("watch") for _ in range(MAX_WAITING)]
    assert all(watcher.readline().startswith("awake") for watcher in watchers)
    assert ask("watch") == "error there are too many watchers\n"

    began = time.monotonic()
    waiters = [send("wait last") for _ in range(MAX_WAITING)]
    assert ask("wait last") == "error too many clients are waiting\n"
    assert ask("object guest") == "ok\n"
    print(f"filling the waiting room took {time.monotonic() - began:.2f} s")

    holder.kill()
    for watcher in watchers:
        assert any(line.startswith("warning") for line in watcher)
    assert take_alarm() == first + 1 - 30

    # The greatest limit leaves that alarm alone, and a shorter one runs from the sleep's start.
    daemon.kill()
    daemon.wait()
    daemon = start_daemon("--longest-sleep", "36000y")
    assert take_alarm() == first + 1 - 30
    daemon.kill()
    daemon.wait()
    began = time.time()
    daemon = start_daemon("--longest-sleep", "6h")
    assert int(began) + 3 + 1 <= take_alarm() - 6 * 3600 <= time.time()
finally:
    daemon.kill()
    holder.kill()
