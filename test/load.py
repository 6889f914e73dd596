#!/usr/bin/env python3
"""Fills each of the daemon's quotas, and checks that it still answers, warns and sleeps."""
import contextlib
import json
import os
import time

from harness import (
    Daemon, ask, long_name, read_file, run_checks, send, start, status, timestamp, wait_for,
    write_script,
)

QUOTA = 10_000
MAX_WAITING = 1000

# When the first window of a full ledger opens, and the alarm for the waking that serves it.
FIRST = int(time.time()) + 86_400
FIRST_ALARM = FIRST + 1 - 30


def start_busy_daemon():
    """Returns it, and a process that has a claim named seed."""
    write_script("suspend", 'echo "$1" > alarm', "exec sleep 60")
    holder = start("sleep", "120")
    daemon = Daemon("--linger 3s --warning 1s", sleep="./suspend")
    assert ask(f"busy seed {holder.pid}") == "ok\n"
    return daemon, holder


def restart_nearly_full(daemon):
    """Leaves room for one claim and two windows. It writes the file, as requests would be slow."""
    daemon.kill()
    saved = json.loads(read_file("state/ledger.json"))
    owner = saved["ledger"]["claims"][0]["owner"]
    saved["ledger"] = {
        "claims": [{"name": long_name(n), "owner": owner} for n in range(QUOTA - 1)],
        "bookings": [
            {
                "name": long_name(n),
                "window": {"from": timestamp(FIRST + n), "until": timestamp(FIRST + n + 1)},
            }
            for n in reversed(range(QUOTA - 2))
        ],
    }
    with open("state/ledger.json", "w") as file:
        json.dump(saved, file)
    daemon.start()


def count_lines(*first_words):
    lines = status()
    return [sum(line.startswith(word + " ") for line in lines) for word in first_words]


def take_alarm():
    wait_for(lambda: os.path.exists("alarm") and os.path.getsize("alarm") > 0, seconds=30)
    alarm = int(read_file("alarm"))
    os.remove("alarm")
    return alarm


def fill_ledger(holder):
    began = time.monotonic()
    assert ask(f"busy last {holder.pid}") == "ok\n"
    assert ask("busy extra") == "error there are too many claims\n"
    assert ask(f"busy last {holder.pid}") == "ok\n", "a repeat needs no room"
    assert count_lines("claim") == [QUOTA]

    # A chore will be a claim, so it needs the room for one, and keeps it.
    assert ask(f"chore extra 0 {FIRST}") == "error there are too many claims\n"
    assert ask(f"done last {holder.pid}") == "ok\n"
    for request in ["wake last", "chore last"] * 2:
        assert ask(f"{request} {FIRST + QUOTA} {FIRST + QUOTA}") == "ok\n"
    assert ask("busy extra") == "error there are too many claims\n"
    assert ask(f"wake extra {FIRST} {FIRST}") == "error there are too many windows\n"
    assert count_lines("claim", "window", "waking") == [QUOTA - 1, QUOTA, QUOTA // 2]
    print(f"13 requests on a full ledger took {time.monotonic() - began:.2f} s")


def fill_connections():
    """Returns the watchers, and the clients that wait for the chore that `fill_ledger` booked."""
    watchers = [send("watch") for _ in range(MAX_WAITING)]
    assert all(watcher.readline().startswith("awake") for watcher in watchers)
    assert ask("watch") == "error there are too many watchers\n"

    began = time.monotonic()
    waiters = [send("wait last") for _ in range(MAX_WAITING)]
    assert ask("wait last") == "error too many clients are waiting\n"
    assert ask("object guest") == "ok\n"
    print(f"filling the waiting room took {time.monotonic() - began:.2f} s")
    return watchers, waiters


def stuck_watcher_is_cut_off():
    """Otherwise it could take old news for the latest."""
    start_busy_daemon()
    stuck = send("watch")
    assert stuck.readline() == "awake because seed is busy\n"
    for number in range(25_000):
        assert ask(f"object {long_name(number)}") == "ok\n"
    with contextlib.suppress(ConnectionResetError):
        assert len(stuck.read()) < 4 << 20


def full_daemon_warns_and_sleeps():
    daemon, holder = start_busy_daemon()
    restart_nearly_full(daemon)
    fill_ledger(holder)
    watchers, _waiters = fill_connections()

    holder.kill()
    for watcher in watchers:
        assert any(line.startswith("warning") for line in watcher)
    assert take_alarm() == FIRST_ALARM

    # The greatest limit leaves that alarm alone, and a shorter one runs from the sleep's start.
    daemon.restart("--longest-sleep", "36000y")
    assert take_alarm() == FIRST_ALARM
    daemon.kill()
    began = time.time()
    daemon.start("--longest-sleep", "6h")
    assert int(began) + 3 + 1 <= take_alarm() - 6 * 3600 <= time.time()


run_checks(stuck_watcher_is_cut_off, full_daemon_warns_and_sleeps)
