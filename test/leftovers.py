#!/usr/bin/env python3
"""Ends a sleep command in every way, and checks that only a success leaves its helpers running."""
import os
import signal
import time

from harness import Daemon, expect_ok, is_running, read_file, run_checks, write_script

# Each is a way to start a helper, which notes its process ID and then waits.
HELPERS = [
    "./helper &",
    "(./helper &)",
    "(./helper; true) &",
    "bash -c 'set -m; ./helper &'",
    "setsid --fork ./helper",
    "setsid --fork sh -c './helper; true'",
    "(trap '' HUP INT QUIT TERM; ./helper) &",
]

# How the command ends, and what the log then says.
ENDINGS = {
    "exit 0": "the machine has just woken",
    "exit 1": "the sleep command exited with 1",
    "exit 137": "the sleep command exited with 137",
    "kill -TERM $$": "the sleep command was killed by signal 15",
    "kill -KILL 0": "the sleep command was killed by signal 9",
    "sleep 60": "the sleep command took too long",
}

# In a development build, Stet's runtime adds this to the log. It isn't one of the daemon's events.
RUNTIME_NOTE = "Exec: a child started with group: :tree exited"


def read_pids(path):
    return [int(line) for line in read_file(path).splitlines()]


def next_event(daemon):
    line = daemon.log.next()
    return daemon.log.next() if line.startswith(RUNTIME_NOTE) else line


def sleep_once(daemon, ending):
    """Returns the helpers that the command started, once a claim has been accepted after it."""
    open("pids", "w").close()
    wait = f"until [ $(wc -l < pids) = {len(HELPERS)} ]; do sleep 0.02; done"
    write_script("suspend", *HELPERS, wait, ending)
    expect_ok("done film")
    daemon.log.skip_past("sleeping")
    expect_ok("busy film")

    started = read_pids("pids")
    running = list(filter(is_running, started))
    assert len(started) == len(HELPERS)
    assert running == (started if ending == "exit 0" else []), f"{ending} left {running}"
    assert next_event(daemon) == f"awake because {ENDINGS[ending]}", ending
    return started


def only_a_success_leaves_helpers(ending):
    write_script("helper", "echo $$ >> all_pids", "echo $$ >> pids", "exec sleep 60")
    open("all_pids", "w").close()
    daemon = Daemon("--linger 2s --warning 1s --sleep-timeout 8s", sleep="./suspend")
    assert daemon.log.next().startswith("awake")
    expect_ok("busy film")
    try:
        # What a successful command left outlasts the next one, and the daemon.
        services = sleep_once(daemon, "exit 0")
        sleep_once(daemon, ending)
        daemon.kill()
        time.sleep(0.5)
        assert all(map(is_running, services)), ending
    finally:
        for pid in filter(is_running, read_pids("all_pids")):
            os.kill(pid, signal.SIGKILL)


run_checks(*[(only_a_success_leaves_helpers, ending) for ending in ENDINGS], side_by_side=True)
