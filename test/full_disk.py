#!/usr/bin/env python3
"""Has every write fail, even the log's, and checks that the daemon still does its job."""
import os
import resource
import subprocess
import time

PROGRAM = [os.environ["PROGRAM"], "--socket", "socket"]


def bedtime(arguments):
    return subprocess.run([*PROGRAM, *arguments.split()], capture_output=True, text=True)


def wait_for_status(condition):
    deadline = time.monotonic() + 20
    while not condition(status := bedtime("status").stdout):
        assert time.monotonic() < deadline, status
        time.sleep(0.05)


def start_daemon():
    options = "serve --sleep true --state state --linger 1s --warning 1s"
    with open("/dev/full", "w") as log:
        started = subprocess.Popen([*PROGRAM, *options.split()], stderr=log)
    wait_for_status(bool)
    return started


def limit_file_size(limit):
    hard_limit = resource.getrlimit(resource.RLIMIT_FSIZE)[1]
    resource.prlimit(daemon.pid, resource.RLIMIT_FSIZE, (limit, hard_limit))


daemon = start_daemon()
try:
    limit_file_size(0)
    cleaning = bedtime("run echo cleaning")
    assert (cleaning.returncode, cleaning.stdout) == (0, "cleaning\n"), cleaning
    wait_for_status(lambda status: status.startswith("awake because the machine has just woken"))

    assert bedtime("busy download").returncode == 0
    assert bedtime("wake b +1h +2h").returncode == 1
    phase, unsaved, claim = bedtime("status").stdout.splitlines()
    assert unsaved.startswith("unsaved because "), unsaved

    limit_file_size(1 << 20)
    time.sleep(5)
    daemon.kill()
    daemon.wait()
    daemon = start_daemon()
    assert bedtime("status").stdout.splitlines() == [phase, claim]
finally:
    daemon.kill()
