#!/usr/bin/env python3
"""Has every write fail, even the log's, and checks that the daemon still does its job."""
import resource
import time

from harness import Daemon, bedtime, expect_ok, run_checks, status, wait_for


def limit_file_size(daemon, limit):
    hard_limit = resource.getrlimit(resource.RLIMIT_FSIZE)[1]
    resource.prlimit(daemon.process.pid, resource.RLIMIT_FSIZE, (limit, hard_limit))


def works_unsaved_and_saves_later():
    daemon = Daemon("--linger 1s --warning 1s", stderr=open("/dev/full", "w"))
    limit_file_size(daemon, 0)
    cleaning = bedtime("run echo cleaning")
    assert (cleaning.returncode, cleaning.stdout) == (0, "cleaning\n"), cleaning
    wait_for(lambda: status()[:1] == ["awake because the machine has just woken"])

    expect_ok("busy download")
    assert bedtime("wake b +1h +2h").returncode == 1
    phase, unsaved, claim = status()
    assert unsaved.startswith("unsaved because "), unsaved

    limit_file_size(daemon, 1 << 20)
    time.sleep(5)
    daemon.restart()
    assert status() == [phase, claim]


run_checks(works_unsaved_and_saves_later)
