#!/usr/bin/env python3
"""Stalls the daemon just as it starts a warning, and checks that a watcher still gets all of it."""
import fcntl
import os
import time

from harness import Daemon, Lines, ask, run_checks, send

WARNING_SECONDS = 3


def watcher_gets_the_whole_warning():
    log_reader, log_writer = os.pipe()
    log = Lines(open(log_reader, "rb", buffering=0))
    Daemon(f"--linger 0s --warning {WARNING_SECONDS}s", stderr=log_writer)
    log.skip_past("has just started")
    assert ask("busy film") == "ok\n"
    log.skip_past("film is busy")
    watcher = send("watch")
    assert watcher.readline() == "awake because film is busy\n"

    # The log's pipe is full, so the daemon blocks on the warning's line for longer than it lasts.
    os.write(log_writer, b"x" * fcntl.fcntl(log_writer, fcntl.F_GETPIPE_SZ))
    _release = send("done film")
    time.sleep(WARNING_SECONDS + 1)
    unblocked = time.monotonic()
    log.skip_past("warning")

    assert watcher.readline().startswith("warning")
    assert watcher.readline().startswith("sleeping")
    waited = time.monotonic() - unblocked
    assert waited >= WARNING_SECONDS, f"the warning only lasted {waited:.3f} s"


run_checks(watcher_gets_the_whole_warning)
