#!/usr/bin/env python3
"""Runs jobs that end by becoming the `run` that waits for their next time."""
import time

from harness import (
    Daemon, claims, daily_in, expect_ok, run_checks, start, status, wait_for, write_script,
)

BOOK_A_CHORE = 'exec bedtime run --between +1h +2h "$0"'


def start_job(*options, first_line="", last_line):
    """The job prints the claims that it runs under."""
    write_script("job", first_line, "echo ran $(bedtime status | grep ^claim)", last_line)
    return start("bedtime", "run", *options, "./job")


def waits_for_the_next_occurrence():
    daemon = Daemon()
    expect_ok(f"every b {daily_in(-60, length=120)}")
    job = start_job("--on", "b", last_line='exec bedtime run --on b "$0"')
    assert job.output.next() == f"ran claim b by process {job.pid}"
    daemon.wait_for_next_sleep()
    assert claims() == []

    # Replacing the schedule stands in for waiting a day.
    expect_ok(f"every b {daily_in(-60, length=121)}")
    assert job.output.next() == f"ran claim b by process {job.pid}"
    daemon.wait_for_next_sleep()
    expect_ok("cancel b")
    assert job.wait(20) == 1 and job.output.rest() == ""


def waits_for_a_window():
    daemon = Daemon()
    job = start_job(last_line=BOOK_A_CHORE)
    assert job.output.next() == f"ran claim job by process {job.pid}"
    daemon.wait_for_next_sleep()
    _phase, _waking, window = status()
    assert window.startswith("window job ") and window.endswith(f" for process {job.pid}")


def keeps_a_claim_of_another_name():
    daemon = Daemon()
    job = start_job(first_line="bedtime busy other", last_line=BOOK_A_CHORE)
    job.output.next()
    wait_for(lambda: claims() == [f"claim other by process {job.pid}"])
    slept = daemon.sleeps()
    time.sleep(4)
    assert daemon.sleeps() == slept and status()[0] == "awake because other is busy"


run_checks(waits_for_the_next_occurrence, waits_for_a_window, keeps_a_claim_of_another_name)
