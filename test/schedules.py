#!/usr/bin/env python3
"""Runs real jobs on schedules, and fills the quota of schedules and the waiting room."""
import time

from harness import Daemon, ask, daily_in, expect_ok, long_name, run_checks, send, start

QUOTA = 1000


def start_job(*command):
    job = start("bedtime", "run", "--on", "backup", *command)
    time.sleep(0.3)
    return job


def run_waits_through_a_replacement_and_a_restart():
    daemon = Daemon("--linger 1h")
    expect_ok(f"every backup {daily_in(3600)}")
    job = start_job("bedtime", "status")
    expect_ok(f"every backup {daily_in(3)}")
    daemon.restart()
    job.wait(20)
    assert f"\nclaim backup by process {job.pid}\n" in job.output.rest()


def occurrence_goes_to_one_live_run():
    daemon = Daemon("--linger 1h")
    expect_ok(f"every backup {daily_in(3600)}")
    killed = start_job("echo", "wrong")
    again = start_job("sh", "-c", "echo first; exec bedtime run --on backup echo wrong")

    # A run that's killed while the daemon is stalled doesn't use up the occurrence.
    expect_ok(f"every backup {daily_in(3)}")
    daemon.freeze()
    killed.kill()
    time.sleep(3)
    daemon.thaw()
    assert again.output.next() == "first"

    # A job that becomes another run doesn't get the same occurrence again.
    time.sleep(1)
    expect_ok("cancel backup")
    assert again.wait(20) == 1 and again.output.rest() == ""


def every_schedule_can_have_a_waiting_client():
    Daemon("--linger 1h")
    began = time.monotonic()
    later = daily_in(3600)
    for number in range(QUOTA):
        assert ask(f"every {long_name(number)} {later}") == "ok\n"
    assert ask(f"every extra {later}") == "error there are too many schedules\n"
    waiters = [send(f"take {long_name(number)} {long_name(0)}") for number in range(QUOTA)]
    listing = ask("status")
    assert listing.count("\nschedule ") == listing.count("\nwindow ") == QUOTA
    assert ask(f"take {long_name(0)} extra") == "error too many clients are waiting\n"

    # One that's turned away gives up nothing, even if it's idle.
    assert ask(f"busy {long_name(0)}") == "ok\n"
    assert ask(f"take {long_name(0)} extra idle") == "error too many clients are waiting\n"
    assert ask(f"done {long_name(0)}") == "ok\n"
    print(f"filling both took {time.monotonic() - began:.2f} s")

    began = time.monotonic()
    for number, waiter in enumerate(waiters):
        assert ask(f"every {long_name(number)} {daily_in(-60)} throughout") == "ok\n"
        assert waiter.read() == "ok\n"
    assert ask("status").count("\nclaim ") == QUOTA
    print(f"replacing, opening and taking each took {time.monotonic() - began:.2f} s")


run_checks(
    run_waits_through_a_replacement_and_a_restart,
    occurrence_goes_to_one_live_run,
    every_schedule_can_have_a_waiting_client,
)
