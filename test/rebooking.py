#!/usr/bin/env python3
"""Runs jobs that end by becoming the `run` that waits for their next time."""
import os
import subprocess
import time

from harness import claims, daemon, running, sleeps, status, wait_for


def start(*options, first_line="", last_line):
    """The job prints the claims that it runs under."""
    with open("job", "w") as script:
        script.write(f"#!/bin/sh\n{first_line}\necho ran $(bedtime status | grep ^claim)\n{last_line}\n")
    os.chmod("job", 0o755)
    return running("bedtime", "run", *options, "./job", stdout=subprocess.PIPE)


def offer_occurrence():
    """It replaces the schedule, which stands in for waiting a day."""
    ends = [time.strftime("%H:%M:%S", time.gmtime(time.time() + shift)) for shift in (-60, 60)]
    subprocess.run(["bedtime", "every", "b", "daily", *ends], check=True)


def wait_for_sleep():
    slept = sleeps()
    wait_for(lambda: sleeps() > slept)


with daemon():
    offer_occurrence()
    with start("--on", "b", last_line='exec bedtime run --on b "$0"') as job:
        assert job.stdout.readline() == f"ran claim b by process {job.pid}\n"
        wait_for_sleep()
        assert claims() == []
        offer_occurrence()
        assert job.stdout.readline() == f"ran claim b by process {job.pid}\n"
        wait_for_sleep()
        subprocess.run(["bedtime", "cancel", "b"], check=True)
        assert job.wait(20) == 1 and job.stdout.read() == ""

    rebook = 'exec bedtime run --between +1h +2h "$0"'
    with start(last_line=rebook) as job:
        assert job.stdout.readline() == f"ran claim job by process {job.pid}\n"
        wait_for_sleep()
        _, waking, window = status()
        assert window.startswith("window job ") and window.endswith(f" for process {job.pid}")

    with start(first_line="bedtime busy other", last_line=rebook) as job:
        job.stdout.readline()
        wait_for(lambda: claims() == [f"claim other by process {job.pid}"])
        slept = sleeps()
        time.sleep(4)
        assert sleeps() == slept and status()[0] == "awake because other is busy"
