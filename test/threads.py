#!/usr/bin/env python3
"""Checks that a job which keeps calling `exec` from a second thread always counts as running."""
import os
import shutil
import time

from harness import Daemon, ask, claims, run, run_checks, start, wait_for

JOB = """
#include <pthread.h>
#include <unistd.h>
static void *go(void *argv) { execv(*(char **)argv, argv); return 0; }
int main(int argc, char **argv) { pthread_t t; pthread_create(&t, 0, go, argv); for (;;) pause(); }
"""


def job_keeps_its_claim():
    run(*"cc -pthread -o job -x c -".split(), input=JOB, check=True)
    daemon = Daemon()
    job = start("bedtime", "run", "./job")
    held = [f"claim job by process {job.pid}"]
    wait_for(lambda: claims() == held)
    slept = daemon.sleeps()

    # Each request has the daemon look the process up.
    deadline = time.monotonic() + 10
    while time.monotonic() < deadline:
        reply = ask(f"busy x {job.pid}")
        assert reply == "ok\n", reply
    assert claims() == [*held, f"claim x by process {job.pid}"] and daemon.sleeps() == slept

    # Nothing reaps it yet, so it's a zombie.
    job.kill()
    time.sleep(1)
    assert claims() == []


if shutil.which("cc"):
    run_checks(job_keeps_its_claim)
else:
    with open(os.environ["SKIP_FILE"], "w") as reason:
        reason.write("there's no C compiler")
