#!/usr/bin/env python3
"""Checks that a job which keeps calling `exec` from a second thread counts as running throughout."""
import os
import shutil
import socket
import subprocess
import sys
import time

from harness import claims, daemon, running, sleeps, wait_for

JOB = """
#include <pthread.h>
#include <unistd.h>
static void *go(void *argv) { execv(*(char **)argv, argv); return 0; }
int main(int argc, char **argv) { pthread_t t; pthread_create(&t, 0, go, argv); for (;;) pause(); }
"""

if not shutil.which("cc"):
    with open(os.environ["SKIP_FILE"], "w") as reason:
        reason.write("there's no C compiler")
    sys.exit()

subprocess.run("cc -pthread -o job -x c -".split(), input=JOB, text=True, check=True)


def ask(request):
    with socket.socket(socket.AF_UNIX) as connection:
        connection.connect("socket")
        connection.sendall(request.encode() + b"\n")
        connection.settimeout(30)
        return connection.makefile().read()


with daemon(), running("bedtime", "run", "./job") as job:
    held = [f"claim job by process {job.pid}"]
    wait_for(lambda: claims() == held)
    slept = sleeps()

    # Each request has the daemon look the process up.
    deadline = time.monotonic() + 10
    while time.monotonic() < deadline:
        reply = ask(f"busy x {job.pid}")
        assert reply == "ok\n", reply
    assert claims() == [*held, f"claim x by process {job.pid}"] and sleeps() == slept

    # Nothing reaps it yet, so it's a zombie.
    job.kill()
    time.sleep(1)
    assert claims() == []
