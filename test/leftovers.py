#!/usr/bin/env python3
"""Ends a sleep command in every way, and checks that only a success leaves its helpers running."""
import concurrent.futures
import os
import signal
import subprocess
import tempfile
import time

# Each is a way to start a helper, which notes its process ID and then waits.
HELPERS = [
    "./helper &",
    "(./helper &)",
    "(./helper; true) &",
    "bash -c 'set -m; ./helper &'",
    "setsid --fork ./helper",
    "setsid --fork sh -c './helper; true'",
    "(trap '' HUP INT QUIT TERM; ./helper) &",
]

# How the command ends, and what the log then says.
ENDINGS = {
    "exit 0": "the machine has just woken",
    "exit 1": "the sleep command exited with 1",
    "exit 137": "the sleep command exited with 137",
    "kill -TERM $$": "the sleep command was killed by signal 15",
    "kill -KILL 0": "the sleep command was killed by signal 9",
    "sleep 60": "the sleep command took too long",
}


def write_script(path, lines):
    with open(path, "w") as script:
        script.write("\n".join(["#!/bin/sh", *lines, ""]))
    os.chmod(path, 0o755)


def is_running(pid):
    try:
        with open(f"/proc/{pid}/stat") as stat:
            return stat.read().rpartition(")")[2].split()[0] != "Z"
    except (FileNotFoundError, ProcessLookupError):
        return False


def check(ending):
    folder = tempfile.mkdtemp(dir=".")
    write_script(f"{folder}/helper", ["echo $$ >> pids", "exec sleep 60"])
    program = [os.environ["PROGRAM"], "--socket", "socket"]
    helpers = []

    def sleep_once(last_line):
        """Returns the helpers that the command started, once a claim has been accepted after it."""
        open(f"{folder}/pids", "w").close()
        wait = f"until [ $(wc -l < pids) = {len(HELPERS)} ]; do sleep 0.02; done"
        write_script(f"{folder}/suspend", [*HELPERS, wait, last_line])
        subprocess.run([*program, "done", "film"], cwd=folder, check=True)
        assert any(line.startswith("sleeping") for line in daemon.stderr)
        subprocess.run([*program, "busy", "film"], cwd=folder, check=True)
        with open(f"{folder}/pids") as file:
            started = [int(line) for line in file]
        helpers.extend(started)
        running = list(filter(is_running, started))
        assert len(started) == len(HELPERS)
        assert running == (started if last_line == "exit 0" else []), f"{last_line} left {running}"
        assert f"awake because {ENDINGS[last_line]}\n" == daemon.stderr.readline(), last_line
        return started

    options = "serve --sleep ./suspend --state state --linger 2s --warning 1s --sleep-timeout 8s"
    daemon = subprocess.Popen(
        [*program, *options.split()], cwd=folder, stderr=subprocess.PIPE, text=True
    )
    try:
        assert daemon.stderr.readline().startswith("awake")
        subprocess.run([*program, "busy", "film"], cwd=folder, check=True)

        # What a successful command left outlasts the next one, and the daemon.
        services = sleep_once("exit 0")
        sleep_once(ending)
        daemon.kill()
        daemon.wait()
        time.sleep(0.5)
        assert all(map(is_running, services)), ending
    finally:
        daemon.kill()
        for pid in filter(is_running, helpers):
            os.kill(pid, signal.SIGKILL)


if __name__ == "__main__":
    with concurrent.futures.ProcessPoolExecutor(len(ENDINGS)) as pool:
        list(pool.map(check, ENDINGS))
