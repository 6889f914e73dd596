#!/usr/bin/env python3
"""Checks that a change is withdrawn if its client hangs up while the daemon is frozen in a sleep."""
import itertools
import os
import signal
import socket
import subprocess
import time

with open("suspend", "w") as script:
    script.write("#!/bin/sh\nwhile [ ! -e woken ]; do sleep 0.05; done\nrm woken\n")
os.chmod("suspend", 0o755)


def send(request):
    with socket.socket(socket.AF_UNIX) as connection:
        connection.connect("socket")
        connection.sendall(request.encode() + b"\n")
        connection.settimeout(30)
        return connection.makefile()


def freeze(process):
    process.send_signal(signal.SIGSTOP)
    time.sleep(0.2)


def end_sleep():
    open("woken", "w").close()
    while os.path.exists("woken"):
        time.sleep(0.05)
    time.sleep(0.2)


def ledger():
    """The names in what `status` lists."""
    lines = send("status").read().splitlines()
    return sorted(line.split()[1] for line in lines if line.startswith(("claim ", "window ")))


later = int(time.time()) + 86_400
CHANGES = ["busy {}", f"wake {{}} {later} {later}", f"chore {{}} {later} {later}"]


for is_read_first, is_woken_first in itertools.product([True, False], repeat=2):
    state = f"state-{is_read_first}-{is_woken_first}"
    options = f"--socket socket serve --sleep ./suspend --state {state} --linger 0s --warning 2s"
    daemon = subprocess.Popen([os.environ["PROGRAM"], *options.split()], stderr=subprocess.PIPE)
    try:
        assert daemon.stderr.readline().startswith(b"awake")
        assert send(f"wake kept {later} {later}").read() == "ok\n"
        assert any(line.startswith(b"sleeping") for line in daemon.stderr)

        if not is_read_first:
            freeze(daemon)
        quitters = [send(change.format("gone")) for change in [*CHANGES, "cancel kept"]]
        patient = [send(change.format("wanted")) for change in CHANGES]
        time.sleep(0.2)
        freeze(daemon)

        # The daemon learns of the hang-ups and of the waking together.
        if is_woken_first:
            end_sleep()
        for quitter in quitters:
            quitter.close()
        if not is_woken_first:
            end_sleep()
        daemon.send_signal(signal.SIGCONT)

        assert all(reply.read() == "ok\n" for reply in patient)
        assert ledger() == ["kept", "wanted", "wanted", "wanted"], ledger()
    finally:
        daemon.kill()
        daemon.wait()
