#!/usr/bin/env python3
"""Checks that a change is withdrawn if its client hangs up while the daemon is frozen in a sleep."""
import os
import signal
import socket
import subprocess
import time

with open("suspend", "w") as script:
    script.write("#!/bin/sh\nwhile [ ! -e woken ]; do sleep 0.05; done\nrm woken\n")
os.chmod("suspend", 0o755)


def send(request):
    with socket.socket(socket.AF_UNIX) as connection:
        connection.connect("socket")
        connection.sendall(request.encode() + b"\n")
        connection.settimeout(30)
        return connection.makefile()


options = "--socket socket serve --sleep ./suspend --state state --linger 0s --warning 1s"
daemon = subprocess.Popen([os.environ["PROGRAM"], *options.split()], stderr=subprocess.PIPE)
try:
    assert any(line.startswith(b"sleeping") for line in daemon.stderr)
    quitter = send("busy film")
    time.sleep(0.2)

    # The daemon learns of the hang-up and of the waking together.
    daemon.send_signal(signal.SIGSTOP)
    time.sleep(0.2)
    quitter.close()
    open("woken", "w").close()
    time.sleep(0.5)
    daemon.send_signal(signal.SIGCONT)

    assert any(b"just woken" in line for line in daemon.stderr)
    status = send("status").read()
    assert "film" not in status, status
finally:
    daemon.kill()
