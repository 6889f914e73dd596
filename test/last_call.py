#!/usr/bin/env python3
"""Makes a claim hard to read before the warning ends, and checks that it still stops the sleep."""
import os
import resource
import signal
import socket
import subprocess
import time

MAX_CONNECTIONS = 4096
WARNING_SECONDS = 3

hard_limit = resource.getrlimit(resource.RLIMIT_NOFILE)[1]
resource.setrlimit(resource.RLIMIT_NOFILE, (hard_limit, hard_limit))


def connect():
    connection = socket.socket(socket.AF_UNIX)
    connection.connect("socket")
    connection.settimeout(30)
    return connection


def send(request):
    with connect() as connection:
        connection.sendall(request.encode() + b"\n")
        return connection.makefile()


def claim_behind_silent_clients(_daemon):
    silent = [connect() for _ in range(MAX_CONNECTIONS)]
    claim = send("busy film")
    time.sleep(WARNING_SECONDS + 1)
    for connection in silent:
        connection.close()
    return claim


def claim_behind_two_stalls(daemon):
    daemon.send_signal(signal.SIGSTOP)
    backlog = [send("status") for _ in range(500)]
    claim = send("busy film")
    time.sleep(WARNING_SECONDS)

    # It stalls again when it has only read a part of the backlog.
    daemon.send_signal(signal.SIGCONT)
    time.sleep(0.002)
    daemon.send_signal(signal.SIGSTOP)
    time.sleep(1.5)
    daemon.send_signal(signal.SIGCONT)
    assert all(reply.read().endswith("\nok\n") for reply in backlog)
    return claim


for make_claim in [claim_behind_silent_clients, claim_behind_two_stalls]:
    state = make_claim.__name__
    options = f"serve --sleep true --state {state} --linger 0s --warning {WARNING_SECONDS}s"
    command = [os.environ["PROGRAM"], "--socket", "socket", *options.split()]
    daemon = subprocess.Popen(command, stderr=subprocess.PIPE, text=True)
    try:
        assert daemon.stderr.readline().startswith("awake")
        assert daemon.stderr.readline().startswith("warning")
        assert make_claim(daemon).read() == "ok\n"
        event = daemon.stderr.readline()
        assert event == "awake because film is busy\n", f"{state}: {event}"

        # Once it has caught up, it sleeps as usual.
        assert send("done film").read() == "ok\n"
        assert daemon.stderr.readline().startswith("warning")
        assert daemon.stderr.readline().startswith("sleeping")
    finally:
        daemon.kill()
        daemon.wait()
