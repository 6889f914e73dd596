#!/usr/bin/env python3
"""Stalls the daemon just as it starts a warning, and checks that a watcher still gets all of it."""
import fcntl
import os
import socket
import subprocess
import time

WARNING_SECONDS = 3

log_reader, log_writer = os.pipe()


def send(request):
    with socket.socket(socket.AF_UNIX) as connection:
        connection.connect("socket")
        connection.sendall(request.encode() + b"\n")
        connection.settimeout(30)
        return connection.makefile()


def read_log_until(text):
    log = b""
    while text not in log:
        log += os.read(log_reader, 1 << 16)


options = f"serve --sleep true --state state --linger 0s --warning {WARNING_SECONDS}s"
command = [os.environ["PROGRAM"], "--socket", "socket", *options.split()]
daemon = subprocess.Popen(command, stderr=log_writer)
try:
    read_log_until(b"has just started\n")
    assert send("busy film").read() == "ok\n"
    read_log_until(b"film is busy\n")
    watcher = send("watch")
    assert watcher.readline() == "awake because film is busy\n"

    # The log's pipe is full, so the daemon blocks on the warning's line for longer than it lasts.
    os.write(log_writer, b"x" * fcntl.fcntl(log_writer, fcntl.F_GETPIPE_SZ))
    release = send("done film")
    time.sleep(WARNING_SECONDS + 1)
    unblocked = time.monotonic()
    read_log_until(b"warning")

    assert watcher.readline().startswith("warning")
    assert watcher.readline().startswith("sleeping")
    waited = time.monotonic() - unblocked
    assert waited >= WARNING_SECONDS, f"the warning only lasted {waited:.3f} s"
finally:
    daemon.kill()
