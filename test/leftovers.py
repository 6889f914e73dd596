#!/usr/bin/env python3
"""Checks that a sleep command's helper is killed if the command fails, and runs on if it doesn't."""
import os
import subprocess
import time

PROGRAM = [os.environ["PROGRAM"], "--socket", "socket"]

for code in [1, 0]:
    with open("suspend", "w") as script:
        script.write(f"#!/bin/sh\n(sleep 3; touch acted-{code}) &\nexit {code}\n")
    os.chmod("suspend", 0o755)
    options = f"serve --sleep ./suspend --state state-{code} --linger 1s --warning 1s"
    daemon = subprocess.Popen([*PROGRAM, *options.split()], stderr=subprocess.PIPE, text=True)
    try:
        assert any(line.startswith("sleeping") for line in daemon.stderr)
        assert daemon.stderr.readline().startswith("awake")
        subprocess.run([*PROGRAM, "busy", "film"], check=True)
        time.sleep(4)
        assert os.path.exists(f"acted-{code}") == (code == 0), f"after exit {code}"
    finally:
        daemon.kill()
        daemon.wait()
