#!/usr/bin/env python3
"""Has real shells call `done`, which they may run in their own process if it's the last command."""
import subprocess

from harness import daemon

NESTED = """
set -e
bedtime busy backup
before=$(grep -c ^sleeping log || true)
( bedtime busy backup; sleep 1; bedtime done backup )
test "$(bedtime status | grep ^claim)" = "claim backup by process $$"
sleep 3
test "$(grep -c ^sleeping log)" = $before
bedtime done backup
"""

TWICE = """
bedtime busy x; echo $?
bedtime done x; echo $?
bedtime done x; echo $?
"""

with daemon():
    for shell in ["dash", "bash"]:
        subprocess.run([shell, "-xc", NESTED], check=True)
        subprocess.run([shell, "-c", "bedtime busy x && sleep 1 && bedtime done x"], check=True)
        assert subprocess.check_output([shell, "-c", TWICE]).split() == [b"0", b"0", b"1"]
