#!/usr/bin/env python3
"""Has real shells call `done`, which they may run in their own process if it's the last command."""
from harness import Daemon, run, run_checks

NESTED = """
set -e
bedtime busy backup
before=$(grep -c ^sleeping log || true)
( bedtime busy backup; sleep 1; bedtime done backup )
test "$(bedtime status | grep ^claim)" = "claim backup by process $$"
sleep 3
test "$(grep -c ^sleeping log)" = $before
bedtime done backup
"""

TWICE = """
bedtime busy x; echo $?
bedtime done x; echo $?
bedtime done x; echo $?
"""


def done_releases_the_nearest_claim(shell):
    Daemon()
    for script in [NESTED, "bedtime busy x && sleep 1 && bedtime done x"]:
        result = run(shell, "-xc", script)
        assert result.returncode == 0, result
    assert run(shell, "-c", TWICE, check=True).stdout.split() == ["0", "0", "1"]


run_checks(*[(done_releases_the_nearest_claim, shell) for shell in ["dash", "bash"]])
