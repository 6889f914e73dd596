#!/usr/bin/env python3
"""Has real shells call `busy` and `done`, which needn't run as the shell's own child."""
import time

from harness import Daemon, claims, run, run_checks, start

NESTED = """
set -e
bedtime busy backup
before=$(grep -c ^sleeping log || true)
( bedtime busy backup; sleep 1; bedtime done backup )
test "$(bedtime status | grep ^claim)" = "claim backup by process $$"
sleep 3
test "$(grep -c ^sleeping log)" = $before
bedtime done backup
"""

TWICE = """
bedtime busy x; echo $?
bedtime done x; echo $?
bedtime done x; echo $?
"""

WRAPPED = """
timeout 5 bedtime busy a; echo $?
timeout 5 bedtime busy b --pid $$; echo $?
exec sleep 60
"""


def done_releases_the_nearest_claim(shell):
    """A shell may run its last command in its own process."""
    Daemon()
    for script in [NESTED, "bedtime busy x && sleep 1 && bedtime done x"]:
        result = run(shell, "-xc", script)
        assert result.returncode == 0, result
    assert run(shell, "-c", TWICE, check=True).stdout.split() == ["0", "0", "1"]


def wrapped_busy_claims_for_the_wrapper_unless_given_a_pid():
    Daemon("--linger 1h")
    script = start("sh", "-c", WRAPPED)
    assert [script.output.next(), script.output.next()] == ["0", "0"]
    time.sleep(2)
    assert claims() == [f"claim b by process {script.pid}"]


run_checks(
    (done_releases_the_nearest_claim, "dash"),
    (done_releases_the_nearest_claim, "bash"),
    wrapped_busy_claims_for_the_wrapper_unless_given_a_pid,
)
