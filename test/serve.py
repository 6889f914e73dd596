#!/usr/bin/env python3
"""Checks the daemon's socket, claims, warning and sleep command, with real processes."""
import os
import time

from harness import (
    Daemon, SleepingDaemon, bedtime, claims, expect_ok, is_running, read_file, run_checks, start,
    status, wait_for, wait_for_status,
)

OBJECT_ONCE = """
bedtime watch 2> /dev/null | while read -r event _; do
  if [ "$event" = warning ] && [ ! -e objected ]; then bedtime object guest && touch objected; fi
done
"""


def socket_is_for_the_owner_and_group():
    Daemon()
    assert os.stat("socket").st_mode & 0o7777 == 0o660


def socket_is_refused_in_a_public_folder():
    os.mkdir("public")
    os.chmod("public", 0o1777)
    refusal = bedtime("--socket public/socket serve --sleep true --state state")
    assert refusal.returncode == 1 and "only its owner can write" in refusal.stderr, refusal


def claim_outlasts_the_daemon_and_goes_with_its_shell():
    daemon = SleepingDaemon()
    shell = start("sh", "-c", "bedtime busy film && exec sleep 60")
    wait_for(lambda: claims() == [f"claim film by process {shell.pid}"])
    daemon.restart()
    time.sleep(3)
    assert not daemon.is_asleep()
    shell.kill()
    wait_for_status("warning")


def claim_in_the_warning_counts_after_a_stall():
    daemon = SleepingDaemon()
    wait_for_status("warning")
    daemon.freeze()
    for _ in range(5):
        start("bedtime", "status")
    time.sleep(0.3)
    late = start("bedtime", "busy", "late", "--pid", str(os.getpid()))
    time.sleep(3)
    daemon.thaw()
    wait_for_status("awake because late is busy")
    assert late.wait(20) == 0 and not daemon.is_asleep()


def watcher_in_a_pipeline_objects_in_time():
    daemon = SleepingDaemon()
    expect_ok("busy film")
    start("sh", "-c", OBJECT_ONCE)
    expect_ok("done film")
    wait_for(lambda: os.path.exists("objected"))
    daemon.log.skip_past("awake because guest objected")
    assert daemon.wait_until_asleep() == "none"
    assert status() == ["sleeping with no alarm"]


def sleep_command_dies_with_the_daemon():
    """Nothing is left that could suspend the machine under the next daemon."""
    daemon = SleepingDaemon()
    daemon.wait_until_asleep()
    helper = int(read_file("helper"))
    assert is_running(helper)
    daemon.kill()
    wait_for(lambda: not is_running(helper))


run_checks(
    socket_is_for_the_owner_and_group,
    socket_is_refused_in_a_public_folder,
    claim_outlasts_the_daemon_and_goes_with_its_shell,
    claim_in_the_warning_counts_after_a_stall,
    watcher_in_a_pipeline_objects_in_time,
    sleep_command_dies_with_the_daemon,
)
