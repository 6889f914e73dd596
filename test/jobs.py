#!/usr/bin/env python3
"""Has `run` start real programs, at once and as chores."""
import os
import subprocess
import time

from harness import (
    Daemon, SleepingDaemon, bedtime, claims, daily_in, expect_ok, run, run_checks, start, status,
    timestamp, wait_for, wait_for_status, write_script,
)


def start_chore(name, start_time, end_time, *command):
    """Returns once it's booked."""
    chore = start("bedtime", "run", "--between", start_time, end_time, "--name", name, *command)
    wait_for_status(f"window {name} ")
    return chore


def job_waits_for_the_machine_and_takes_over_the_process():
    daemon = SleepingDaemon()
    daemon.wait_until_asleep()
    script = 'echo $$ "$1" $(cat); bedtime status; exit 7'
    command = ["bedtime", "run", "--name", "copy", "sh", "-c", script, "-", "--flag"]
    job = start(*command, stdin=subprocess.PIPE)
    job.stdin.write(b"input\n")
    job.stdin.close()
    time.sleep(0.5)
    assert job.output.rest() == ""

    daemon.wake()
    assert job.wait(20) == 7
    assert job.output.next() == f"{job.pid} --flag input"
    assert f"\nclaim copy by process {job.pid}\n" in job.output.rest()


def claim_is_named_after_the_program():
    Daemon()
    job = start("bedtime", "run", "/bin/sleep", "60")
    wait_for(lambda: claims() == [f"claim sleep by process {job.pid}"])


def program_with_a_space_in_its_name_needs_a_name():
    Daemon("--linger 1h")
    write_script("my job", "echo ran")
    refusal = run("bedtime", "run", "./my job")
    message = "bedtime: the program's name won't do for a claim, so give a --name\n"
    assert (refusal.returncode, refusal.stdout, refusal.stderr) == (1, "", message), refusal
    named = run("bedtime", "run", "--name", "j", "./my job")
    assert (named.returncode, named.stdout) == (0, "ran\n"), named


def missing_program_exits_with_127():
    Daemon()
    assert bedtime("run ./missing").returncode == 127


def script_with_no_interpreter_line_uses_up_the_offer_and_does_not_run():
    Daemon("--linger 1h")
    expect_ok(f"every b {daily_in(-60)}")
    with open("job", "w") as script:
        script.write("echo ran\n")
    os.chmod("job", 0o755)
    failure = bedtime("run --on b ./job")
    assert (failure.returncode, failure.stdout) == (127, ""), failure

    following = start("bedtime", "run", "--on", "b", "true")
    time.sleep(2)
    assert following.poll() is None and claims() == []


def canceled_or_killed_chore_never_runs_and_needs_no_waking():
    daemon = SleepingDaemon()
    expect_ok("busy setup")
    canceled = start_chore("canceled", "+1h", "+2h", "touch", "wrong")
    assert status()[-1].endswith(f" for process {canceled.pid}")
    killed = start_chore("killed", "+1h", "+2h", "touch", "wrong")
    expect_ok("cancel canceled")
    assert canceled.wait(20) == 1
    killed.terminate()
    expect_ok("done setup")
    assert daemon.wait_until_asleep() == "none" and not os.path.exists("wrong")


def chores_wait_through_a_restart_and_share_a_waking():
    daemon = SleepingDaemon()
    expect_ok("busy setup")
    waking = int(time.time()) + 12
    backup = start_chore("backup", timestamp(waking), timestamp(waking + 60), "date", "+%s")
    scrub = start_chore("scrub", timestamp(waking - 1), timestamp(waking + 30), "echo", "ran")
    daemon.restart()
    expect_ok("done setup")
    assert daemon.wait_until_asleep() == str(waking)
    assert scrub.output.rest() == ""

    wait_for(lambda: time.time() >= waking)
    daemon.wake()
    assert int(backup.output.next()) >= waking and scrub.output.next() == "ran"
    assert daemon.wait_until_asleep() == "none"


run_checks(
    job_waits_for_the_machine_and_takes_over_the_process,
    claim_is_named_after_the_program,
    program_with_a_space_in_its_name_needs_a_name,
    missing_program_exits_with_127,
    script_with_no_interpreter_line_uses_up_the_offer_and_does_not_run,
    canceled_or_killed_chore_never_runs_and_needs_no_waking,
    chores_wait_through_a_restart_and_share_a_waking,
)
