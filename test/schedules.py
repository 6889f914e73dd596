#!/usr/bin/env python3
"""Runs real jobs on schedules, and then fills the quota of schedules and the waiting room."""
import os
import resource
import signal
import socket
import subprocess
import time

QUOTA = 1000
PROGRAM = [os.environ["PROGRAM"], "--socket", "socket"]

hard_limit = resource.getrlimit(resource.RLIMIT_NOFILE)[1]
resource.setrlimit(resource.RLIMIT_NOFILE, (hard_limit, hard_limit))
processes = []


def start(*arguments, **options):
    processes.append(subprocess.Popen([*PROGRAM, *arguments], text=True, **options))
    return processes[-1]


def start_job(*command):
    job = start("run", "--on", "backup", *command, stdout=subprocess.PIPE)
    time.sleep(0.3)
    return job


def bedtime(arguments):
    return subprocess.run([*PROGRAM, *arguments.split()], capture_output=True, text=True)


def start_daemon():
    options = "serve --sleep true --state state --linger 1h"
    started = start(*options.split(), stderr=subprocess.DEVNULL, env={**os.environ, "TZ": "UTC0"})
    deadline = time.monotonic() + 20
    while bedtime("status").returncode != 0:
        assert time.monotonic() < deadline, "it took too long"
        time.sleep(0.05)
    return started


def send(request):
    with socket.socket(socket.AF_UNIX) as connection:
        connection.connect("socket")
        connection.sendall(request.encode() + b"\n")
        connection.settimeout(120)
        return connection.makefile()


def ask(request):
    with send(request) as reply:
        return reply.read()


def daily_in(seconds):
    """The days and times of a schedule whose first occurrence starts that far from now."""
    ends = [time.gmtime(time.time() + seconds + length) for length in (0, 3600)]
    return "daily " + " ".join(time.strftime("%H:%M:%S", end) for end in ends)


def long_name(number):
    return f"{number:x>200}"


try:
    # A run waits through a replacement and a restart, and its program holds the claim.
    daemon = start_daemon()
    assert bedtime(f"every backup {daily_in(3600)}").returncode == 0
    job = start_job(*PROGRAM, "status")
    assert bedtime(f"every backup {daily_in(3)}").returncode == 0
    daemon.kill()
    daemon.wait()
    daemon = start_daemon()
    assert f"\nclaim backup by process {job.pid}\n" in job.communicate(timeout=20)[0]

    # One that's killed while the daemon is stalled doesn't use up the occurrence. And a job that
    # becomes another run doesn't get the same occurrence again.
    killed = start_job("echo", "wrong")
    again = start_job("sh", "-c", 'echo first; exec "$@" run --on backup echo wrong', "-", *PROGRAM)
    assert bedtime(f"every backup {daily_in(3)}").returncode == 0
    daemon.send_signal(signal.SIGSTOP)
    killed.kill()
    time.sleep(3)
    daemon.send_signal(signal.SIGCONT)
    assert again.stdout.readline() == "first\n"
    time.sleep(1)
    assert bedtime("cancel backup").returncode == 0
    assert again.wait(20) == 1 and again.stdout.read() == ""

    began = time.monotonic()
    later = daily_in(3600)
    for number in range(QUOTA):
        assert ask(f"every {long_name(number)} {later}") == "ok\n"
    assert ask(f"every extra {later}") == "error there are too many schedules\n"
    waiters = [send(f"take {long_name(number)} {long_name(0)}") for number in range(QUOTA)]
    listing = ask("status")
    assert listing.count("\nschedule ") == listing.count("\nwindow ") == QUOTA
    assert ask(f"take {long_name(0)} extra") == "error too many clients are waiting\n"

    # One that's turned away gives up nothing, even if it's idle.
    assert ask(f"busy {long_name(0)}") == "ok\n"
    assert ask(f"take {long_name(0)} extra idle") == "error too many clients are waiting\n"
    assert ask(f"done {long_name(0)}") == "ok\n"
    print(f"filling both took {time.monotonic() - began:.2f} s")

    began = time.monotonic()
    for number, waiter in enumerate(waiters):
        assert ask(f"every {long_name(number)} {daily_in(-60)} throughout") == "ok\n"
        assert waiter.read() == "ok\n"
    assert ask("status").count("\nclaim ") == QUOTA
    print(f"replacing, opening and taking each took {time.monotonic() - began:.2f} s")
finally:
    for process in processes:
        process.kill()
