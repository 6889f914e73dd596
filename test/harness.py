"""What the scripts that run real jobs share. Importing it puts `bedtime` on the PATH."""
import contextlib
import os
import subprocess
import time

os.mkdir("bin")
os.symlink(os.environ["PROGRAM"], "bin/bedtime")
os.environ["PATH"] = f"{os.path.abspath('bin')}:{os.environ['PATH']}"
os.environ["BEDTIME_SOCKET"] = "socket"
os.environ["TZ"] = "UTC0"


def wait_for(condition):
    deadline = time.monotonic() + 20
    while not condition():
        assert time.monotonic() < deadline, f"it took too long, and status says {status()}"
        time.sleep(0.05)


def status():
    return subprocess.run(["bedtime", "status"], capture_output=True, text=True).stdout.splitlines()


def claims():
    return [line for line in status() if line.startswith("claim ")]


def sleeps():
    """How many sleeps the daemon has started."""
    with open("log") as log:
        return sum(line.startswith("sleeping") for line in log)


@contextlib.contextmanager
def running(*command, **options):
    process = subprocess.Popen(command, text=True, **options)
    try:
        yield process
    finally:
        process.kill()
        process.wait()


@contextlib.contextmanager
def daemon():
    options = "serve --sleep true --state state --linger 1s --warning 1s --break-even 1s"
    with open("log", "w") as log, running("bedtime", *options.split(), stderr=log):
        wait_for(status)
        yield
