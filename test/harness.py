"""What the scripts share. Each lists its checks in a call of `run_checks`.

A check starts in an empty folder, with `bedtime` on the PATH and UTC as the time zone. Every wait
has a time limit, and whatever the check started is killed when it ends.
"""
import concurrent.futures
import multiprocessing
import os
import resource
import signal
import socket
import subprocess
import tempfile
import time

WAIT_SECONDS = 20
REPLY_SECONDS = 120  # A request may be behind a thousand others.
CHECK_SECONDS = 600  # This ends any wait that has no limit of its own.

QUICK_TO_SLEEP = "--linger 1s --warning 1s --break-even 1s"

_started = []


def run_checks(*checks, side_by_side=False):
    """Each check is a function, or a tuple of a function and its arguments."""
    os.mkdir("bin")
    os.symlink(os.environ["PROGRAM"], "bin/bedtime")
    os.environ["PATH"] = f"{os.path.abspath('bin')}:{os.environ['PATH']}"
    os.environ.update(BEDTIME_SOCKET="socket", TZ="UTC0")
    hard_limit = resource.getrlimit(resource.RLIMIT_NOFILE)[1]
    resource.setrlimit(resource.RLIMIT_NOFILE, (hard_limit, hard_limit))

    calls = [check if isinstance(check, tuple) else (check,) for check in checks]
    workers = len(calls) if side_by_side else 1
    by_forking = multiprocessing.get_context("fork")
    with concurrent.futures.ProcessPoolExecutor(workers, by_forking) as pool:
        for outcome in [pool.submit(_run_check, os.getcwd(), *call) for call in calls]:
            outcome.result()


def _run_check(top, check, *arguments):
    def time_out(*_):
        raise TimeoutError(f"{check.__name__} took too long")

    os.chdir(tempfile.mkdtemp(dir=top))
    signal.signal(signal.SIGALRM, time_out)
    signal.alarm(CHECK_SECONDS)
    try:
        check(*arguments)
    finally:
        signal.alarm(0)
        while _started:
            process = _started.pop()
            process.kill()
            process.wait()


def wait_for(condition, seconds=WAIT_SECONDS):
    deadline = time.monotonic() + seconds
    while not condition():
        assert time.monotonic() < deadline, f"it took too long, and status starts {status()[:9]}"
        time.sleep(0.02)


def write_script(path, *lines):
    with open(path, "w") as script:
        script.write("\n".join(["#!/bin/sh", *lines, ""]))
    os.chmod(path, 0o755)


def read_file(path):
    with open(path) as file:
        return file.read()


def is_running(pid):
    try:
        return read_file(f"/proc/{pid}/stat").rpartition(")")[2].split()[0] != "Z"
    except (FileNotFoundError, ProcessLookupError):
        return False


class Lines:
    """Reads lines, without their ends, from a file or a pipe that's still being written to."""

    def __init__(self, source):
        self._source = source
        self._unread = b""
        os.set_blocking(source.fileno(), False)

    def _has_line(self):
        self._unread += self._source.read() or b""
        return b"\n" in self._unread

    def next(self):
        wait_for(self._has_line)
        line, _, self._unread = self._unread.partition(b"\n")
        return line.decode()

    def skip_past(self, text):
        """Reads up to and including the next line that has this text."""
        wait_for(lambda: self._has_line() and text in self.next())

    def rest(self):
        """All that has been written and not yet read."""
        self._has_line()
        rest, self._unread = self._unread, b""
        return rest.decode()


def start(*command, **options):
    """Starts a process in the background. Its `output` has the lines that it prints."""
    descriptor, path = tempfile.mkstemp(dir=".")
    process = subprocess.Popen(command, stdout=descriptor, **options)
    _started.append(process)
    os.close(descriptor)
    process.output = Lines(open(path, "rb", buffering=0))
    return process


def run(*command, **options):
    """Runs a command to its end, and captures what it prints."""
    return subprocess.run(command, capture_output=True, text=True, timeout=REPLY_SECONDS, **options)


def bedtime(arguments):
    return run("bedtime", *arguments.split())


def expect_ok(arguments):
    result = bedtime(arguments)
    assert result.returncode == 0, result


def status():
    return bedtime("status").stdout.splitlines()


def wait_for_status(line_start):
    wait_for(lambda: any(line.startswith(line_start) for line in status()))


def claims():
    return [line for line in status() if line.startswith("claim ")]


def daily_in(seconds, length=3600):
    """The days and times of a schedule that has an occurrence starting that far from now."""
    first = time.time() + seconds
    ends = [time.strftime("%H:%M:%S", time.gmtime(end)) for end in (first, first + length)]
    return "daily " + " ".join(ends)


def timestamp(seconds):
    return time.strftime("%Y-%m-%dT%H:%M:%SZ", time.gmtime(seconds))


def long_name(number):
    return f"{number:x>200}"


def connect():
    connection = socket.socket(socket.AF_UNIX)
    connection.connect("socket")
    connection.settimeout(REPLY_SECONDS)
    return connection


def send(request):
    """Returns the reply as a file. Closing that hangs up."""
    with connect() as connection:
        connection.sendall(request.encode() + b"\n")
        return connection.makefile()


def ask(request):
    with send(request) as reply:
        return reply.read()


class Daemon:
    """A running `bedtime serve`. Its `log` has its standard error, unless that's sent elsewhere."""

    def __init__(self, options=QUICK_TO_SLEEP, sleep="true", stderr=None):
        self._command = ["bedtime", "serve", "--sleep", sleep, "--state", "state", *options.split()]
        self._stderr = stderr
        if stderr is None:
            self._stderr = open("log", "a")
            self.log = Lines(open("log", "rb", buffering=0))
        self.start()

    def start(self, *more_options):
        self.process = start(*self._command, *more_options, stderr=self._stderr)
        wait_for(status)

    def kill(self):
        self.process.kill()
        self.process.wait()

    def restart(self, *more_options):
        self.kill()
        self.start(*more_options)

    def freeze(self):
        self.process.send_signal(signal.SIGSTOP)

    def thaw(self):
        self.process.send_signal(signal.SIGCONT)

    def sleeps(self):
        """How many sleeps it has started."""
        return sum(line.startswith("sleeping") for line in read_file("log").splitlines())

    def wait_for_next_sleep(self):
        slept = self.sleeps()
        wait_for(lambda: self.sleeps() > slept)


class SleepingDaemon(Daemon):
    """Its machine is "asleep" until `wake` is called. Its sleep command starts a helper."""

    def __init__(self):
        write_script(
            "suspend",
            'echo "$1" > alarm',
            "(while [ -e alarm ] || [ -e asleep ]; do sleep 0.05; done) &",
            "echo $! > helper",
            "mv alarm asleep",
            "wait",
        )
        super().__init__("--linger 0s --warning 2s --break-even 1s --resume-time 0s", "./suspend")

    def is_asleep(self):
        return os.path.exists("asleep")

    def wait_until_asleep(self):
        """Returns the alarm that the sleep command was given."""
        wait_for(self.is_asleep)
        return read_file("asleep").strip()

    def wake(self):
        os.remove("asleep")
