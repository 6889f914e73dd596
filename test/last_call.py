#!/usr/bin/env python3
"""Makes a claim hard to read before the warning ends, and checks that it still stops the sleep."""
import time

from harness import Daemon, ask, connect, run_checks, send

MAX_CONNECTIONS = 4096
WARNING_SECONDS = 3


def claim_behind_silent_clients(_daemon):
    silent = [connect() for _ in range(MAX_CONNECTIONS)]
    claim = send("busy film")
    time.sleep(WARNING_SECONDS + 1)
    for connection in silent:
        connection.close()
    return claim


def claim_behind_two_stalls(daemon):
    daemon.freeze()
    backlog = [send("status") for _ in range(500)]
    claim = send("busy film")
    time.sleep(WARNING_SECONDS)

    # It stalls again when it has only read a part of the backlog.
    daemon.thaw()
    time.sleep(0.002)
    daemon.freeze()
    time.sleep(1.5)
    daemon.thaw()
    assert all(reply.read().endswith("\nok\n") for reply in backlog)
    return claim


def claim_stops_the_sleep(make_claim):
    daemon = Daemon(f"--linger 0s --warning {WARNING_SECONDS}s")
    assert daemon.log.next().startswith("awake")
    assert daemon.log.next().startswith("warning")
    assert make_claim(daemon).read() == "ok\n"
    event = daemon.log.next()
    assert event == "awake because film is busy", f"{make_claim.__name__}: {event}"

    # Once it has caught up, it sleeps as usual.
    assert ask("done film") == "ok\n"
    assert daemon.log.next().startswith("warning")
    assert daemon.log.next().startswith("sleeping")


run_checks(
    (claim_stops_the_sleep, claim_behind_silent_clients),
    (claim_stops_the_sleep, claim_behind_two_stalls),
)
