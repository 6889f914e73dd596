#!/usr/bin/env python3
"""Checks that a change is withdrawn if its client hangs up during a sleep, unseen by the daemon."""
import itertools
import os
import time

from harness import Daemon, ask, run_checks, send, status, wait_for, write_script

LATER = int(time.time()) + 86_400
CHANGES = ["busy {}", f"wake {{}} {LATER} {LATER}", f"chore {{}} {LATER} {LATER}"]


def freeze(daemon):
    daemon.freeze()
    time.sleep(0.2)


def end_sleep():
    open("woken", "w").close()
    wait_for(lambda: not os.path.exists("woken"))
    time.sleep(0.2)


def listed_names():
    return sorted(line.split()[1] for line in status() if line.startswith(("claim ", "window ")))


def only_patient_clients_count(is_read_first, is_woken_first):
    write_script("suspend", "while [ ! -e woken ]; do sleep 0.05; done", "rm woken")
    daemon = Daemon("--linger 0s --warning 2s", sleep="./suspend")
    assert daemon.log.next().startswith("awake")
    assert ask(f"wake kept {LATER} {LATER}") == "ok\n"
    daemon.log.skip_past("sleeping")

    if not is_read_first:
        freeze(daemon)
    quitters = [send(change.format("gone")) for change in [*CHANGES, "cancel kept"]]
    patient = [send(change.format("wanted")) for change in CHANGES]
    time.sleep(0.2)
    freeze(daemon)

    # The daemon learns of the hang-ups and of the waking together.
    if is_woken_first:
        end_sleep()
    for quitter in quitters:
        quitter.close()
    if not is_woken_first:
        end_sleep()
    daemon.thaw()

    assert all(reply.read() == "ok\n" for reply in patient)
    assert listed_names() == ["kept", "wanted", "wanted", "wanted"], listed_names()


orders = itertools.product([True, False], repeat=2)
run_checks(*[(only_patient_clients_count, *order) for order in orders])
