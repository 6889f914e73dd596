// Chores, and a `run` that has to wait through a sleep or a restart.
import exec { Script }
import time
import server/scenarios { becomes_true, main_host, start_command, wait }
import /src/helpers { unix_time, utc }
import ./machine {
  alarms, claims, end_process, expect_ok, expect_sleep, got_to_start, machine_date, openings,
  send_raw, sender, spawn, start_daemon, status, wake_at, with_machine,
}

with scenarios

test "a chore waits through a sleep, and then keeps the machine awake until it dies" {
  with_machine(() => {
    daemon = start_daemon()
    spawn(sender)
    expect send_raw("chore scrub {unix_time("03-01T11:00:00")} {unix_time("03-01T12:00:00")}\n")
      == "ok\n"
    expect status().ends_with("until 2027-03-01T12:00:00+00:00 for process {sender}\n")
    _ = expect_sleep("03-01T10:59:30")
    wake_at("03-01T10:59:58", daemon)
    expect send_raw("wait scrub\n") == "ok\n"
    expect machine_date() >= utc("03-01T11:00:00")
    wait(1m)
    expect status() == "awake because scrub is busy\nclaim scrub by process {sender}\n"

    end_process(sender)
    wait(7s)
    expect alarms() == [unix_time("03-01T10:59:30"), "none"]
    expect send_raw("wait scrub\n") == "error the chore scrub was canceled, or never booked\n"
  })
}

test "a chore that's canceled doesn't run, even if its process has a claim of that name" {
  with_machine(() => {
    _ = start_daemon()
    spawn(sender)
    expect_ok("busy scrub --pid {sender}")
    waiting = start_command("run --between 11:00 12:00 scrub")
    wait(1s)
    is_claimed_again = each(true, false)
    if is_claimed_again { expect_ok("busy scrub --pid {sender}") }
    expect_ok("cancel scrub")
    expect waiting.wait_for_exit(1s) == 1
    ending = if is_claimed_again { "" } else { ", or never booked" }
    expect waiting.stderr() == "bedtime: the chore scrub was canceled{ending}\n"
  })
}

test "a second chore of one name is refused, so it can't hold up the first" {
  with_machine(() => {
    _ = start_daemon()
    spawn(sender)
    sooner = "{unix_time("03-01T09:00:02")} {unix_time("03-01T09:00:04")}"
    later = "{unix_time("03-01T09:00:09")} {unix_time("03-01T09:00:11")}"
    for _ in 0..2 { expect send_raw("chore a {sooner}\n") == "ok\n" }
    expect send_raw("chore a {later}\n") == "error this process already has a chore named a\n"
    for request in ["chore b {later}", "wake a {later}", "wait a"] {
      expect send_raw("{request}\n") == "ok\n"
    }

    expect machine_date().round_down(1s) == utc("03-01T09:00:02")

    // The name is free again once its chore has opened.
    expect send_raw("chore a {later}\n") == "ok\n"
  })
}

test "a run that's waiting for a sleep to end carries on through a restart" {
  with_machine(() => {
    first = start_daemon()
    spawn(sender)
    wait(16s)
    waiting = start_command("run scrub")
    wait(1s)
    first.signal(:kill)
    _ = start_daemon()
    expect waiting.wait_for_exit(5s) == got_to_start
    expect status().contains("claim scrub by process {sender}\n")
  })
}

type SecondsInCycle = Int where 0 <= it <= 40

test "once a run has reached the daemon, no restart stops it from starting its program" (
  is_chore: Bool,
  starts_after: SecondsInCycle,
  killed_after: SecondsInCycle,
  down_for: SecondsInCycle,
) {
  with_machine(() => {
    first = start_daemon()
    spawn(sender)
    main_host().set_disk_fault(:slow(1s))
    wait(1s * starts_after)
    waiting = start_command(if is_chore { "run --between +30s +1h scrub" } else { "run scrub" })
    wait(1s * killed_after + 200ms)
    first.signal(:kill)
    wait(1s * down_for + 2s)
    _ = start_daemon()
    expect waiting.wait_for_exit(1m) == got_to_start
  })
}

test "a chore that's booked as the sleep starts runs late, where a plain window is refused" {
  with_machine(() => {
    Exec.register("suspend", Script { steps: [:sleep(5s)] })
    daemon = start_daemon()
    spawn(sender)
    expect becomes_true(20s, () => status().starts_with("sleeping"))
    job = start_command("run --between now +2s echo job")
    plain = start_command("wake w now +2s")
    over = start_command("run --between 2027-03-01T08:00:00Z 2027-03-01T08:30:00Z other")
    wait(6s)
    expect job.exit_code() == got_to_start and claims() == ["claim echo by process {sender}"]
    expect openings(daemon).size == 1 and openings(daemon)[0].starts_with("late echo from ")
    for refused in [plain, over] {
      expect refused.exit_code() == 1
        and refused.stderr() == "bedtime: the window is already over\n"
    }
  })
}

// What keeps the daemon from taking up a request for 20 s.
type Delay = sleep | stall | restart_in_sleep | restart_in_save
type SecondsLeft = Int where -3 <= it <= 30

test "however long the daemon takes, a run starts just if its window wasn't over when it was given" (
  delay: Delay,
  left: SecondsLeft,
) {
  with_machine(() => {
    daemon = start_daemon()
    spawn(sender)
    match delay {
      :sleep | :restart_in_sleep => wait(15s)
      :stall => daemon.signal(:stop)
      :restart_in_save => main_host().set_disk_fault(:slow(1s))
    }

    until = time.format(machine_date().round_down(1s) + 1s * left)
    job = start_command("run --between 2027-03-01T08:00:00Z {until} scrub")
    wait(1500ms)
    if delay is :restart_in_sleep | :restart_in_save { daemon.signal(:kill) }
    wait(18500ms)
    if delay is :restart_in_sleep | :restart_in_save { _ = start_daemon() }
    if delay is :stall { daemon.signal(:cont) }
    expect job.wait_for_exit(20s) == if left >= 0 { got_to_start } else { 1 }
  })
}

test "over the socket, a chore is accepted after a sleep just if it came before it was over" (
  left: SecondsLeft,
) {
  with_machine(() => {
    _ = start_daemon()
    spawn(sender)
    wait(15s)
    reply = send_raw("chore scrub 0 {machine_date().seconds() + left}\n")
    expect reply == if left >= 0 { "ok\n" } else { "error the window is already over\n" }
  })
}

test "over the socket, a chore is judged by the time that it says it was given" {
  with_machine(() => {
    daemon = start_daemon("--linger 1h")
    spawn(sender)
    expect send_raw("chore a 100 200 given 201\n") == "error the window is already over\n"
    for request in ["chore a 100 200 given 200", "wait a"] {
      expect send_raw("{request}\n") == "ok\n"
    }

    expect openings(daemon) == [
      "late a from 1970-01-01T00:01:40+00:00 until 1970-01-01T00:03:20+00:00 for process {sender}",
    ]
  })
}
