// The linger time, the warning and the sleep command.
import exec { Script }
import server/scenarios { CommandResult, main_host, run_command, start_command, wait }
import ./machine { alarms, expect_ok, start_daemon, status, with_machine }

with scenarios

test "an idle machine sleeps after its warning, and again after it's woken" {
  with_machine(() => {
    daemon = start_daemon()
    wait(14s)
    expect alarms() == []
    wait(2s)
    expect alarms() == ["none"]
    wait(36s)
    expect alarms() == ["none", "none"]
    expect daemon.stderr() == """
      awake because the daemon has just started
      warning of sleep, with 5s to object
      sleeping with no alarm
      awake because the machine has just woken
      warning of sleep, with 5s to object
      sleeping with no alarm

      """
  })
}

test "by default it lingers for 2 minutes, warns for 30 s, and gives the command 5 minutes" {
  with_machine(() => {
    Exec.register("suspend", Script { steps: [:sleep(24h)] })
    _ = start_daemon(timing: "")
    for (time, phase) in [
      (118500ms, "awake"),
      (2s, "warning"),
      (28s, "warning"),
      (2s, "sleeping"),
      (298s, "sleeping"),
      (2s, "awake"),
    ] {
      wait(time)
      expect status().starts_with(phase)
    }
  })
}

test "the warning comes as the linger time ends, and doesn't wait for a whole second" {
  with_machine(() => {
    wait(each(0ms, 300ms))
    daemon = start_daemon()
    wait(9450ms)
    expect not daemon.stderr().contains("warning")
    wait(100ms)
    expect daemon.stderr().contains("warning")
  })
}

test "a sleep command that fails is reported, and tried again" {
  (script, report) = each(
    (Script { code: 3 }, "exited with 3"),
    (Script { runnable: false }, "isn't a program"),
    (Script { steps: [:sleep(24h)], ignores_signals: true }, "took too long"),
  )
  with_machine(() => {
    Exec.register("suspend", script)
    daemon = start_daemon()
    wait(100s)
    expect daemon.stderr().contains("awake because the sleep command {report}\n")
    expect daemon.stderr().count("sleeping") > 1
  })
}

test "status follows the daemon, even while the sleep command runs" {
  with_machine(() => {
    expect run_command("status") == CommandResult {
      exit_code: 3,
      stderr: "bedtime: no answer from the daemon: socket: connection refused\n",
    }

    _ = start_daemon()
    expect run_command("status")
      == CommandResult { stdout: "awake because the daemon has just started\n" }
    wait(11s)
    expect status() == "warning of sleep, with 5s to object\n"
    wait(5s)
    expect status() == "sleeping with no alarm\n"
  })
}

test "setting the date doesn't shorten the warning" {
  with_machine(() => {
    _ = start_daemon()
    wait(11s)
    main_host().move_clock(each(1h, -1h))
    wait(3s)
    expect alarms() == []
    wait(2s)
    expect alarms() == ["none"]
  })
}

test "watchers hear the warning, and an objection puts off the sleep" {
  with_machine(() => {
    _ = start_daemon()
    early = start_command("watch")
    wait(12s)
    late = start_command("watch")
    wait(2s)
    expect_ok("object guest")
    wait(14s)
    expect alarms() == []
    wait(3s)
    expect late.stdout() == """
      warning of sleep, with 5s to object
      awake because guest objected
      warning of sleep, with 5s to object
      sleeping with no alarm

      """
    expect early.stdout() == "awake because the daemon has just started\n{late.stdout()}"
    expect run_command("object guest").stderr.contains("too late")
  })
}

test "a watcher learns that the daemon has gone" {
  with_machine(() => {
    daemon = start_daemon()
    watcher = start_command("watch")
    wait(1s)
    daemon.signal(:term)
    expect watcher.wait_for_exit(1s) == 3
  })
}
