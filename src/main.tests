// These tests run the real main on a simulated machine, whose date starts at 2027-03-01 09:00 UTC.
import exec { Script }
import net
import tasks
import time
import unix
import server/scenarios {
  CommandResult, HostProcess, becomes_true, main_host, run_command, start_command, wait,
}

with scenarios

const boot_id_file = "/proc/sys/kernel/random/boot_id"

fn with_machine(scene: fn()) {
  scenarios.run(
    main,
    autostart: false,
    settings: ["BEDTIME_SOCKET=socket"],
    files: [(boot_id_file, "first\n")],
    () => {
      Exec.register("suspend", Script { steps: [:sleep(20s)] })
      scene()
    },
  )
}

// Left alone, the daemon warns after 10 s and sleeps after 15 s.
fn start_daemon() -> HostProcess {
  daemon = start_command(
    "serve --sleep suspend --state state --linger 10s --warning 5s --sleep-timeout 1m"
  )
  wait(500ms)
  daemon
}

fn status() -> Text { run_command("status").stdout }

// Sends bytes as a client of another's making would, and returns the reply.
fn send_raw(bytes: [u8]) -> Text {
  main_host().run_function(() => {
    {
      connection = net.connect_at("socket")
      connection.add(bytes)
      (connection.next() else []).utf8_lossy()
    } catch e {
      panic("{e}")
    }
  })
}

// Plays a process that starts now.
fn spawn(pid: Int, start_time: Int = 1) {
  Machine.processes[pid] = unix.ProcessInfo { name: "job", parent: 1, memory: none, start_time }
}

fn end_process(pid: Int) { Machine.processes.swap_remove(pid) }

// The Unix time of a time of day on the first day, as the sleep command is given it.
fn unix_time(time_of_day: Str) -> Text {
  moment = time.parse("2027-03-01T{time_of_day}Z") else panic("it's a time of day")
  "{moment.seconds()}"
}

// Waits for the sleep command to start, and has the date be this when it ends.
fn sleep_until(time_of_day: Str) {
  expect becomes_true(15m, () => status().starts_with("sleeping"))
  moment = time.parse("2027-03-01T{time_of_day}Z") else panic("it's a time of day")
  main_host().move_clock(moment - main_host().run_function(() => Clock.now()) - 20s)
  wait(21s)
}

fn expect_ok(arguments: Str) { expect run_command(arguments) == CommandResult {} }

// What the sleep command has been given so far.
fn alarms() -> List<Text> {
  Exec.calls.filter(words => words[0] == "suspend").map(words => words[1])
}

test "an idle machine sleeps after its warning, and again after it's woken" {
  with_machine(() => {
    daemon = start_daemon()
    wait(14s)
    expect alarms() == []
    wait(2s)
    expect alarms() == ["none"]
    wait(36s)
    expect alarms() == ["none", "none"]
    expect daemon.stderr() == """
      awake because the daemon has just started
      warning of sleep, with 5s to object
      sleeping with no alarm
      awake because the machine has just woken
      warning of sleep, with 5s to object
      sleeping with no alarm

      """
  })
}

test "a sleep command that fails is reported, and tried again" {
  (script, report) = each(
    (Script { code: 3 }, "exited with 3"),
    (Script { runnable: false }, "isn't a program"),
    (Script { steps: [:sleep(24h)], ignores_signals: true }, "took too long"),
  )
  with_machine(() => {
    Exec.register("suspend", script)
    daemon = start_daemon()
    wait(100s)
    expect daemon.stderr().contains("awake because the sleep command {report}\n")
    expect daemon.stderr().count("sleeping") > 1
  })
}

test "a length of time that makes no sense is refused" {
  with_machine(() => {
    option = each("--warning=0s", "--break-even=0s", "--linger=-1s", "--resume-time=-1s")
    expect run_command("serve --sleep suspend {option}").exit_code == 2
  })
}

test "status follows the daemon, even while the sleep command runs" {
  with_machine(() => {
    expect run_command("status") == CommandResult {
      exit_code: 3,
      stderr: "bedtime: no answer from the daemon: socket: connection refused\n",
    }

    _ = start_daemon()
    expect run_command("status")
      == CommandResult { stdout: "awake because the daemon has just started\n" }
    wait(11s)
    expect status() == "warning of sleep, with 5s to object\n"
    wait(5s)
    expect status() == "sleeping with no alarm\n"
  })
}

test "a bad request is refused, and a silent client doesn't hold up sleep" {
  with_machine(() => {
    _ = start_daemon()
    expect send_raw("nap\n") == "error unknown request, or the wrong number of words\n"
    expect send_raw([0xff, '\n']) == "error the request isn't UTF-8\n"
    expect send_raw("x".repeat(1025)) == "error the request is too long\n"
    expect send_raw("status\r\n").ends_with("\nok\n")
    wait(9s)
    expect send_raw("stat") == "error no request came in time\n"
    expect alarms() == ["none"]
  })
}

test "a second daemon can't share the first one's socket or state" {
  with_machine(() => {
    _ = start_daemon()
    other = each("--state elsewhere", "--state state --socket elsewhere")
    expect run_command("serve --sleep suspend {other}").exit_code == 1
    expect run_command("status").exit_code == 0
  })
}

test "the machine stays awake until the last claim is released or its process dies" {
  with_machine(() => {
    _ = start_daemon()
    for pid in [70, 71] {
      spawn(pid)
      expect_ok("busy backup --pid {pid}")
    }

    wait(1m)
    expect status() == """
      awake because backup is busy
      claim backup by process 70
      claim backup by process 71

      """
    expect_ok("done backup --pid 70")
    wait(1m)
    expect alarms() == []

    // It's just as dead if another process has taken its ID.
    if each(true, false) { end_process(71) } else { spawn(71, start_time: 2) }
    wait(4s)
    expect alarms() == []
    wait(3s)
    expect alarms() == ["none"]
  })
}

test "a claim in the warning calls off the sleep, and the next warning is a whole one" {
  with_machine(() => {
    _ = start_daemon()
    spawn(70)
    wait(14s)
    expect status().starts_with("warning")
    expect_ok("busy film --pid 70")
    wait(30s)
    expect_ok("done film --pid 70")
    wait(4900ms)
    expect alarms() == []
    wait(200ms)
    expect alarms() == ["none"]
  })
}

test "claims that race the end of the warning either stop the sleep or wait for it to end" {
  with_machine(() => {
    _ = start_daemon()
    wait(14400ms + 20ms * each(0..12))
    clients = tasks.map_index(3, i => {
      spawn(70 + i)
      wait(10ms * i)
      start_command("busy job{i} --pid {70 + i}")
    })

    wait(5s)
    expected = if alarms().is_empty() { some(0) } else { none }
    expect clients.all(each_client => each_client.exit_code() == expected)
    wait(1m)
    expect clients.all(each_client => each_client.exit_code() == 0)
    expect status().count("claim job") == 3 and alarms().size <= 1
  })
}

test "a client that gives up while the machine sleeps leaves no claim" {
  with_machine(() => {
    _ = start_daemon()
    spawn(70)
    wait(16s)
    waiting = start_command("busy film --pid 70")
    wait(1s)
    waiting.signal(:int)
    wait(20s)
    expect status() == "awake because the machine has just woken\n"
  })
}

test "a claim needs a running process, and only that process's can be released" {
  with_machine(() => {
    _ = start_daemon()
    expect run_command("busy film --pid 70")
      == CommandResult { exit_code: 1, stderr: "bedtime: process 70 isn't running\n" }
    spawn(70)
    expect_ok("busy film --pid 70")
    expect run_command("done film --pid 71")
      == CommandResult { exit_code: 1, stderr: "bedtime: process 71 has no claim named film\n" }
  })
}

test "overlapping windows share a waking, and the machine sleeps from one waking to the next" {
  with_machine(() => {
    daemon = start_daemon()
    for window in ["backup 11:00 12:00", "film 20:00 20:00", "scrub 12:00 15:00"] {
      expect_ok("wake {window}")
    }

    expect status() == """
      awake because the daemon has just started
      waking 2027-03-01T12:00:00+00:00
      window backup from 2027-03-01T11:00:00+00:00 until 2027-03-01T12:00:00+00:00
      window scrub from 2027-03-01T12:00:00+00:00 until 2027-03-01T15:00:00+00:00
      waking 2027-03-01T20:00:00+00:00
      window film from 2027-03-01T20:00:00+00:00 until 2027-03-01T20:00:00+00:00

      """
    sleep_until("11:59:40")
    sleep_until("19:59:40")
    wait(40s)
    expect alarms() == [unix_time("11:59:30"), unix_time("19:59:30"), "none"]
    expect daemon.stderr().count("\ndue ") == 3
  })
}

test "a short gap is spent awake, and status says why" {
  with_machine(() => {
    _ = start_daemon()
    expect_ok("wake backup 09:02 10:00")
    wait(30s)
    expect status().starts_with(
      "awake because a sleep before the waking at 2027-03-01T09:02:00+00:00 would be under the break-even time of 10m0s\n"
    )
    wait(95s)
    expect status() == "awake because the window for backup has just opened\n" and alarms() == []
    wait(15s)
    expect alarms() == ["none"]
  })
}

test "the alarm allows for windows that are booked and canceled in the warning" {
  with_machine(() => {
    _ = start_daemon()
    expect_ok("wake early 10:00 10:30")
    wait(13s)
    expect_ok("wake later 11:00 12:00")
    expect_ok("cancel early")
    expect run_command("cancel early").exit_code == 1
    wait(3s)
    expect alarms() == [unix_time("10:59:30")]
  })
}

test "a window that the machine overslept is reported as late, and one that's over is refused" {
  with_machine(() => {
    daemon = start_daemon()
    expect_ok("wake backup 11:00 12:00")
    sleep_until("13:00:00")
    expect daemon.stderr().contains("\nlate backup from")
    expect run_command("wake backup 2027-03-01T11:00:00Z 12:00")
      == CommandResult { exit_code: 1, stderr: "bedtime: the window is already over\n" }
  })
}

test "setting the date doesn't shorten the warning" {
  with_machine(() => {
    _ = start_daemon()
    wait(11s)
    main_host().move_clock(each(1h, -1h))
    wait(3s)
    expect alarms() == []
    wait(2s)
    expect alarms() == ["none"]
  })
}

test "claims and windows outlast the daemon, and only windows outlast a reboot" {
  with_machine(() => {
    first = start_daemon()
    spawn(70)
    expect_ok("busy film --pid 70")
    expect_ok("wake backup 11:00 12:00")
    before = status()
    first.signal(each(:kill, :term))
    wait(1s)
    _ = start_daemon()
    wait(1m)
    expect status() == before and alarms() == []

    // After the reboot, another process happens to have the same ID and start time.
    main_host().power_loss()
    main_host().write_file(boot_id_file, "second\n")
    spawn(70)
    _ = start_daemon()
    wait(16s)
    expect alarms() == [unix_time("10:59:30")]
  })
}

test "a window that was served isn't served again after a restart" {
  with_machine(() => {
    first = start_daemon()
    expect_ok("wake backup now +1h")
    first.signal(:kill)
    wait(1s)
    expect not start_daemon().stderr().contains("backup")
  })
}

test "whatever fails, a window that was accepted is still there" {
  with_machine(() => {
    _ = start_daemon()
    accepted = simulate(() => {
      ["a", "b"].filter(name => run_command("wake {name} 11:00 12:00").exit_code == 0)
    })

    main_host().power_loss()
    _ = start_daemon()
    expect run_command("status").exit_code == 0
    for name in accepted { expect status().contains("window {name} from") }
  })
}

test "a request that can't be saved is refused, and calls off the warning" {
  with_machine(() => {
    _ = start_daemon()
    spawn(70)
    wait(12s)
    main_host().set_disk_fault(:full)
    expect run_command("busy film --pid 70").stderr.starts_with("bedtime: the daemon can't save")
    expect status() == "awake because a request couldn't be saved\n"
  })
}

test "a damaged state file stops the daemon, and is left as it is" {
  with_machine(() => {
    main_host().write_file("state/ledger.json", `{"boot_id":`)
    daemon = start_daemon()
    expect daemon.exit_code() == 1 and daemon.stderr().contains("is damaged")
    expect main_host().read_file("state/ledger.json") == `{"boot_id":`
  })
}

test "watchers hear the warning, and an objection puts off the sleep" {
  with_machine(() => {
    _ = start_daemon()
    early = start_command("watch")
    wait(12s)
    late = start_command("watch")
    wait(2s)
    expect_ok("object guest")
    wait(14s)
    expect alarms() == []
    wait(3s)
    expect late.stdout() == """
      warning of sleep, with 5s to object
      awake because guest objected
      warning of sleep, with 5s to object
      sleeping with no alarm

      """
    expect early.stdout() == "awake because the daemon has just started\n{late.stdout()}"
    expect run_command("object guest").stderr.contains("too late")
  })
}

test "a watcher learns that the daemon has gone" {
  with_machine(() => {
    daemon = start_daemon()
    watcher = start_command("watch")
    wait(1s)
    daemon.signal(:term)
    expect watcher.wait_for_exit(1s) == 3
  })
}
