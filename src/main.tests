// These tests run the real main on a simulated machine, whose date starts at 2027-03-01 09:00 UTC.
import exec { Script }
import tasks
import time
import unix
import ./helpers { berlin, unix_time, utc }
import ./scenes/machine {
  alarms, boot_at, boot_id_file, claims, end_job, end_process, expect_ok, expect_sleep, claim_line,
  got_to_start, has_failed, has_started, in_berlin, is_unsaved, machine_date, openings, send_raw,
  sender, set_date, sleep_until, spawn, start_daemon, start_job, status, wake_at, with_machine,
}
import server/scenarios {
  CommandResult, HostProcess, becomes_true, main_host, run_command, start_command, wait,
}

with scenarios

test "an idle machine sleeps after its warning, and again after it's woken" {
  with_machine(() => {
    daemon = start_daemon()
    wait(14s)
    expect alarms() == []
    wait(2s)
    expect alarms() == ["none"]
    wait(36s)
    expect alarms() == ["none", "none"]
    expect daemon.stderr() == """
      awake because the daemon has just started
      warning of sleep, with 5s to object
      sleeping with no alarm
      awake because the machine has just woken
      warning of sleep, with 5s to object
      sleeping with no alarm

      """
  })
}

test "by default it lingers for 2 minutes, warns for 30 s, and gives the command 5 minutes" {
  with_machine(() => {
    Exec.register("suspend", Script { steps: [:sleep(24h)] })
    _ = start_daemon(timing: "")
    for (time, phase) in [
      (118500ms, "awake"),
      (2s, "warning"),
      (28s, "warning"),
      (2s, "sleeping"),
      (298s, "sleeping"),
      (2s, "awake"),
    ] {
      wait(time)
      expect status().starts_with(phase)
    }
  })
}

test "the warning comes as the linger time ends, and doesn't wait for a whole second" {
  with_machine(() => {
    wait(each(0ms, 300ms))
    daemon = start_daemon()
    wait(9450ms)
    expect not daemon.stderr().contains("warning")
    wait(100ms)
    expect daemon.stderr().contains("warning")
  })
}

test "a sleep command that fails is reported, and tried again" {
  (script, report) = each(
    (Script { code: 3 }, "exited with 3"),
    (Script { runnable: false }, "isn't a program"),
    (Script { steps: [:sleep(24h)], ignores_signals: true }, "took too long"),
  )
  with_machine(() => {
    Exec.register("suspend", script)
    daemon = start_daemon()
    wait(100s)
    expect daemon.stderr().contains("awake because the sleep command {report}\n")
    expect daemon.stderr().count("sleeping") > 1
  })
}

test "a length of time that makes no sense is refused" {
  with_machine(() => {
    option = each("--warning=0s", "--break-even=0s", "--linger=-1s", "--resume-time=-1s")
    expect run_command("serve --sleep suspend {option}").exit_code == 2
  })
}

test "a longest sleep has to be a length of time with room to break even, and is in the help" {
  with_machine(() => {
    serve = "serve --sleep suspend --state state"
    for limit in ["0s", "-1h", "soon"] {
      expect run_command("{serve} --longest-sleep={limit}").exit_code == 2
    }

    for limit in ["5m", "10m", "10m0.9s", "1h --break-even 2h"] {
      refusal = run_command("{serve} --longest-sleep {limit}")
      expect refusal.exit_code == 2 and refusal.stderr.contains("1s more than --break-even")
    }

    expect run_command("serve --help").stdout.contains("--longest-sleep")
  })
}

test "a longest sleep may be just a second more than the break-even time" {
  with_machine(() => {
    _ = start_daemon("--longest-sleep 10m1s")
    wait(16s)
    expect alarms() == [unix_time("03-01T09:10:16")]
  })
}

test "status follows the daemon, even while the sleep command runs" {
  with_machine(() => {
    expect run_command("status") == CommandResult {
      exit_code: 3,
      stderr: "bedtime: no answer from the daemon: socket: connection refused\n",
    }

    _ = start_daemon()
    expect run_command("status")
      == CommandResult { stdout: "awake because the daemon has just started\n" }
    wait(11s)
    expect status() == "warning of sleep, with 5s to object\n"
    wait(5s)
    expect status() == "sleeping with no alarm\n"
  })
}

test "a bad request is refused, and a silent client doesn't hold up sleep" {
  with_machine(() => {
    _ = start_daemon()
    expect send_raw("nap\n") == "error unknown request, or the wrong number of words\n"
    expect send_raw([0xff, '\n']) == "error the request isn't UTF-8\n"
    expect send_raw("x".repeat(1025)) == "error the request is too long\n"
    expect send_raw("status\r\n").ends_with("\nok\n")
    wait(9s)
    expect send_raw("stat") == "error no request came in time\n"
    expect alarms() == ["none"]
  })
}

test "a request may come in pieces, and only its first line counts" {
  with_machine(() => {
    _ = start_daemon()
    spawn(70)
    expect send_raw("busy fi", "lm 70\ndone film 70\n") == "ok\n"
    expect send_raw("status".pad_end(1024), "\n").contains("claim film by process 70\n")
  })
}

test "a second daemon can't share the first one's socket or state" {
  with_machine(() => {
    _ = start_daemon()
    other = each("--state elsewhere", "--state state --socket elsewhere")
    expect run_command("serve --sleep suspend {other}").exit_code == 1
    expect run_command("status").exit_code == 0
  })
}

test "the machine stays awake until the last claim is released or its process dies" {
  with_machine(() => {
    _ = start_daemon()
    for pid in [70, 71] {
      spawn(pid)
      expect_ok("busy backup --pid {pid}")
    }

    wait(1m)
    expect status() == """
      awake because backup is busy
      claim backup by process 70
      claim backup by process 71

      """
    expect_ok("done backup --pid 70")
    wait(1m)
    expect alarms() == []

    // It's just as dead if another process has taken its ID.
    if each(true, false) { end_process(71) } else { spawn(71, start_time: 2) }
    wait(4s)
    expect alarms() == []
    wait(3s)
    expect alarms() == ["none"]
  })
}

// What has the daemon look at a process that has a claim and a chore.
type Look = death_check | busy | done_for_parent | chore | take_offer
type FalseReports = Int where 1 <= it <= 3

test "wherever a live process briefly seems to be missing, it's refused nothing and loses nothing" (
  look: Look,
  reports: FalseReports,
) {
  with_machine(() => {
    _ = start_daemon()
    spawn(70)
    spawn(sender, parent: 70)
    expect_ok("every backup daily 08:00 10:00")
    for request in [
      "busy film",
      "chore scrub {unix_time("03-01T11:00:00")} {unix_time("03-01T12:00:00")}",
    ] {
      expect send_raw("{request}\n") == "ok\n"
    }

    if look is :done_for_parent { expect send_raw("busy copy parent\n") == "ok\n" }
    for _ in 0..reports { Machine.process.answer_next(:failed(:missing)) }
    match look {
      :death_check => {}
      :busy => expect_ok("busy copy --pid {sender}")
      :done_for_parent => expect send_raw("done copy parent\n") == "ok\n"
      :chore => expect run_command("run --between now +1h copy").exit_code == got_to_start
      :take_offer => expect has_started(start_job())
    }

    wait(30s)
    expect claims().has(claim_line("film", sender)) and status().contains("\nwindow scrub ")
    expect alarms() == []

    // A real death is noticed as soon as ever.
    end_process(sender)
    wait(1s)
    expect claims() == [] and not status().contains("\nwindow scrub ")
  })
}

test "a claim in the warning calls off the sleep, and the next warning is a whole one" {
  with_machine(() => {
    _ = start_daemon()
    spawn(70)
    wait(14s)
    expect status().starts_with("warning")
    expect_ok("busy film --pid 70")
    wait(30s)
    expect_ok("done film --pid 70")
    wait(4900ms)
    expect alarms() == []
    wait(200ms)
    expect alarms() == ["none"]
  })
}

test "claims that race the end of the warning either stop the sleep or wait for it to end" {
  with_machine(() => {
    _ = start_daemon()
    wait(14400ms + 20ms * each(0..12))
    clients = tasks.map_index(3, i => {
      spawn(70 + i)
      wait(10ms * i)
      start_command("busy job{i} --pid {70 + i}")
    })

    wait(5s)
    expected = if alarms().is_empty() { some(0) } else { none }
    expect clients.all(each_client => each_client.exit_code() == expected)
    wait(1m)
    expect clients.all(each_client => each_client.exit_code() == 0)
    expect status().count("claim job") == 3 and alarms().size <= 1
  })
}

test "a request that's sent in the warning counts, even if the daemon stalls until it's over" {
  with_machine(() => {
    daemon = start_daemon()
    spawn(70)
    wait(12s)
    daemon.signal(:stop)
    requests = ["status", "status", each("busy film --pid 70", "object guest", "wake soon +1m +2m")]
    clients = requests.map(request => start_command(request))
    wait(10s)
    daemon.signal(:cont)
    wait(5s)
    expect clients.all(each_client => each_client.exit_code() == 0) and alarms() == []
  })
}

test "a request that comes in time isn't timed out because the daemon waited for its disk" {
  with_machine(() => {
    _ = start_daemon()
    spawn(70)
    expect_ok("busy backup --pid 70")
    wait(10s)
    main_host().set_disk_fault(:slow(6s))
    (reply, _) = tasks.all(
      () => send_raw("busy ", "film 70\n"),
      () => {
        wait(500ms)
        expect_ok("done backup --pid 70")
      },
    )

    expect reply == "ok\n"
    wait(1m)
    expect alarms() == []
  })
}

// What keeps the daemon from its socket for a while.
type Holdup = stopped | saving_release | saving_window
type SecondsInTime = Int where 0 <= it <= 9
type SecondsHeldUp = Int where 1 <= it <= 20

test "however the daemon is held up, a claim that's sent within 10 s is accepted" (
  sent_after: SecondsInTime,
  held_up_after: SecondsInTime,
  held_up_for: SecondsHeldUp,
  holdup: Holdup,
) {
  with_machine(() => {
    daemon = start_daemon()
    spawn(70)
    expect_ok("busy backup --pid 70")
    wait(10s)

    // A save takes two syncs.
    if holdup is not :stopped { main_host().set_disk_fault(:slow(500ms * held_up_for)) }
    (reply, _) = tasks.all(
      () => send_raw("busy ", "film 70\n", pause: 1s * sent_after),
      () => {
        wait(1s * held_up_after + 500ms)
        match holdup {
          :stopped => {
            daemon.signal(:stop)
            wait(1s * held_up_for)
            daemon.signal(:cont)
          }
          :saving_release => expect_ok("done backup --pid 70")
          :saving_window => expect_ok("wake scrub 11:00 12:00")
        }
      },
    )

    expect reply == "ok\n" and status().contains("claim film by process 70\n")
  })
}

test "a client that gives up while the machine sleeps leaves no claim" {
  with_machine(() => {
    _ = start_daemon()
    spawn(70)
    wait(16s)
    waiting = start_command("busy film --pid 70")
    wait(1s)
    waiting.signal(:int)
    wait(20s)
    expect status() == "awake because the machine has just woken\n"
  })
}

test "a claim needs a running process, and only that process's can be released" {
  with_machine(() => {
    _ = start_daemon()
    expect run_command("busy film --pid 70")
      == CommandResult { exit_code: 1, stderr: "bedtime: process 70 isn't running\n" }
    spawn(70)
    expect_ok("busy film --pid 70")
    expect run_command("done film --pid 71")
      == CommandResult { exit_code: 1, stderr: "bedtime: process 71 has no claim named film\n" }
  })
}

type ClaimName = film | scrub

table Relative | pid: Int {
  itself       | sender
  parent       | 70
  grandparent  | 71
}

type FamilyClaims = List<(ClaimName, Relative)> where it.size <= 6

test "whoever holds what, done releases its own process's claim, or else its parent's, and no other" (
  held: FamilyClaims,
  is_orphan: Bool,
) {
  with_machine(() => {
    _ = start_daemon()
    spawn(71)
    spawn(70, parent: 71)
    spawn(sender, parent: if is_orphan { 1 } else { 70 })
    for (claimed, relative) in held { expect_ok("busy {claimed.name} --pid {relative.pid}") }

    var left = claims()
    for relative in [Relative.itself, :parent] {
      if held.has((:film, relative)) and not (relative is :parent and is_orphan) {
        expect_ok("done film")
        left.retain(line => line != claim_line("film", relative.pid))
        expect claims() == left
      }
    }

    expect run_command("done film").exit_code == 1 and claims() == left
  })
}

test "a done that's refused for any other reason doesn't go on to its parent's claim" {
  with_machine(() => {
    _ = start_daemon()
    spawn(70)
    spawn(sender, parent: 70)
    for pid in [70, sender] { expect_ok("busy film --pid {pid}") }
    Sockets.peer_credentials.answer_next(:unknown)
    expect run_command("done film").exit_code == 1 and claims().size == 2
  })
}

test "overlapping windows share a waking, and the machine sleeps from one waking to the next" {
  with_machine(() => {
    daemon = start_daemon()
    for window in ["backup 11:00 12:00", "film 20:00 20:00", "scrub 12:00 15:00"] {
      expect_ok("wake {window}")
    }

    expect status() == """
      awake because the daemon has just started
      waking 2027-03-01T12:00:00+00:00
      window backup from 2027-03-01T11:00:00+00:00 until 2027-03-01T12:00:00+00:00
      window scrub from 2027-03-01T12:00:00+00:00 until 2027-03-01T15:00:00+00:00
      waking 2027-03-01T20:00:00+00:00
      window film from 2027-03-01T20:00:00+00:00 until 2027-03-01T20:00:00+00:00

      """
    for alarm in ["03-01T11:59:30", "03-01T19:59:30"] { sleep_until(alarm, daemon) }
    wait(15s)
    expect alarms() == [unix_time("03-01T11:59:30"), unix_time("03-01T19:59:30"), "none"]
    expect daemon.stderr().count("\ndue ") == 3
  })
}

test "a chore waits through a sleep, and then keeps the machine awake until it dies" {
  with_machine(() => {
    daemon = start_daemon()
    spawn(sender)
    expect send_raw("chore scrub {unix_time("03-01T11:00:00")} {unix_time("03-01T12:00:00")}\n")
      == "ok\n"
    expect status().ends_with("until 2027-03-01T12:00:00+00:00 for process {sender}\n")
    _ = expect_sleep("03-01T10:59:30")
    wake_at("03-01T10:59:58", daemon)
    expect send_raw("wait scrub\n") == "ok\n"
    expect machine_date() >= utc("03-01T11:00:00")
    wait(1m)
    expect status() == "awake because scrub is busy\nclaim scrub by process {sender}\n"

    end_process(sender)
    wait(7s)
    expect alarms() == [unix_time("03-01T10:59:30"), "none"]
    expect send_raw("wait scrub\n") == "error the chore scrub was canceled, or never booked\n"
  })
}

test "a chore that's canceled doesn't run, even if its process has a claim of that name" {
  with_machine(() => {
    _ = start_daemon()
    spawn(sender)
    expect_ok("busy scrub --pid {sender}")
    waiting = start_command("run --between 11:00 12:00 scrub")
    wait(1s)
    is_claimed_again = each(true, false)
    if is_claimed_again { expect_ok("busy scrub --pid {sender}") }
    expect_ok("cancel scrub")
    expect waiting.wait_for_exit(1s) == 1
    ending = if is_claimed_again { "" } else { ", or never booked" }
    expect waiting.stderr() == "bedtime: the chore scrub was canceled{ending}\n"
  })
}

test "a second chore of one name is refused, so it can't hold up the first" {
  with_machine(() => {
    _ = start_daemon()
    spawn(sender)
    sooner = "{unix_time("03-01T09:00:02")} {unix_time("03-01T09:00:04")}"
    later = "{unix_time("03-01T09:00:09")} {unix_time("03-01T09:00:11")}"
    for _ in 0..2 { expect send_raw("chore a {sooner}\n") == "ok\n" }
    expect send_raw("chore a {later}\n") == "error this process already has a chore named a\n"
    for request in ["chore b {later}", "wake a {later}", "wait a"] {
      expect send_raw("{request}\n") == "ok\n"
    }

    expect machine_date().round_down(1s) == utc("03-01T09:00:02")

    // The name is free again once its chore has opened.
    expect send_raw("chore a {later}\n") == "ok\n"
  })
}

test "a state file that holds two chores of one name still loads, with both" {
  with_machine(() => {
    spawn(sender)
    main_host().write_file(
      "state/ledger.json",
      """
        \{"boot_id":"first","ledger":\{"claims":[],"bookings":[
          \{"name":"a","window":\{"from":"2027-03-01T11:00:00Z","until":"2027-03-01T12:00:00Z"},
            "owner":\{"pid":{sender},"start_time":1}},
          \{"name":"a","window":\{"from":"2027-03-01T13:00:00Z","until":"2027-03-01T14:00:00Z"},
            "owner":\{"pid":{sender},"start_time":1}}]}}
        """,
    )
    _ = start_daemon()
    expect send_raw("chore a {unix_time("03-01T13:00:00")} {unix_time("03-01T14:00:00")}\n")
      == "ok\n"
    expect status().count("\nwindow a ") == 2
  })
}

test "a run that's waiting for a sleep to end carries on through a restart" {
  with_machine(() => {
    first = start_daemon()
    spawn(sender)
    wait(16s)
    waiting = start_command("run scrub")
    wait(1s)
    first.signal(:kill)
    _ = start_daemon()
    expect waiting.wait_for_exit(5s) == got_to_start
    expect status().contains("claim scrub by process {sender}\n")
  })
}

type SecondsInCycle = Int where 0 <= it <= 40

test "once a run has reached the daemon, no restart stops it from starting its program" (
  is_chore: Bool,
  starts_after: SecondsInCycle,
  killed_after: SecondsInCycle,
  down_for: SecondsInCycle,
) {
  with_machine(() => {
    first = start_daemon()
    spawn(sender)
    main_host().set_disk_fault(:slow(1s))
    wait(1s * starts_after)
    waiting = start_command(if is_chore { "run --between +30s +1h scrub" } else { "run scrub" })
    wait(1s * killed_after + 200ms)
    first.signal(:kill)
    wait(1s * down_for + 2s)
    _ = start_daemon()
    expect waiting.wait_for_exit(1m) == got_to_start
  })
}

test "a chore that's booked as the sleep starts runs late, where a plain window is refused" {
  with_machine(() => {
    Exec.register("suspend", Script { steps: [:sleep(5s)] })
    daemon = start_daemon()
    spawn(sender)
    expect becomes_true(20s, () => status().starts_with("sleeping"))
    job = start_command("run --between now +2s echo job")
    plain = start_command("wake w now +2s")
    over = start_command("run --between 2027-03-01T08:00:00Z 2027-03-01T08:30:00Z other")
    wait(6s)
    expect job.exit_code() == got_to_start and claims() == ["claim echo by process {sender}"]
    expect openings(daemon).size == 1 and openings(daemon)[0].starts_with("late echo from ")
    for refused in [plain, over] {
      expect refused.exit_code() == 1
        and refused.stderr() == "bedtime: the window is already over\n"
    }
  })
}

// What keeps the daemon from taking up a request for 20 s.
type Delay = sleep | stall | restart_in_sleep | restart_in_save
type SecondsLeft = Int where -3 <= it <= 30

test "however long the daemon takes, a run starts just if its window wasn't over when it was given" (
  delay: Delay,
  left: SecondsLeft,
) {
  with_machine(() => {
    daemon = start_daemon()
    spawn(sender)
    match delay {
      :sleep | :restart_in_sleep => wait(15s)
      :stall => daemon.signal(:stop)
      :restart_in_save => main_host().set_disk_fault(:slow(1s))
    }

    until = time.format(machine_date().round_down(1s) + 1s * left)
    job = start_command("run --between 2027-03-01T08:00:00Z {until} scrub")
    wait(1500ms)
    if delay is :restart_in_sleep | :restart_in_save { daemon.signal(:kill) }
    wait(18500ms)
    if delay is :restart_in_sleep | :restart_in_save { _ = start_daemon() }
    if delay is :stall { daemon.signal(:cont) }
    expect job.wait_for_exit(20s) == if left >= 0 { got_to_start } else { 1 }
  })
}

test "over the socket, a chore is accepted after a sleep just if it came before it was over" (
  left: SecondsLeft,
) {
  with_machine(() => {
    _ = start_daemon()
    spawn(sender)
    wait(15s)
    reply = send_raw("chore scrub 0 {machine_date().seconds() + left}\n")
    expect reply == if left >= 0 { "ok\n" } else { "error the window is already over\n" }
  })
}

test "a run fails if there's no daemon when it starts" {
  with_machine(() => {
    expect run_command(each("run scrub", "run --between now +1h scrub")).exit_code == 3
  })
}

test "a short gap is spent awake, and status says why" {
  with_machine(() => {
    _ = start_daemon()
    expect_ok("wake backup 09:02 10:00")
    wait(30s)
    expect status().starts_with(
      "awake because a sleep before the waking at 2027-03-01T09:02:00+00:00 would be under the break-even time of 10m0s\n"
    )
    wait(95s)
    expect status() == "awake because the window for backup has just opened\n" and alarms() == []
    wait(15s)
    expect alarms() == ["none"]
  })
}

test "the alarm allows for windows that are booked and canceled in the warning" {
  with_machine(() => {
    _ = start_daemon()
    expect_ok("wake early 10:00 10:30")
    wait(13s)
    expect_ok("wake later 11:00 12:00")
    expect_ok("cancel early")
    expect run_command("cancel early").exit_code == 1
    wait(3s)
    expect alarms() == [unix_time("03-01T10:59:30")]
  })
}

test "a window that the machine overslept is reported as late, and one that's over is refused" {
  with_machine(() => {
    daemon = start_daemon()
    expect_ok("wake backup 11:00 12:00")
    _ = expect_sleep("03-01T10:59:30")
    wake_at("03-01T13:00:00", daemon)
    expect daemon.stderr().contains("\nlate backup from")
    expect run_command("wake backup 2027-03-01T11:00:00Z 12:00")
      == CommandResult { exit_code: 1, stderr: "bedtime: the window is already over\n" }
  })
}

test "setting the date doesn't shorten the warning" {
  with_machine(() => {
    _ = start_daemon()
    wait(11s)
    main_host().move_clock(each(1h, -1h))
    wait(3s)
    expect alarms() == []
    wait(2s)
    expect alarms() == ["none"]
  })
}

test "claims and windows outlast the daemon, and only windows outlast a reboot" {
  with_machine(() => {
    first = start_daemon()
    spawn(70)
    expect_ok("busy film --pid 70")
    expect_ok("wake backup 11:00 12:00")
    before = status()
    first.signal(each(:kill, :term))
    wait(1s)
    _ = start_daemon()
    wait(1m)
    expect status() == before and alarms() == []

    // After the reboot, another process happens to have the same ID and start time.
    main_host().power_loss()
    main_host().write_file(boot_id_file, "second\n")
    spawn(70)
    _ = start_daemon()
    wait(16s)
    expect alarms() == [unix_time("03-01T10:59:30")]
  })
}

test "a window that was served isn't served again after a restart" {
  with_machine(() => {
    first = start_daemon()
    expect_ok("wake backup now +1h")
    first.signal(:kill)
    wait(1s)
    expect not start_daemon().stderr().contains("backup")
  })
}

test "whatever fails, a window that was accepted is still there" {
  with_machine(() => {
    _ = start_daemon()
    accepted = simulate(() => {
      ["a", "b"].filter(name => run_command("wake {name} 11:00 12:00").exit_code == 0)
    })

    main_host().power_loss()
    _ = start_daemon()
    expect run_command("status").exit_code == 0
    for name in accepted { expect status().contains("window {name} from") }
  })
}

// Whether this daemon has saved all that it has accepted, by its own account.
fn says_all_is_saved(daemon: HostProcess) -> Bool {
  if not daemon.stderr().contains("unsaved because") { return true }
  reply = run_command("status")
  reply.exit_code == 0 and not reply.stdout.contains("unsaved") and daemon.exit_code() is none
}

test "whatever fails, clients that act together lose no claim unless it's reported as unsaved" {
  with_machine(() => {
    first = start_daemon()
    for pid in [70, 71] { spawn(pid) }
    for request in ["busy kept --pid 70", "busy film --pid 71"] { expect_ok(request) }
    requests = ["busy film --pid 70", "done film --pid 71", "busy copy --pid 71"]
    were_saved = simulate(() => {
      tasks.map_index(3, i => run_command(requests[i]).exit_code == 0 and says_all_is_saved(first))
    })

    first.signal(:kill)
    _ = start_daemon()
    wait(1m)
    held = status()
    expect held.contains("claim kept by process 70\n") and alarms() == []
    if were_saved[0] { expect held.contains("claim film by process 70\n") }
    if were_saved[1] { expect not held.contains("claim film by process 71\n") }
    if were_saved[2] { expect held.contains("claim copy by process 71\n") }
  })
}

test "a window that can't be saved is refused, and calls off the warning" {
  with_machine(() => {
    _ = start_daemon()
    spawn(sender)
    wait(12s)
    main_host().set_disk_fault(:full)
    request = each("wake film +1h +2h", "run --between +1h +2h film")
    expect run_command(request).stderr.starts_with("bedtime: the daemon can't save")
    expect status() == "awake because a request couldn't be saved\n"
  })
}

test "a cancel that's refused loses no window, whichever sync fails" {
  with_machine(() => {
    first = start_daemon()
    expect_ok("wake keep 11:00 12:00")
    wait(12s)
    syncs = each(0, 1)
    main_host().set_disk_fault(:error_after(syncs))
    expect run_command("cancel keep").exit_code == 1
    expect status().starts_with("awake because a request couldn't be saved\n")

    // The second sync comes after the file has been replaced.
    expect is_unsaved() == (syncs == 1)
    has_time_to_save = each(true, false)
    if not has_time_to_save { first.signal(:kill) }
    main_host().set_disk_fault(:ok)
    wait(5s)
    if has_time_to_save { main_host().power_loss() }
    _ = start_daemon()
    expect status().contains("\nwindow keep ")
  })
}

test "on a full disk, a claim keeps the machine awake and its release lets it sleep" {
  with_machine(() => {
    _ = start_daemon("--linger 2s --warning 1s")
    spawn(70)
    main_host().set_disk_fault(:full)
    expect_ok("busy download --pid 70")
    wait(10s)
    expect alarms() == []
    expect status() == """
      awake because download is busy
      unsaved because "state/ledger.json": the disk is full
      claim download by process 70

      """
    expect_ok("done download --pid 70")
    expect status().starts_with("warning")
    wait(1100ms)
    expect alarms() == ["none"]
  })
}

test "on a full disk, a run starts its program but no window is booked or canceled" {
  with_machine(() => {
    _ = start_daemon()
    spawn(sender)
    expect_ok("wake keep 11:00 12:00")
    main_host().set_disk_fault(:full)
    expect run_command("run clean").exit_code == got_to_start
    for request in ["wake b +1h +2h", "run --between +1h +2h clean", "cancel keep"] {
      expect run_command(request).exit_code == 1
    }

    expect status().count("\nwindow ") == 1 and status().contains("\nwindow keep ")
  })
}

test "an unsaved claim is logged once, and saved unasked when the disk works again" {
  with_machine(() => {
    first = start_daemon()
    spawn(70)
    main_host().set_disk_fault(each(:full, :error))
    expect_ok("busy download --pid 70")
    expect run_command("wake b +1h +2h").exit_code == 1
    wait(1m)
    main_host().set_disk_fault(:ok)
    wait(5s)
    expect first.stderr().count("unsaved because") == 1
    if each(true, false) { first.signal(:kill) } else { main_host().power_loss() }
    spawn(70)
    _ = start_daemon()
    expect status() == "awake because download is busy\nclaim download by process 70\n"
  })
}

test "a release or a death is saved when the disk works again, even while the sleep command runs" {
  with_machine(() => {
    _ = start_daemon()
    spawn(70)
    expect_ok("busy download --pid 70")
    main_host().set_disk_fault(:full)
    if each(true, false) { expect_ok("done download --pid 70") } else { end_process(70) }
    wait(16s)
    expect status().starts_with("sleeping with no alarm\nunsaved because ")
    main_host().set_disk_fault(:ok)
    wait(5s)
    expect status() == "sleeping with no alarm\n"
    expect main_host().read_file("state/ledger.json")?.contains("download") == false
  })
}

test "a damaged state file stops the daemon, and is left as it is" {
  with_machine(() => {
    main_host().write_file("state/ledger.json", `{"boot_id":`)
    daemon = start_daemon()
    expect daemon.exit_code() == 1 and daemon.stderr().contains("is damaged")
    expect main_host().read_file("state/ledger.json") == `{"boot_id":`
  })
}

test "watchers hear the warning, and an objection puts off the sleep" {
  with_machine(() => {
    _ = start_daemon()
    early = start_command("watch")
    wait(12s)
    late = start_command("watch")
    wait(2s)
    expect_ok("object guest")
    wait(14s)
    expect alarms() == []
    wait(3s)
    expect late.stdout() == """
      warning of sleep, with 5s to object
      awake because guest objected
      warning of sleep, with 5s to object
      sleeping with no alarm

      """
    expect early.stdout() == "awake because the daemon has just started\n{late.stdout()}"
    expect run_command("object guest").stderr.contains("too late")
  })
}

test "a watcher learns that the daemon has gone" {
  with_machine(() => {
    daemon = start_daemon()
    watcher = start_command("watch")
    wait(1s)
    daemon.signal(:term)
    expect watcher.wait_for_exit(1s) == 3
  })
}

test "schedules share wakings with windows, and go on through a reboot" {
  with_machine(() => {
    first = boot_at("01-07T12:00:00")
    expect_ok("every scrub sun 04:00 09:00")
    expect_ok("every backup daily 02:00 05:00")
    expect_ok("wake update 2027-01-08T03:00:00Z 2027-01-08T06:00:00Z")
    expect status() == """
      awake because the daemon has just started
      schedule backup daily 02:00 05:00
      schedule scrub sun 04:00 09:00
      waking 2027-01-08T03:00:00+00:00
      window backup from 2027-01-08T02:00:00+00:00 until 2027-01-08T05:00:00+00:00
      window update from 2027-01-08T03:00:00+00:00 until 2027-01-08T06:00:00+00:00
      waking 2027-01-10T04:00:00+00:00
      window scrub from 2027-01-10T04:00:00+00:00 until 2027-01-10T09:00:00+00:00

      """
    sleep_until("01-08T02:59:30", first)
    daemon = boot_at("01-08T03:01:00")
    for alarm in ["01-09T01:59:30", "01-10T03:59:30", "01-11T01:59:30"] {
      sleep_until(alarm, daemon)
    }

    expect openings(daemon) == [
      "due backup from 2027-01-09T02:00:00+00:00 until 2027-01-09T05:00:00+00:00",
      "due backup from 2027-01-10T02:00:00+00:00 until 2027-01-10T05:00:00+00:00",
      "due scrub from 2027-01-10T04:00:00+00:00 until 2027-01-10T09:00:00+00:00",
      "due backup from 2027-01-11T02:00:00+00:00 until 2027-01-11T05:00:00+00:00",
    ]
  })
}

test "a repeat of a schedule changes nothing, another starts afresh, and a cancel drops it" {
  with_machine(() => {
    daemon = boot_at("01-07T03:00:00")
    expect_ok("every backup thu,mon 02:00 05:00")
    expect_ok("every backup mon,thu 02:00:00 05:00")
    expect openings(daemon).size == 1
    expect_ok("every backup mon,thu 02:00 05:00:01")
    expect openings(daemon).size == 2 and status().count("\nschedule ") == 1
    expect_ok("wake backup 11:00 12:00")
    expect_ok("cancel backup")
    expect status().lines().size == 1 and run_command("cancel backup").exit_code == 1
  })
}

test "a schedule that makes no sense is refused" {
  with_machine(() => {
    _ = start_daemon()
    words = each("weekly 02:00 05:00", "mon,,tue 02:00 05:00", "daily now +1h", "daily 24:00 01:00")
    expect run_command("every x {words}").exit_code == 1
    expect send_raw("every x {words}\n").starts_with("error ") and status().lines().size == 1
  })
}

test "a schedule keeps to the daemon's zone as its clocks change" {
  with_machine(() => {
    _ = boot_at("03-27T12:00:00", variables: in_berlin)
    expect_ok("every x daily 02:30 02:45")
    expect status().ends_with("x from 2027-03-28T03:00:00+02:00 until 2027-03-28T03:00:00+02:00\n")
    daemon = boot_at("10-31T00:30:00", variables: in_berlin)
    expect openings(daemon)
      == ["due x from 2027-10-31T02:30:00+02:00 until 2027-10-31T02:45:00+02:00"]
    _ = expect_sleep("11-01T01:29:30", berlin())
  })
}

test "a schedule and a window of the same times keep their day when the clocks change" {
  (day_before, times, from, until) = each(
    ("03-26", "03:00 02:00", "03-27T03:00:00+01:00", "03-28T03:00:00+02:00"),
    ("03-27", "03:00 02:00", "03-28T03:00:00+02:00", "03-29T02:00:00+02:00"),
    ("03-27", "02:45 02:15", "03-28T03:00:00+02:00", "03-29T02:15:00+02:00"),
    ("03-27", "02:15 02:45", "03-28T03:00:00+02:00", "03-28T03:00:00+02:00"),
    ("10-29", "02:30 02:00", "10-30T02:30:00+02:00", "10-31T02:00:00+02:00"),
    ("10-30", "02:30 02:00", "10-31T02:30:00+02:00", "11-01T02:00:00+01:00"),
    ("10-30", "02:15 02:45", "10-31T02:15:00+02:00", "10-31T02:45:00+02:00"),
  )
  with_machine(() => {
    _ = boot_at("{day_before}T11:00:00", variables: in_berlin)
    for request in ["every up daily {times}", "wake w {times}"] {
      expect_ok("{in_berlin} {request}")
    }

    _ = start_command("{in_berlin} run --between {times} job")
    wait(1s)
    for name in ["up", "w", "job"] {
      expect status().contains("\nwindow {name} from 2027-{from} until 2027-{until}")
    }
  })
}

test "after a timestamp, an end that the clocks skip only counts if they haven't yet changed" {
  (from, until, end) = each(
    ("03-28T03:00:00+02:00", "02:00", "03-29T02:00:00+02:00"),
    ("03-28T01:00:00+01:00", "02:30", "03-28T03:00:00+02:00"),
    ("10-31T02:30:00+02:00", "02:00", "10-31T02:00:00+01:00"),
  )
  with_machine(() => {
    _ = boot_at("01-07T12:00:00", variables: in_berlin)
    expect_ok("{in_berlin} wake w 2027-{from} {until}")
    expect status().ends_with("\nwindow w from 2027-{from} until 2027-{end}\n")
  })
}

test "an occurrence that was saved with the wrong end gets the right one after a restart" {
  with_machine(() => {
    main_host().write_file(
      "state/ledger.json",
      """
        \{"boot_id":"first","ledger":\{"claims":[],"bookings":[],"receipts":[],"schedules":[
          \{"name":"up","is_on_offer":true,
            "recurrence":\{"days":[true,true,true,true,true,true,true],
              "from":10800,"until":7200,"is_throughout":true},
            "progress":\{"opened":\{"date":"2027-03-27",
              "window":\{"from":"2027-03-27T02:00:00Z","until":"2027-03-28T01:00:00Z"}}},
            "next":\{"date":"2027-03-28",
              "window":\{"from":"2027-03-28T01:00:00Z","until":"2027-03-28T01:00:00Z"}}}]}}
        """,
    )
    set_date("03-27T12:00:00")
    _ = start_daemon(variables: in_berlin, timing: "")
    expect status().ends_with("up from 2027-03-28T03:00:00+02:00 until 2027-03-29T02:00:00+02:00\n")
    set_date("03-28T12:00:00")
    wait(4m)
    expect status().starts_with("awake because up is scheduled until 2027-03-29T02:00:00+02:00\n")
  })
}

test "a throughout schedule keeps the machine awake to its end, even after a reboot" {
  with_machine(() => {
    _ = boot_at("01-09T00:30:00")
    expect_ok("every films sat,fri 18:00 01:00 --throughout")
    before = status()
    expect before.starts_with("""
      awake because films is scheduled until 2027-01-09T01:00:00+00:00
      schedule films fri,sat 18:00 01:00 throughout

      """)
    daemon = boot_at("01-09T00:40:00")
    expect status() == before and openings(daemon) == []
    wait(utc("01-09T00:59:59.9") - machine_date())
    expect status() == before
    wait(200ms)
    expect status().starts_with("warning") and alarms() == []
    sleep_until("01-09T17:59:30", daemon)
    set_date("01-10T00:59:00")
    sleep_until("01-15T17:59:30", daemon)
  })
}

test "canceling a throughout schedule starts the warning at once" {
  with_machine(() => {
    _ = boot_at("01-09T00:47:00")
    expect_ok("every films sat,fri 18:00 01:00 --throughout")
    wait(3m)
    expect_ok("cancel films")
    expect status() == "warning of sleep, with 30s to object\n"
    wait(31s)
    expect alarms() == ["none"]
  })
}

test "a throughout occurrence is planned as its first moment alone" {
  with_machine(() => {
    daemon = boot_at("01-07T12:00:00")
    expect_ok("every films daily 18:00 23:00 --throughout")
    expect_ok("wake a 16:00 20:00")
    a = "window a from 2027-01-07T16:00:00+00:00 until 2027-01-07T20:00:00+00:00"
    b = "window b from 2027-01-07T19:00:00+00:00 until 2027-01-07T23:30:00+00:00"
    c = "window c from 2027-01-07T15:00:00+00:00 until 2027-01-07T17:00:00+00:00"
    films = "window films from 2027-01-07T18:00:00+00:00 until 2027-01-07T23:00:00+00:00"
    [at_16, at_18, at_19] =
      [16, 18, 19].map(hour => "waking 2027-01-07T{hour}:00:00+00:00") else panic("there are three")
    expect status().lines()[2..] == [at_18, a, films]
    expect_ok("wake b 19:00 23:30")
    expect status().lines()[2..] == [at_18, a, films, at_19, b]
    if each(true, false) {
      expect_ok("wake c 15:00 17:00")
      expect status().lines()[2..] == [at_16, c, a, at_18, films, at_19, b]
      sleep_until("01-07T15:59:30", daemon)
    }

    sleep_until("01-07T17:59:30", daemon)
    slept = alarms()
    for time in ["18:10", "18:58", "22:55"] {
      set_date("01-07T{time}:00")
      wait(290s)
      expect status().starts_with("awake because films is scheduled") and alarms() == slept
    }

    sleep_until("01-08T17:59:30", daemon)
  })
}

test "status names a claim first, and then the throughout occurrence that ends last" {
  with_machine(() => {
    _ = boot_at("01-07T19:00:00")
    for (name, until) in [("a", "22:00"), ("c", "23:00"), ("b", "23:00")] {
      expect_ok("every {name} daily 18:00 {until} --throughout")
    }

    expect_ok("every z daily 18:00 23:30")
    expect_ok("busy film --pid {sender}")
    expect status().starts_with("awake because film is busy\nclaim film by process 2\nschedule a ")
    expect_ok("done film --pid {sender}")

    // There's no alarm for an occurrence that has opened, so it has to hold if the date goes back.
    if each(true, false) { set_date("01-07T17:00:00") }
    wait(3m)
    expect status().starts_with("awake because b is scheduled until 2027-01-07T23:00:00+00:00\n")
  })
}

test "over the socket, an occurrence is taken once, and only a repeat of that request succeeds" {
  with_machine(() => {
    first = boot_at("01-08T03:00:00")
    expect send_raw("take backup 1\n").starts_with("error no schedule named backup")
    expect send_raw("every backup daily 02:00 05:00\n") == "ok\n"
    expect send_raw("take backup 1\n") == "ok\n"
    first.signal(:kill)
    _ = start_daemon()
    expect status().starts_with("awake because backup is busy\nclaim backup by process 2\nsch")

    // The process's claim doesn't pass for the next occurrence, nor the repeat for taking that.
    (reply, _) = tasks.all(
      () => (send_raw("take backup 2\n"), machine_date() >= utc("01-09T02:00:00")),
      () => {
        wait(5s)
        expect send_raw("take backup 1\n") == "ok\n"
        set_date("01-09T02:00:00")
      },
    )

    expect reply == ("ok\n", true) and status().count("\nclaim ") == 1
    set_date("01-10T02:00:00")
    for key in [2, 3] { expect send_raw("take backup {key}\n") == "ok\n" }
    expect machine_date() < utc("01-10T02:00:01")
  })
}

test "a night's job runs once, whatever the reboots and however many wait" {
  loops = each(1, 2)
  with_machine(has_own_ids: true, () => {
    _ = boot_at("01-07T12:00:00")
    expect_ok("every backup daily 02:00 05:00")
    var daemon = boot_at("01-08T02:10:00")
    expect_ok("every backup daily 02:00 05:00")
    var jobs = tasks.map_index(loops, i => (70 + i, start_job(70 + i)))
    [(first, _)] = jobs.filter(it => has_started(it.1)) else panic("just one job starts")
    expect status().starts_with("awake because backup is busy\nclaim backup by process {first}\n")
    end_job(first)
    jobs = jobs.filter(it => not has_started(it.1)) + [(80, start_job(80))]
    if each(true, false) {
      daemon = boot_at("01-08T02:11:00")
      expect_ok("every backup daily 02:00 05:00")
      jobs = List.filled_by(loops, i => (70 + i, start_job(70 + i)))
    }

    for night, (pid, job) in jobs {
      expect jobs.count(it => has_started(it.1)) == night
      sleep_until("01-{(9 + night).zero_pad(2)}T01:59:30", daemon)
      expect has_started(job) and jobs.count(it => has_started(it.1)) == night + 1
      end_job(pid)
    }
  })
}

test "the latest missed occurrence opens late, and stays on offer until it's taken" {
  with_machine(() => {
    _ = boot_at("01-07T12:00:00")
    expect_ok("every backup daily 02:00 05:00")
    var daemon = boot_at("01-10T08:00:00")
    expect openings(daemon)
      == ["late backup from 2027-01-10T02:00:00+00:00 until 2027-01-10T05:00:00+00:00"]
    if each(true, false) {
      wait(1m)
    } else {
      daemon = boot_at("01-10T08:01:00")
      expect openings(daemon) == []
    }

    expect has_started(start_job())
    end_job()
    second = start_job()
    expect becomes_true(4m, () => status().starts_with("sleeping")) and not has_started(second)
    sleep_until("01-11T01:59:30", daemon)
    expect has_started(second)
  })
}

test "setting the date back an hour doesn't offer an occurrence again" {
  with_machine(() => {
    daemon = boot_at("10-31T00:30:00", variables: in_berlin)
    expect_ok("every backup daily 02:30 02:45")
    expect has_started(start_job())
    end_job()
    second = start_job()
    for time in ["10-30T23:30:00", "10-31T00:30:00", "10-31T01:30:00"] {
      set_date(time)
      wait(5s)
    }

    expect not has_started(second) and openings(daemon).size == 1
  })
}

test "a run needs a schedule to be on, and can't also have a window or a name" {
  with_machine(() => {
    _ = boot_at("01-07T12:00:00")
    expect run_command("run --on nothing true").exit_code == 1
    expect run_command("run --on backup {each("--between now +1h", "--name other")} true").exit_code
      == 2
  })
}

test "a waiting run outlasts a replacement and a restart" {
  with_machine(() => {
    first = boot_at("01-07T12:00:00")
    expect_ok("every backup daily 02:00 05:00")
    job = start_job()
    expect_ok("every backup daily 03:00 05:00")
    first.signal(:kill)
    set_date("01-08T02:59:50")
    _ = start_daemon()
    wait(9s)
    expect not has_started(job)
    wait(1s)
    expect has_started(job)
  })
}

test "a cancel ends a run's wait, even if the name is booked again in the same turn" {
  with_machine(() => {
    _ = boot_at("01-07T12:00:00")
    expect_ok("every backup daily 02:00 05:00")
    job = start_job()
    if each(true, false) { wait(155s) }
    _ = start_command("cancel backup")
    wait(100ms)
    if each(true, false) { _ = start_command("every backup daily 12:00 13:00") }
    expect job.wait_for_exit(30s) == 1
      and job.stderr() == "bedtime: the schedule backup was canceled\n"
  })
}

// What becomes of a `run` that's given at noon. A refused one has no schedule, or its window is
// over.
type Fate = starts | waits | refused
type Upset = nothing | restart | full_disk | full_disk_and_restart

test "a run holds its own name's claim just while it isn't waiting, and leaves all others alone" (
  held: FamilyClaims,
  is_on_schedule: Bool,
  fate: Fate,
  upset: Upset,
) {
  with_machine(() => {
    set_date("01-07T12:00:00")
    daemon = start_daemon()
    for pid in [sender, 70, 71] { spawn(pid) }
    for (claimed, relative) in held { expect_ok("busy {claimed.name} --pid {relative.pid}") }
    before = claims()
    own = claim_line("scrub", sender)
    others = before.filter(line => line != own)

    (from, until) = match fate {
      :starts => ("11:00", "13:00")
      :waits => ("14:00", "15:00")
      :refused => ("10:00", "11:00")
    }

    if is_on_schedule and fate is not :refused { expect_ok("every scrub daily {from} {until}") }
    is_disk_full = upset is :full_disk | :full_disk_and_restart and is_on_schedule
    if is_disk_full { scenarios.set_disk_fault(:full, optional: true) }
    when = if is_on_schedule { "--on scrub" } else { "--between 2027-01-07T{from}:00Z {until}" }
    job = start_command("run {when} scrub")
    wait(100ms)
    if fate is :refused {
      expect job.exit_code() == 1 and claims() == before
      return
    }

    if fate is :waits {
      expect claims() == others
      if upset is :restart | :full_disk_and_restart {
        daemon.signal(:kill)
        _ = start_daemon()
      }

      wait(20s)
      expect claims() == others and not has_started(job)
      expect alarms() == if others.is_empty() { [unix_time("01-07T13:59:30")] } else { [] }
      set_date("01-07T14:00:00")
    }

    expect job.wait_for_exit(30s) == got_to_start and claims().sorted() == (others + [own]).sorted()
  })
}

test "a claim that's made for a run while it waits is kept" {
  with_machine(() => {
    _ = boot_at("01-07T12:00:00")
    expect_ok("every scrub daily 14:00 15:00")
    _ = start_command("run {each("--on scrub", "--between 14:00 15:00")} scrub")
    wait(100ms)
    expect_ok("busy scrub --pid {sender}")
    wait(4m)
    expect claims() == [claim_line("scrub", sender)] and alarms() == []
  })
}

test "over the socket, only a sender that says it's idle gives up its claim" {
  with_machine(() => {
    _ = boot_at("01-07T12:00:00")
    expect_ok("every scrub daily 14:00 15:00")
    expect send_raw("busy scrub\n") == "ok\n"
    is_idle = each(true, false)
    window = "{unix_time("01-07T14:00:00")} {unix_time("01-07T15:00:00")}"
    request = "{each("take scrub key", "chore scrub {window}")}{if is_idle { " idle" } else { "" }}"
    (reply, _) = tasks.all(
      () => send_raw("{request}\n"),
      () => {
        wait(5s)
        expect claims().is_empty() == is_idle
        set_date("01-07T14:00:00")
      },
    )

    wait(1s)
    expect reply == "ok\n" and claims() == [claim_line("scrub", sender)]
  })
}

test "a run that gives up leaves the occurrence for the next, even if its process lives on" {
  with_machine(() => {
    _ = boot_at("01-07T12:00:00")
    expect_ok("every backup daily 02:00 05:00")
    (quitter, patient) = (start_job(), start_job())

    // The daemon learns of the hang-up and of the opening together.
    set_date("01-08T02:00:00")
    quitter.signal(:kill)
    expect patient.wait_for_exit(2s) == got_to_start
  })
}

test "on a full disk no schedule is booked or canceled, but occurrences open and are taken" {
  with_machine(() => {
    daemon = boot_at("01-07T12:00:00")
    expect_ok("every backup daily 02:00 05:00")
    job = start_job()
    wait(130s)
    main_host().set_disk_fault(:full)
    for request in ["every scrub sun 04:00 09:00", "cancel backup"] {
      expect run_command(request).exit_code == 1
      expect status().starts_with("awake because a request couldn't be saved\nschedule backup ")
    }

    expect status().count("\nschedule ") == 1 and not has_started(job)
    sleep_until("01-08T01:59:30", daemon)
    expect has_started(job) and is_unsaved()
    end_job()
    second = start_job()
    sleep_until("01-09T01:59:30", daemon)
    expect has_started(second)
  })
}

test "wherever in its saves the daemon is killed, an occurrence starts exactly one job" {
  with_machine(has_own_ids: true, () => {
    first = boot_at("01-08T01:59:58")
    expect_ok("every backup daily 02:00 05:00")
    jobs = tasks.map_index(3, i => start_job(70 + i))
    main_host().set_disk_fault(:slow(1s))
    wait(1s + 500ms * each(0..12))
    first.signal(:kill)
    _ = start_daemon()
    wait(30s)
    expect jobs.count(job => has_started(job)) == 1
  })
}

test "whatever fails, runs that act together start one job unless it's reported as unsaved" {
  with_machine(has_own_ids: true, () => {
    first = start_daemon()
    expect_ok("every backup daily 08:00 10:00")

    // A jump of the date may bring another occurrence, and so rightly another job.
    (jobs, was_saved) = simulate(except: [:clock_jump], () => {
      started = tasks.map_index(2, i => start_job(70 + i))
      wait(2s)
      (started, not first.stderr().contains("unsaved because"))
    })

    first.signal(:kill)
    _ = start_daemon()
    all = jobs + [start_job()]
    wait(5s)
    count = all.count(job => job.exit_code() == got_to_start)
    if was_saved { expect count <= 1 }
    if not jobs.any(job => has_failed(job)) { expect count >= 1 }
  })
}

test "with nothing booked, each sleep is the longest, until a restart without the option" {
  with_machine(() => {
    daemon = boot_at("01-07T12:00:00", "--longest-sleep 6h")
    watcher = start_command("watch")
    if each(true, false) {
      wait(130s)
      main_host().move_clock(700ms)
    }

    expect expect_sleep("01-07T18:02:30") == "" and alarms() == ["1799344950"]
    wake_at("01-07T18:02:30", daemon)
    wait(utc("01-07T18:04:29.9") - machine_date())
    expect status() == "awake because the machine has just woken\n"
    wait(200ms)
    expect status().starts_with("warning")
    expect expect_sleep("01-08T00:05:00") == ""
    expect watcher.stdout() == daemon.stderr() and daemon.stderr() == """
      awake because the daemon has just started
      warning of sleep, with 30s to object
      sleeping until 2027-01-07T18:02:30+00:00
      awake because the machine has just woken
      warning of sleep, with 30s to object
      sleeping until 2027-01-08T00:05:00+00:00

      """

    daemon.signal(:kill)
    _ = start_daemon()
    wait(16s)
    expect alarms()[2..] == ["none"]
  })
}

test "a weekly job is reached by several sleeps, whose alarms aren't listed as wakings" {
  with_machine(() => {
    daemon = boot_at("01-07T12:00:00", "--longest-sleep 23h")
    expect_ok("every scrub sun 04:00 09:00")
    job = start_command("run --on scrub true")
    for alarm in ["01-08T11:02:30", "01-09T10:05:00", "01-10T03:59:30"] {
      expect expect_sleep(alarm) == """
        schedule scrub sun 04:00 09:00
        waking 2027-01-10T04:00:00+00:00
        window scrub from 2027-01-10T04:00:00+00:00 until 2027-01-10T09:00:00+00:00

        """
      wake_at(alarm, daemon)
    }

    wait(utc("01-10T03:59:59.9") - machine_date())
    expect not has_started(job)
    wait(200ms)
    expect has_started(job)
    expect_ok("done scrub --pid {sender}")
    _ = expect_sleep("01-11T03:02:30")
  })
}

test "an alarm that's within the longest sleep is left as it is" {
  (from, alarm) = each(("16:00", "15:59:30"), ("18:03", "18:02:30"))
  with_machine(() => {
    _ = boot_at("01-07T12:00:00", "--longest-sleep 6h")
    expect_ok("wake a {from} 20:00")
    _ = expect_sleep("01-07T{alarm}")
  })
}

test "a window that's open at an extra alarm is served then" {
  with_machine(() => {
    daemon = boot_at("01-07T12:00:00", "--longest-sleep 6h")
    for window in ["a 17:00 23:00", "b 21:00 23:00"] { expect_ok("wake {window}") }
    a = "a from 2027-01-07T17:00:00+00:00 until 2027-01-07T23:00:00+00:00"
    b = "b from 2027-01-07T21:00:00+00:00 until 2027-01-07T23:00:00+00:00"
    expect expect_sleep("01-07T18:02:30")
      == "waking 2027-01-07T21:00:00+00:00\nwindow {a}\nwindow {b}\n"
    wake_at("01-07T18:02:30", daemon)
    expect openings(daemon) == ["due {a}"]
    _ = expect_sleep("01-07T20:59:30")
    wake_at("01-07T20:59:30", daemon)
    wait(utc("01-07T20:59:59.9") - machine_date())
    expect openings(daemon) == ["due {a}"]
    wait(200ms)
    expect openings(daemon) == ["due {a}", "due {b}"]
  })
}

test "a change of the clocks doesn't alter the longest sleep" {
  with_machine(() => {
    daemon = boot_at("03-27T11:00:00", "--longest-sleep 24h", in_berlin)
    wait(152s)
    expect daemon.stderr().ends_with("\nsleeping until 2027-03-28T13:02:30+02:00\n")
    expect alarms() == [unix_time("03-28T11:02:30")]
  })
}

test "the longest sleep is counted afresh if the date is set in the warning, or the command fails" {
  with_machine(() => {
    Exec.register("suspend", Script { code: 1 })
    _ = boot_at("01-07T12:00:00", "--longest-sleep 6h")
    wait(130s)
    shift = each(1h, -1h)
    main_host().move_clock(shift)
    wait(175s)
    expect alarms()
      == ["01-07T18:02:30", "01-07T18:05:00"].map(time => "{(utc(time) + shift).seconds()}")
  })
}
