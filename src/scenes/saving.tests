// What outlasts the daemon, and what a full or failing disk does.
import tasks
import server/scenarios { HostProcess, main_host, run_command, wait }
import /src/helpers { unix_time, utc }
import ./machine {
  alarms, boot_id_file, end_process, expect_ok, got_to_start, is_unsaved, machine_date, send_raw,
  sender, set_date, spawn, start_daemon, status, with_machine,
}

with scenarios

test "a state file that holds two chores of one name still loads, with both" {
  with_machine(() => {
    spawn(sender)
    main_host().write_file(
      "state/ledger.json",
      """
        \{"boot_id":"first","ledger":\{"claims":[],"bookings":[
          \{"name":"a","window":\{"from":"2027-03-01T11:00:00Z","until":"2027-03-01T12:00:00Z"},
            "owner":\{"pid":{sender},"start_time":1}},
          \{"name":"a","window":\{"from":"2027-03-01T13:00:00Z","until":"2027-03-01T14:00:00Z"},
            "owner":\{"pid":{sender},"start_time":1}}]}}
        """,
    )
    _ = start_daemon()
    expect send_raw("chore a {unix_time("03-01T13:00:00")} {unix_time("03-01T14:00:00")}\n")
      == "ok\n"
    expect status().count("\nwindow a ") == 2
  })
}

test "claims and windows outlast the daemon, and only windows outlast a reboot" {
  with_machine(() => {
    first = start_daemon()
    spawn(70)
    expect_ok("busy film --pid 70")
    expect_ok("wake backup 11:00 12:00")
    before = status()
    first.signal(each(:kill, :term))
    wait(1s)
    _ = start_daemon()
    wait(1m)
    expect status() == before and alarms() == []

    // After the reboot, another process happens to have the same ID and start time.
    main_host().power_loss()
    main_host().write_file(boot_id_file, "second\n")
    spawn(70)
    _ = start_daemon()
    wait(16s)
    expect alarms() == [unix_time("03-01T10:59:30")]
  })
}

test "a window that was served isn't served again after a restart" {
  with_machine(() => {
    first = start_daemon()
    expect_ok("wake backup now +1h")
    first.signal(:kill)
    wait(1s)
    expect not start_daemon().stderr().contains("backup")
  })
}

// An earlier version wrote this. Its boot and its process have been changed to this machine's.
const earlier_ledger: [u8] = embed "earlier_ledger.json"

test "an earlier version's state file gives the same status and answers, and is saved the same" {
  with_machine(() => {
    main_host().write_file("state/ledger.json", earlier_ledger)
    set_date("01-07T20:07:00")
    spawn(sender)
    _ = start_daemon("--linger 1h")
    expect status() == """
      awake because a is busy
      claim a by process 2
      schedule a daily 20:05:11 21:05:11
      schedule b daily 20:05:11 21:05:11
      waking 2027-01-07T22:06:11+00:00
      window w from 2027-01-07T22:06:11+00:00 until 2027-01-07T22:36:11+00:00
      window c from 2027-01-07T22:06:11+00:00 until 2027-01-07T22:36:11+00:00 for process 2
      waking 2027-01-08T20:05:11+00:00
      window a from 2027-01-08T20:05:11+00:00 until 2027-01-08T21:05:11+00:00
      window b from 2027-01-08T20:05:11+00:00 until 2027-01-08T21:05:11+00:00

      """

    // This is a repeat, so it saves the ledger unchanged.
    expect send_raw("take a k\n") == "ok\n"
    expect main_host().read_file("state/ledger.json") == earlier_ledger.utf8_lossy()
    expect send_raw("take b k\n") == "ok\n" and machine_date() < utc("01-07T20:07:01")
  })
}

test "whatever fails, a window that was accepted is still there" {
  with_machine(() => {
    _ = start_daemon()
    accepted = simulate(() => {
      ["a", "b"].filter(name => run_command("wake {name} 11:00 12:00").exit_code == 0)
    })

    main_host().power_loss()
    _ = start_daemon()
    expect run_command("status").exit_code == 0
    for name in accepted { expect status().contains("window {name} from") }
  })
}

// Whether this daemon has saved all that it has accepted, by its own account.
fn says_all_is_saved(daemon: HostProcess) -> Bool {
  if not daemon.stderr().contains("unsaved because") { return true }
  reply = run_command("status")
  reply.exit_code == 0 and not reply.stdout.contains("unsaved") and daemon.exit_code() is none
}

test "whatever fails, clients that act together lose no claim unless it's reported as unsaved" {
  with_machine(() => {
    first = start_daemon()
    for pid in [70, 71] { spawn(pid) }
    for request in ["busy kept --pid 70", "busy film --pid 71"] { expect_ok(request) }
    requests = ["busy film --pid 70", "done film --pid 71", "busy copy --pid 71"]
    were_saved = simulate(() => {
      tasks.map_index(3, i => run_command(requests[i]).exit_code == 0 and says_all_is_saved(first))
    })

    first.signal(:kill)
    _ = start_daemon()
    wait(1m)
    held = status()
    expect held.contains("claim kept by process 70\n") and alarms() == []
    if were_saved[0] { expect held.contains("claim film by process 70\n") }
    if were_saved[1] { expect not held.contains("claim film by process 71\n") }
    if were_saved[2] { expect held.contains("claim copy by process 71\n") }
  })
}

test "a window that can't be saved is refused, and calls off the warning" {
  with_machine(() => {
    _ = start_daemon()
    spawn(sender)
    wait(12s)
    main_host().set_disk_fault(:full)
    request = each("wake film +1h +2h", "run --between +1h +2h film")
    expect run_command(request).stderr.starts_with("bedtime: the daemon can't save")
    expect status() == "awake because a request couldn't be saved\n"
  })
}

test "a cancel that's refused loses no window, whichever sync fails" {
  with_machine(() => {
    first = start_daemon()
    expect_ok("wake keep 11:00 12:00")
    wait(12s)
    syncs = each(0, 1)
    main_host().set_disk_fault(:error_after(syncs))
    expect run_command("cancel keep").exit_code == 1
    expect status().starts_with("awake because a request couldn't be saved\n")

    // The second sync comes after the file has been replaced.
    expect is_unsaved() == (syncs == 1)
    has_time_to_save = each(true, false)
    if not has_time_to_save { first.signal(:kill) }
    main_host().set_disk_fault(:ok)
    wait(5s)
    if has_time_to_save { main_host().power_loss() }
    _ = start_daemon()
    expect status().contains("\nwindow keep ")
  })
}

test "on a full disk, a claim keeps the machine awake and its release lets it sleep" {
  with_machine(() => {
    _ = start_daemon("--linger 2s --warning 1s")
    spawn(70)
    main_host().set_disk_fault(:full)
    expect_ok("busy download --pid 70")
    wait(10s)
    expect alarms() == []
    expect status() == """
      awake because download is busy
      unsaved because "state/ledger.json": the disk is full
      claim download by process 70

      """
    expect_ok("done download --pid 70")
    expect status().starts_with("warning")
    wait(1100ms)
    expect alarms() == ["none"]
  })
}

test "on a full disk, a run starts its program but no window is booked or canceled" {
  with_machine(() => {
    _ = start_daemon()
    spawn(sender)
    expect_ok("wake keep 11:00 12:00")
    main_host().set_disk_fault(:full)
    expect run_command("run clean").exit_code == got_to_start
    for request in ["wake b +1h +2h", "run --between +1h +2h clean", "cancel keep"] {
      expect run_command(request).exit_code == 1
    }

    expect status().count("\nwindow ") == 1 and status().contains("\nwindow keep ")
  })
}

test "an unsaved claim is logged once, and saved unasked when the disk works again" {
  with_machine(() => {
    first = start_daemon()
    spawn(70)
    main_host().set_disk_fault(each(:full, :error))
    expect_ok("busy download --pid 70")
    expect run_command("wake b +1h +2h").exit_code == 1
    wait(1m)
    main_host().set_disk_fault(:ok)
    wait(5s)
    expect first.stderr().count("unsaved because") == 1
    if each(true, false) { first.signal(:kill) } else { main_host().power_loss() }
    spawn(70)
    _ = start_daemon()
    expect status() == "awake because download is busy\nclaim download by process 70\n"
  })
}

test "a release or a death is saved when the disk works again, even while the sleep command runs" {
  with_machine(() => {
    _ = start_daemon()
    spawn(70)
    expect_ok("busy download --pid 70")
    main_host().set_disk_fault(:full)
    if each(true, false) { expect_ok("done download --pid 70") } else { end_process(70) }
    wait(16s)
    expect status().starts_with("sleeping with no alarm\nunsaved because ")
    main_host().set_disk_fault(:ok)
    wait(5s)
    expect status() == "sleeping with no alarm\n"
    expect main_host().read_file("state/ledger.json")?.contains("download") == false
  })
}

test "a damaged state file stops the daemon, and is left as it is" {
  with_machine(() => {
    main_host().write_file("state/ledger.json", `{"boot_id":`)
    daemon = start_daemon()
    expect daemon.exit_code() == 1 and daemon.stderr().contains("is damaged")
    expect main_host().read_file("state/ledger.json") == `{"boot_id":`
  })
}
