// Claims, and the processes that hold them.
import tasks
import server/scenarios { CommandResult, run_command, start_command, wait }
import /src/helpers { unix_time }
import ./machine {
  alarms, claim_line, claims, end_process, expect_ok, got_to_start, has_started, send_raw, sender,
  spawn, start_daemon, start_job, status, with_machine,
}

with scenarios

test "the machine stays awake until the last claim is released or its process dies" {
  with_machine(() => {
    _ = start_daemon()
    for pid in [70, 71] {
      spawn(pid)
      expect_ok("busy backup --pid {pid}")
    }

    wait(1m)
    expect status() == """
      awake because backup is busy
      claim backup by process 70
      claim backup by process 71

      """
    expect_ok("done backup --pid 70")
    wait(1m)
    expect alarms() == []

    // It's just as dead if another process has taken its ID.
    if each(true, false) { end_process(71) } else { spawn(71, start_time: 2) }
    wait(4s)
    expect alarms() == []
    wait(3s)
    expect alarms() == ["none"]
  })
}

// What has the daemon look at a process that has a claim and a chore.
type Look = death_check | busy | done_for_parent | chore | take_offer
type FalseReports = Int where 1 <= it <= 3

test "wherever a live process briefly seems to be missing, it's refused nothing and loses nothing" (
  look: Look,
  reports: FalseReports,
) {
  with_machine(() => {
    _ = start_daemon()
    spawn(70)
    spawn(sender, parent: 70)
    expect_ok("every backup daily 08:00 10:00")
    for request in [
      "busy film",
      "chore scrub {unix_time("03-01T11:00:00")} {unix_time("03-01T12:00:00")}",
    ] {
      expect send_raw("{request}\n") == "ok\n"
    }

    if look is :done_for_parent { expect send_raw("busy copy parent\n") == "ok\n" }
    for _ in 0..reports { Machine.process.answer_next(:failed(:missing)) }
    match look {
      :death_check => {}
      :busy => expect_ok("busy copy --pid {sender}")
      :done_for_parent => expect send_raw("done copy parent\n") == "ok\n"
      :chore => expect run_command("run --between now +1h copy").exit_code == got_to_start
      :take_offer => expect has_started(start_job())
    }

    wait(30s)
    expect claims().has(claim_line("film", sender)) and status().contains("\nwindow scrub ")
    expect alarms() == []

    // A real death is noticed as soon as ever.
    end_process(sender)
    wait(1s)
    expect claims() == [] and not status().contains("\nwindow scrub ")
  })
}

test "a claim in the warning calls off the sleep, and the next warning is a whole one" {
  with_machine(() => {
    _ = start_daemon()
    spawn(70)
    wait(14s)
    expect status().starts_with("warning")
    expect_ok("busy film --pid 70")
    wait(30s)
    expect_ok("done film --pid 70")
    wait(4900ms)
    expect alarms() == []
    wait(200ms)
    expect alarms() == ["none"]
  })
}

test "claims that race the end of the warning either stop the sleep or wait for it to end" {
  with_machine(() => {
    _ = start_daemon()
    wait(14400ms + 20ms * each(0..12))
    clients = tasks.map_index(3, i => {
      spawn(70 + i)
      wait(10ms * i)
      start_command("busy job{i} --pid {70 + i}")
    })

    wait(5s)
    expected = if alarms().is_empty() { some(0) } else { none }
    expect clients.all(each_client => each_client.exit_code() == expected)
    wait(1m)
    expect clients.all(each_client => each_client.exit_code() == 0)
    expect status().count("claim job") == 3 and alarms().size <= 1
  })
}

test "a claim needs a running process, and only that process's can be released" {
  with_machine(() => {
    _ = start_daemon()
    expect run_command("busy film --pid 70")
      == CommandResult { exit_code: 1, stderr: "bedtime: process 70 isn't running\n" }
    spawn(70)
    expect_ok("busy film --pid 70")
    expect run_command("done film --pid 71")
      == CommandResult { exit_code: 1, stderr: "bedtime: process 71 has no claim named film\n" }
  })
}
