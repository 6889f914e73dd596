// Taking an occurrence, with `run --on` or over the socket.
import tasks
import server/scenarios { becomes_true, main_host, run_command, start_command, wait }
import /src/helpers { utc }
import ./machine {
  boot_at, end_job, expect_ok, got_to_start, has_failed, has_started, in_berlin, is_unsaved,
  machine_date, openings, send_raw, set_date, sleep_until, start_daemon, start_job, status,
  with_machine,
}

with scenarios

test "over the socket, an occurrence is taken once, and only a repeat of that request succeeds" {
  with_machine(() => {
    first = boot_at("01-08T03:00:00")
    expect send_raw("take backup 1\n").starts_with("error no schedule named backup")
    expect send_raw("every backup daily 02:00 05:00\n") == "ok\n"
    expect send_raw("take backup 1\n") == "ok\n"
    first.signal(:kill)
    _ = start_daemon()
    expect status().starts_with("awake because backup is busy\nclaim backup by process 2\nsch")

    // The process's claim doesn't pass for the next occurrence, nor the repeat for taking that.
    (reply, _) = tasks.all(
      () => (send_raw("take backup 2\n"), machine_date() >= utc("01-09T02:00:00")),
      () => {
        wait(5s)
        expect send_raw("take backup 1\n") == "ok\n"
        set_date("01-09T02:00:00")
      },
    )

    expect reply == ("ok\n", true) and status().count("\nclaim ") == 1
    set_date("01-10T02:00:00")
    for key in [2, 3] { expect send_raw("take backup {key}\n") == "ok\n" }
    expect machine_date() < utc("01-10T02:00:01")
  })
}

test "a night's job runs once, whatever the reboots and however many wait" {
  loops = each(1, 2)
  with_machine(has_own_ids: true, () => {
    _ = boot_at("01-07T12:00:00")
    expect_ok("every backup daily 02:00 05:00")
    var daemon = boot_at("01-08T02:10:00")
    expect_ok("every backup daily 02:00 05:00")
    var jobs = tasks.map_index(loops, i => (70 + i, start_job(70 + i)))
    [(first, _)] = jobs.filter(it => has_started(it.1)) else panic("just one job starts")
    expect status().starts_with("awake because backup is busy\nclaim backup by process {first}\n")
    end_job(first)
    jobs = jobs.filter(it => not has_started(it.1)) + [(80, start_job(80))]
    if each(true, false) {
      daemon = boot_at("01-08T02:11:00")
      expect_ok("every backup daily 02:00 05:00")
      jobs = List.filled_by(loops, i => (70 + i, start_job(70 + i)))
    }

    for night, (pid, job) in jobs {
      expect jobs.count(it => has_started(it.1)) == night
      sleep_until("01-{(9 + night).zero_pad(2)}T01:59:30", daemon)
      expect has_started(job) and jobs.count(it => has_started(it.1)) == night + 1
      end_job(pid)
    }
  })
}

test "the latest missed occurrence opens late, and stays on offer until it's taken" {
  with_machine(() => {
    _ = boot_at("01-07T12:00:00")
    expect_ok("every backup daily 02:00 05:00")
    var daemon = boot_at("01-10T08:00:00")
    expect openings(daemon)
      == ["late backup from 2027-01-10T02:00:00+00:00 until 2027-01-10T05:00:00+00:00"]
    if each(true, false) {
      wait(1m)
    } else {
      daemon = boot_at("01-10T08:01:00")
      expect openings(daemon) == []
    }

    expect has_started(start_job())
    end_job()
    second = start_job()
    expect becomes_true(4m, () => status().starts_with("sleeping")) and not has_started(second)
    sleep_until("01-11T01:59:30", daemon)
    expect has_started(second)
  })
}

test "setting the date back an hour doesn't offer an occurrence again" {
  with_machine(() => {
    daemon = boot_at("10-31T00:30:00", variables: in_berlin)
    expect_ok("every backup daily 02:30 02:45")
    expect has_started(start_job())
    end_job()
    second = start_job()
    for time in ["10-30T23:30:00", "10-31T00:30:00", "10-31T01:30:00"] {
      set_date(time)
      wait(5s)
    }

    expect not has_started(second) and openings(daemon).size == 1
  })
}

test "a waiting run outlasts a replacement and a restart" {
  with_machine(() => {
    first = boot_at("01-07T12:00:00")
    expect_ok("every backup daily 02:00 05:00")
    job = start_job()
    expect_ok("every backup daily 03:00 05:00")
    first.signal(:kill)
    set_date("01-08T02:59:50")
    _ = start_daemon()
    wait(9s)
    expect not has_started(job)
    wait(1s)
    expect has_started(job)
  })
}

test "a cancel ends a run's wait, even if the name is booked again in the same turn" {
  with_machine(() => {
    _ = boot_at("01-07T12:00:00")
    expect_ok("every backup daily 02:00 05:00")
    job = start_job()
    if each(true, false) { wait(155s) }
    _ = start_command("cancel backup")
    wait(100ms)
    if each(true, false) { _ = start_command("every backup daily 12:00 13:00") }
    expect job.wait_for_exit(30s) == 1
      and job.stderr() == "bedtime: the schedule backup was canceled\n"
  })
}

test "a run that gives up leaves the occurrence for the next, even if its process lives on" {
  with_machine(() => {
    _ = boot_at("01-07T12:00:00")
    expect_ok("every backup daily 02:00 05:00")
    (quitter, patient) = (start_job(), start_job())

    // The daemon learns of the hang-up and of the opening together.
    set_date("01-08T02:00:00")
    quitter.signal(:kill)
    expect patient.wait_for_exit(2s) == got_to_start
  })
}

test "on a full disk no schedule is booked or canceled, but occurrences open and are taken" {
  with_machine(() => {
    daemon = boot_at("01-07T12:00:00")
    expect_ok("every backup daily 02:00 05:00")
    job = start_job()
    wait(130s)
    main_host().set_disk_fault(:full)
    for request in ["every scrub sun 04:00 09:00", "cancel backup"] {
      expect run_command(request).exit_code == 1
      expect status().starts_with("awake because a request couldn't be saved\nschedule backup ")
    }

    expect status().count("\nschedule ") == 1 and not has_started(job)
    sleep_until("01-08T01:59:30", daemon)
    expect has_started(job) and is_unsaved()
    end_job()
    second = start_job()
    sleep_until("01-09T01:59:30", daemon)
    expect has_started(second)
  })
}

test "wherever in its saves the daemon is killed, an occurrence starts exactly one job" {
  with_machine(has_own_ids: true, () => {
    first = boot_at("01-08T01:59:58")
    expect_ok("every backup daily 02:00 05:00")
    jobs = tasks.map_index(3, i => start_job(70 + i))
    main_host().set_disk_fault(:slow(1s))
    wait(1s + 500ms * each(0..12))
    first.signal(:kill)
    _ = start_daemon()
    wait(30s)
    expect jobs.count(job => has_started(job)) == 1
  })
}

test "whatever fails, runs that act together start one job unless it's reported as unsaved" {
  with_machine(has_own_ids: true, () => {
    first = start_daemon()
    expect_ok("every backup daily 08:00 10:00")

    // A jump of the date may bring another occurrence, and so rightly another job.
    (jobs, was_saved) = simulate(except: [:clock_jump], () => {
      started = tasks.map_index(2, i => start_job(70 + i))
      wait(2s)
      (started, not first.stderr().contains("unsaved because"))
    })

    first.signal(:kill)
    _ = start_daemon()
    all = jobs + [start_job()]
    wait(5s)
    count = all.count(job => job.exit_code() == got_to_start)
    if was_saved { expect count <= 1 }
    if not jobs.any(job => has_failed(job)) { expect count >= 1 }
  })
}
