// The alarms of a daemon that has `--longest-sleep`.
import exec { Script }
import server/scenarios { main_host, start_command, wait }
import /src/helpers { unix_time, utc }
import ./machine {
  alarms, boot_at, expect_ok, expect_sleep, has_started, in_berlin, machine_date, openings, sender,
  start_daemon, status, wake_at, with_machine,
}

with scenarios

test "a longest sleep may be just a second more than the break-even time" {
  with_machine(() => {
    _ = start_daemon("--longest-sleep 10m1s")
    wait(16s)
    expect alarms() == [unix_time("03-01T09:10:16")]
  })
}

test "with nothing booked, each sleep is the longest, until a restart without the option" {
  with_machine(() => {
    daemon = boot_at("01-07T12:00:00", "--longest-sleep 6h")
    watcher = start_command("watch")
    if each(true, false) {
      wait(130s)
      main_host().move_clock(700ms)
    }

    expect expect_sleep("01-07T18:02:30") == "" and alarms() == ["1799344950"]
    wake_at("01-07T18:02:30", daemon)
    wait(utc("01-07T18:04:29.9") - machine_date())
    expect status() == "awake because the machine has just woken\n"
    wait(200ms)
    expect status().starts_with("warning")
    expect expect_sleep("01-08T00:05:00") == ""
    expect watcher.stdout() == daemon.stderr() and daemon.stderr() == """
      awake because the daemon has just started
      warning of sleep, with 30s to object
      sleeping until 2027-01-07T18:02:30+00:00
      awake because the machine has just woken
      warning of sleep, with 30s to object
      sleeping until 2027-01-08T00:05:00+00:00

      """

    daemon.signal(:kill)
    _ = start_daemon()
    wait(16s)
    expect alarms()[2..] == ["none"]
  })
}

test "a weekly job is reached by several sleeps, whose alarms aren't listed as wakings" {
  with_machine(() => {
    daemon = boot_at("01-07T12:00:00", "--longest-sleep 23h")
    expect_ok("every scrub sun 04:00 09:00")
    job = start_command("run --on scrub true")
    for alarm in ["01-08T11:02:30", "01-09T10:05:00", "01-10T03:59:30"] {
      expect expect_sleep(alarm) == """
        schedule scrub sun 04:00 09:00
        waking 2027-01-10T04:00:00+00:00
        window scrub from 2027-01-10T04:00:00+00:00 until 2027-01-10T09:00:00+00:00

        """
      wake_at(alarm, daemon)
    }

    wait(utc("01-10T03:59:59.9") - machine_date())
    expect not has_started(job)
    wait(200ms)
    expect has_started(job)
    expect_ok("done scrub --pid {sender}")
    _ = expect_sleep("01-11T03:02:30")
  })
}

test "an alarm that's within the longest sleep is left as it is" {
  (from, alarm) = each(("16:00", "15:59:30"), ("18:03", "18:02:30"))
  with_machine(() => {
    _ = boot_at("01-07T12:00:00", "--longest-sleep 6h")
    expect_ok("wake a {from} 20:00")
    _ = expect_sleep("01-07T{alarm}")
  })
}

test "a window that's open at an extra alarm is served then" {
  with_machine(() => {
    daemon = boot_at("01-07T12:00:00", "--longest-sleep 6h")
    for window in ["a 17:00 23:00", "b 21:00 23:00"] { expect_ok("wake {window}") }
    a = "a from 2027-01-07T17:00:00+00:00 until 2027-01-07T23:00:00+00:00"
    b = "b from 2027-01-07T21:00:00+00:00 until 2027-01-07T23:00:00+00:00"
    expect expect_sleep("01-07T18:02:30")
      == "waking 2027-01-07T21:00:00+00:00\nwindow {a}\nwindow {b}\n"
    wake_at("01-07T18:02:30", daemon)
    expect openings(daemon) == ["due {a}"]
    _ = expect_sleep("01-07T20:59:30")
    wake_at("01-07T20:59:30", daemon)
    wait(utc("01-07T20:59:59.9") - machine_date())
    expect openings(daemon) == ["due {a}"]
    wait(200ms)
    expect openings(daemon) == ["due {a}", "due {b}"]
  })
}

test "a change of the clocks doesn't alter the longest sleep" {
  with_machine(() => {
    daemon = boot_at("03-27T11:00:00", "--longest-sleep 24h", in_berlin)
    wait(152s)
    expect daemon.stderr().ends_with("\nsleeping until 2027-03-28T13:02:30+02:00\n")
    expect alarms() == [unix_time("03-28T11:02:30")]
  })
}

test "the longest sleep is counted afresh if the date is set in the warning, or the command fails" {
  with_machine(() => {
    Exec.register("suspend", Script { code: 1 })
    _ = boot_at("01-07T12:00:00", "--longest-sleep 6h")
    wait(130s)
    shift = each(1h, -1h)
    main_host().move_clock(shift)
    wait(175s)
    expect alarms()
      == ["01-07T18:02:30", "01-07T18:05:00"].map(time => "{(utc(time) + shift).seconds()}")
  })
}
