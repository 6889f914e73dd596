// When occurrences open, and how they shape the wakings.
import server/scenarios { main_host, run_command, start_command, wait }
import /src/helpers { berlin, utc }
import ./machine {
  alarms, boot_at, expect_ok, expect_sleep, in_berlin, machine_date, openings, sender, set_date,
  sleep_until, start_daemon, status, with_machine,
}

with scenarios

test "schedules share wakings with windows, and go on through a reboot" {
  with_machine(() => {
    first = boot_at("01-07T12:00:00")
    expect_ok("every scrub sun 04:00 09:00")
    expect_ok("every backup daily 02:00 05:00")
    expect_ok("wake update 2027-01-08T03:00:00Z 2027-01-08T06:00:00Z")
    expect status() == """
      awake because the daemon has just started
      schedule backup daily 02:00 05:00
      schedule scrub sun 04:00 09:00
      waking 2027-01-08T03:00:00+00:00
      window backup from 2027-01-08T02:00:00+00:00 until 2027-01-08T05:00:00+00:00
      window update from 2027-01-08T03:00:00+00:00 until 2027-01-08T06:00:00+00:00
      waking 2027-01-10T04:00:00+00:00
      window scrub from 2027-01-10T04:00:00+00:00 until 2027-01-10T09:00:00+00:00

      """
    sleep_until("01-08T02:59:30", first)
    daemon = boot_at("01-08T03:01:00")
    for alarm in ["01-09T01:59:30", "01-10T03:59:30", "01-11T01:59:30"] {
      sleep_until(alarm, daemon)
    }

    expect openings(daemon) == [
      "due backup from 2027-01-09T02:00:00+00:00 until 2027-01-09T05:00:00+00:00",
      "due backup from 2027-01-10T02:00:00+00:00 until 2027-01-10T05:00:00+00:00",
      "due scrub from 2027-01-10T04:00:00+00:00 until 2027-01-10T09:00:00+00:00",
      "due backup from 2027-01-11T02:00:00+00:00 until 2027-01-11T05:00:00+00:00",
    ]
  })
}

test "a repeat of a schedule changes nothing, another starts afresh, and a cancel drops it" {
  with_machine(() => {
    daemon = boot_at("01-07T03:00:00")
    expect_ok("every backup thu,mon 02:00 05:00")
    expect_ok("every backup mon,thu 02:00:00 05:00")
    expect openings(daemon).size == 1
    expect_ok("every backup mon,thu 02:00 05:00:01")
    expect openings(daemon).size == 2 and status().count("\nschedule ") == 1
    expect_ok("wake backup 11:00 12:00")
    expect_ok("cancel backup")
    expect status().lines().size == 1 and run_command("cancel backup").exit_code == 1
  })
}

test "a schedule keeps to the daemon's zone as its clocks change" {
  with_machine(() => {
    _ = boot_at("03-27T12:00:00", variables: in_berlin)
    expect_ok("every x daily 02:30 02:45")
    expect status().ends_with("x from 2027-03-28T03:00:00+02:00 until 2027-03-28T03:00:00+02:00\n")
    daemon = boot_at("10-31T00:30:00", variables: in_berlin)
    expect openings(daemon)
      == ["due x from 2027-10-31T02:30:00+02:00 until 2027-10-31T02:45:00+02:00"]
    _ = expect_sleep("11-01T01:29:30", berlin())
  })
}

test "a schedule and a window of the same times keep their day when the clocks change" {
  (day_before, times, from, until) = each(
    ("03-26", "03:00 02:00", "03-27T03:00:00+01:00", "03-28T03:00:00+02:00"),
    ("03-27", "03:00 02:00", "03-28T03:00:00+02:00", "03-29T02:00:00+02:00"),
    ("03-27", "02:45 02:15", "03-28T03:00:00+02:00", "03-29T02:15:00+02:00"),
    ("03-27", "02:15 02:45", "03-28T03:00:00+02:00", "03-28T03:00:00+02:00"),
    ("10-29", "02:30 02:00", "10-30T02:30:00+02:00", "10-31T02:00:00+02:00"),
    ("10-30", "02:30 02:00", "10-31T02:30:00+02:00", "11-01T02:00:00+01:00"),
    ("10-30", "02:15 02:45", "10-31T02:15:00+02:00", "10-31T02:45:00+02:00"),
  )
  with_machine(() => {
    _ = boot_at("{day_before}T11:00:00", variables: in_berlin)
    for request in ["every up daily {times}", "wake w {times}"] {
      expect_ok("{in_berlin} {request}")
    }

    _ = start_command("{in_berlin} run --between {times} job")
    wait(1s)
    for name in ["up", "w", "job"] {
      expect status().contains("\nwindow {name} from 2027-{from} until 2027-{until}")
    }
  })
}

test "an occurrence that was saved with the wrong end gets the right one after a restart" {
  with_machine(() => {
    main_host().write_file(
      "state/ledger.json",
      """
        \{"boot_id":"first","ledger":\{"claims":[],"bookings":[],"receipts":[],"schedules":[
          \{"name":"up","is_on_offer":true,
            "recurrence":\{"days":[true,true,true,true,true,true,true],
              "from":10800,"until":7200,"is_throughout":true},
            "progress":\{"opened":\{"date":"2027-03-27",
              "window":\{"from":"2027-03-27T02:00:00Z","until":"2027-03-28T01:00:00Z"}}},
            "next":\{"date":"2027-03-28",
              "window":\{"from":"2027-03-28T01:00:00Z","until":"2027-03-28T01:00:00Z"}}}]}}
        """,
    )
    set_date("03-27T12:00:00")
    _ = start_daemon(variables: in_berlin, timing: "")
    expect status().ends_with("up from 2027-03-28T03:00:00+02:00 until 2027-03-29T02:00:00+02:00\n")
    set_date("03-28T12:00:00")
    wait(4m)
    expect status().starts_with("awake because up is scheduled until 2027-03-29T02:00:00+02:00\n")
  })
}

test "a throughout schedule keeps the machine awake to its end, even after a reboot" {
  with_machine(() => {
    _ = boot_at("01-09T00:30:00")
    expect_ok("every films sat,fri 18:00 01:00 --throughout")
    before = status()
    expect before.starts_with("""
      awake because films is scheduled until 2027-01-09T01:00:00+00:00
      schedule films fri,sat 18:00 01:00 throughout

      """)
    daemon = boot_at("01-09T00:40:00")
    expect status() == before and openings(daemon) == []
    wait(utc("01-09T00:59:59.9") - machine_date())
    expect status() == before
    wait(200ms)
    expect status().starts_with("warning") and alarms() == []
    sleep_until("01-09T17:59:30", daemon)
    set_date("01-10T00:59:00")
    sleep_until("01-15T17:59:30", daemon)
  })
}

test "canceling a throughout schedule starts the warning at once" {
  with_machine(() => {
    _ = boot_at("01-09T00:47:00")
    expect_ok("every films sat,fri 18:00 01:00 --throughout")
    wait(3m)
    expect_ok("cancel films")
    expect status() == "warning of sleep, with 30s to object\n"
    wait(31s)
    expect alarms() == ["none"]
  })
}

test "a throughout occurrence is planned as its first moment alone" {
  with_machine(() => {
    daemon = boot_at("01-07T12:00:00")
    expect_ok("every films daily 18:00 23:00 --throughout")
    expect_ok("wake a 16:00 20:00")
    a = "window a from 2027-01-07T16:00:00+00:00 until 2027-01-07T20:00:00+00:00"
    b = "window b from 2027-01-07T19:00:00+00:00 until 2027-01-07T23:30:00+00:00"
    c = "window c from 2027-01-07T15:00:00+00:00 until 2027-01-07T17:00:00+00:00"
    films = "window films from 2027-01-07T18:00:00+00:00 until 2027-01-07T23:00:00+00:00"
    [at_16, at_18, at_19] =
      [16, 18, 19].map(hour => "waking 2027-01-07T{hour}:00:00+00:00") else panic("there are three")
    expect status().lines()[2..] == [at_18, a, films]
    expect_ok("wake b 19:00 23:30")
    expect status().lines()[2..] == [at_18, a, films, at_19, b]
    if each(true, false) {
      expect_ok("wake c 15:00 17:00")
      expect status().lines()[2..] == [at_16, c, a, at_18, films, at_19, b]
      sleep_until("01-07T15:59:30", daemon)
    }

    sleep_until("01-07T17:59:30", daemon)
    slept = alarms()
    for time in ["18:10", "18:58", "22:55"] {
      set_date("01-07T{time}:00")
      wait(290s)
      expect status().starts_with("awake because films is scheduled") and alarms() == slept
    }

    sleep_until("01-08T17:59:30", daemon)
  })
}

test "status names a claim first, and then the throughout occurrence that ends last" {
  with_machine(() => {
    _ = boot_at("01-07T19:00:00")
    for (name, until) in [("a", "22:00"), ("c", "23:00"), ("b", "23:00")] {
      expect_ok("every {name} daily 18:00 {until} --throughout")
    }

    expect_ok("every z daily 18:00 23:30")
    expect_ok("busy film --pid {sender}")
    expect status().starts_with("awake because film is busy\nclaim film by process 2\nschedule a ")
    expect_ok("done film --pid {sender}")

    // There's no alarm for an occurrence that has opened, so it has to hold if the date goes back.
    if each(true, false) { set_date("01-07T17:00:00") }
    wait(3m)
    expect status().starts_with("awake because b is scheduled until 2027-01-07T23:00:00+00:00\n")
  })
}
