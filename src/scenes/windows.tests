// Plain windows, and the wakings that are planned for them.
import server/scenarios { CommandResult, run_command, wait }
import /src/helpers { unix_time }
import ./machine {
  alarms, boot_at, expect_ok, expect_sleep, in_berlin, sleep_until, start_daemon, status, wake_at,
  with_machine,
}

with scenarios

test "overlapping windows share a waking, and the machine sleeps from one waking to the next" {
  with_machine(() => {
    daemon = start_daemon()
    for window in ["backup 11:00 12:00", "film 20:00 20:00", "scrub 12:00 15:00"] {
      expect_ok("wake {window}")
    }

    expect status() == """
      awake because the daemon has just started
      waking 2027-03-01T12:00:00+00:00
      window backup from 2027-03-01T11:00:00+00:00 until 2027-03-01T12:00:00+00:00
      window scrub from 2027-03-01T12:00:00+00:00 until 2027-03-01T15:00:00+00:00
      waking 2027-03-01T20:00:00+00:00
      window film from 2027-03-01T20:00:00+00:00 until 2027-03-01T20:00:00+00:00

      """
    for alarm in ["03-01T11:59:30", "03-01T19:59:30"] { sleep_until(alarm, daemon) }
    wait(15s)
    expect alarms() == [unix_time("03-01T11:59:30"), unix_time("03-01T19:59:30"), "none"]
    expect daemon.stderr().count("\ndue ") == 3
  })
}

test "a short gap is spent awake, and status says why" {
  with_machine(() => {
    _ = start_daemon()
    expect_ok("wake backup 09:02 10:00")
    wait(30s)
    expect status().starts_with(
      "awake because a sleep before the waking at 2027-03-01T09:02:00+00:00 would be under the break-even time of 10m0s\n"
    )
    wait(95s)
    expect status() == "awake because the window for backup has just opened\n" and alarms() == []
    wait(15s)
    expect alarms() == ["none"]
  })
}

test "the alarm allows for windows that are booked and canceled in the warning" {
  with_machine(() => {
    _ = start_daemon()
    expect_ok("wake early 10:00 10:30")
    wait(13s)
    expect_ok("wake later 11:00 12:00")
    expect_ok("cancel early")
    expect run_command("cancel early").exit_code == 1
    wait(3s)
    expect alarms() == [unix_time("03-01T10:59:30")]
  })
}

test "a window that the machine overslept is reported as late, and one that's over is refused" {
  with_machine(() => {
    daemon = start_daemon()
    expect_ok("wake backup 11:00 12:00")
    _ = expect_sleep("03-01T10:59:30")
    wake_at("03-01T13:00:00", daemon)
    expect daemon.stderr().contains("\nlate backup from")
    expect run_command("wake backup 2027-03-01T11:00:00Z 12:00")
      == CommandResult { exit_code: 1, stderr: "bedtime: the window is already over\n" }
  })
}

test "after a timestamp, an end that the clocks skip only counts if they haven't yet changed" {
  (from, until, end) = each(
    ("03-28T03:00:00+02:00", "02:00", "03-29T02:00:00+02:00"),
    ("03-28T01:00:00+01:00", "02:30", "03-28T03:00:00+02:00"),
    ("10-31T02:30:00+02:00", "02:00", "10-31T02:00:00+01:00"),
  )
  with_machine(() => {
    _ = boot_at("01-07T12:00:00", variables: in_berlin)
    expect_ok("{in_berlin} wake w 2027-{from} {until}")
    expect status().ends_with("\nwindow w from 2027-{from} until 2027-{end}\n")
  })
}
