// The command line, and what stops a daemon from starting. The other tests of the whole program are
// in scenes/.
import server/scenarios { CommandResult, run_command }
import ./scenes/machine { boot_at, send_raw, start_daemon, status, with_machine }

with scenarios

test "a length of time that makes no sense is refused" {
  with_machine(() => {
    option = each("--warning=0s", "--break-even=0s", "--linger=-1s", "--resume-time=-1s")
    expect run_command("serve --sleep suspend {option}").exit_code == 2
  })
}

test "a longest sleep has to be a length of time with room to break even, and is in the help" {
  with_machine(() => {
    serve = "serve --sleep suspend --state state"
    for limit in ["0s", "-1h", "soon"] {
      expect run_command("{serve} --longest-sleep={limit}").exit_code == 2
    }

    for limit in ["5m", "10m", "10m0.9s", "1h --break-even 2h"] {
      refusal = run_command("{serve} --longest-sleep {limit}")
      expect refusal.exit_code == 2 and refusal.stderr.contains("1s more than --break-even")
    }

    expect run_command("serve --help").stdout.contains("--longest-sleep")
  })
}

test "a second daemon can't share the first one's socket or state" {
  with_machine(() => {
    _ = start_daemon()
    other = each("--state elsewhere", "--state state --socket elsewhere")
    expect run_command("serve --sleep suspend {other}").exit_code == 1
    expect run_command("status").exit_code == 0
  })
}

test "a run fails if there's no daemon when it starts" {
  with_machine(() => {
    expect run_command(each("run scrub", "run --between now +1h scrub")).exit_code == 3
  })
}

test "a schedule that makes no sense is refused" {
  with_machine(() => {
    _ = start_daemon()
    words = each("weekly 02:00 05:00", "mon,,tue 02:00 05:00", "daily now +1h", "daily 24:00 01:00")
    expect run_command("every x {words}").exit_code == 1
    expect send_raw("every x {words}\n").starts_with("error ") and status().lines().size == 1
  })
}

test "a run needs a schedule to be on, and can't also have a window or a name" {
  with_machine(() => {
    _ = boot_at("01-07T12:00:00")
    expect run_command("run --on nothing true").exit_code == 1
    expect run_command("run --on backup {each("--between now +1h", "--name other")} true").exit_code
      == 2
  })
}

test "a window or a cancel that makes no sense is refused, and says why" {
  (arguments, message) = each(
    ("wake w +2h +1h", "the window ends before it starts"),
    ("wake w soon +1h", "\"soon\" isn't a time. Write now, +90m, 02:30 or 2027-03-01T02:30:00Z"),
    ("cancel w", "no window named w is pending"),
  )
  with_machine(() => {
    _ = start_daemon("--linger 1h")
    expect run_command(arguments) == CommandResult { exit_code: 1, stderr: "bedtime: {message}\n" }
    expect status() == "awake because the daemon has just started\n"
  })
}
