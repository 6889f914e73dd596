// Which claim a `done` releases, and which one a waiting `run` gives up.
import tasks
import server/scenarios { run_command, start_command, wait }
import /src/helpers { unix_time }
import ./machine {
  alarms, boot_at, claim_line, claims, expect_ok, got_to_start, has_started, send_raw, sender,
  set_date, spawn, start_daemon, with_machine,
}

with scenarios

type ClaimName = film | scrub

table Relative | pid: Int {
  itself       | sender
  parent       | 70
  grandparent  | 71
}

type FamilyClaims = List<(ClaimName, Relative)> where it.size <= 6

test "whoever holds what, done releases its own process's claim, or else its parent's, and no other" (
  held: FamilyClaims,
  is_orphan: Bool,
) {
  with_machine(() => {
    _ = start_daemon()
    spawn(71)
    spawn(70, parent: 71)
    spawn(sender, parent: if is_orphan { 1 } else { 70 })
    for (claimed, relative) in held { expect_ok("busy {claimed.name} --pid {relative.pid}") }

    var left = claims()
    for relative in [Relative.itself, :parent] {
      if held.has((:film, relative)) and not (relative is :parent and is_orphan) {
        expect_ok("done film")
        left.retain(line => line != claim_line("film", relative.pid))
        expect claims() == left
      }
    }

    expect run_command("done film").exit_code == 1 and claims() == left
  })
}

test "a done that's refused for any other reason doesn't go on to its parent's claim" {
  with_machine(() => {
    _ = start_daemon()
    spawn(70)
    spawn(sender, parent: 70)
    for pid in [70, sender] { expect_ok("busy film --pid {pid}") }
    Sockets.peer_credentials.answer_next(:unknown)
    expect run_command("done film").exit_code == 1 and claims().size == 2
  })
}

// What becomes of a `run` that's given at noon. A refused one has no schedule, or its window is
// over.
type Fate = starts | waits | refused
type Upset = nothing | restart | full_disk | full_disk_and_restart

test "a run holds its own name's claim just while it isn't waiting, and leaves all others alone" (
  held: FamilyClaims,
  is_on_schedule: Bool,
  fate: Fate,
  upset: Upset,
) {
  with_machine(() => {
    set_date("01-07T12:00:00")
    daemon = start_daemon()
    for pid in [sender, 70, 71] { spawn(pid) }
    for (claimed, relative) in held { expect_ok("busy {claimed.name} --pid {relative.pid}") }
    before = claims()
    own = claim_line("scrub", sender)
    others = before.filter(line => line != own)

    (from, until) = match fate {
      :starts => ("11:00", "13:00")
      :waits => ("14:00", "15:00")
      :refused => ("10:00", "11:00")
    }

    if is_on_schedule and fate is not :refused { expect_ok("every scrub daily {from} {until}") }
    is_disk_full = upset is :full_disk | :full_disk_and_restart and is_on_schedule
    if is_disk_full { scenarios.set_disk_fault(:full, optional: true) }
    when = if is_on_schedule { "--on scrub" } else { "--between 2027-01-07T{from}:00Z {until}" }
    job = start_command("run {when} scrub")
    wait(100ms)
    if fate is :refused {
      expect job.exit_code() == 1 and claims() == before
      return
    }

    if fate is :waits {
      expect claims() == others
      if upset is :restart | :full_disk_and_restart {
        daemon.signal(:kill)
        _ = start_daemon()
      }

      wait(20s)
      expect claims() == others and not has_started(job)
      expect alarms() == if others.is_empty() { [unix_time("01-07T13:59:30")] } else { [] }
      set_date("01-07T14:00:00")
    }

    expect job.wait_for_exit(30s) == got_to_start and claims().sorted() == (others + [own]).sorted()
  })
}

test "a claim that's made for a run while it waits is kept" {
  with_machine(() => {
    _ = boot_at("01-07T12:00:00")
    expect_ok("every scrub daily 14:00 15:00")
    _ = start_command("run {each("--on scrub", "--between 14:00 15:00")} scrub")
    wait(100ms)
    expect_ok("busy scrub --pid {sender}")
    wait(4m)
    expect claims() == [claim_line("scrub", sender)] and alarms() == []
  })
}

test "a run that waits for an offer gives up a claim that was made for it if the daemon restarts" {
  with_machine(() => {
    first = boot_at("01-07T12:00:00", "--linger 1h")
    expect_ok("every b daily 14:00 15:00")
    job = start_command("run --on b true")
    wait(100ms)
    expect_ok("busy b --pid {sender}")
    wait(2s)
    expect claims() == [claim_line("b", sender)]

    first.signal(:kill)
    _ = start_daemon("--linger 1h")
    wait(2500ms)
    expect not has_started(job) and claims() == []
  })
}

test "over the socket, only a sender that says it's idle gives up its claim" {
  with_machine(() => {
    _ = boot_at("01-07T12:00:00")
    expect_ok("every scrub daily 14:00 15:00")
    expect send_raw("busy scrub\n") == "ok\n"
    is_idle = each(true, false)
    window = "{unix_time("01-07T14:00:00")} {unix_time("01-07T15:00:00")}"
    request = "{each("take scrub key", "chore scrub {window}")}{if is_idle { " idle" } else { "" }}"
    (reply, _) = tasks.all(
      () => send_raw("{request}\n"),
      () => {
        wait(5s)
        expect claims().is_empty() == is_idle
        set_date("01-07T14:00:00")
      },
    )

    wait(1s)
    expect reply == "ok\n" and claims() == [claim_line("scrub", sender)]
  })
}
