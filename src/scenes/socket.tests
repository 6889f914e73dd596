// Clients that are slow, silent or wrong, and a daemon that's slow to read them.
import tasks
import server/scenarios { main_host, start_command, wait }
import ./machine { alarms, expect_ok, send_raw, spawn, start_daemon, status, with_machine }

with scenarios

test "a bad request is refused, and a silent client doesn't hold up sleep" {
  with_machine(() => {
    _ = start_daemon()
    expect send_raw("nap\n") == "error unknown request, or the wrong number of words\n"
    expect send_raw([0xff, '\n']) == "error the request isn't UTF-8\n"
    expect send_raw("x".repeat(1025)) == "error the request is too long\n"
    expect send_raw("status\r\n").ends_with("\nok\n")
    wait(9s)
    expect send_raw("stat") == "error no request came in time\n"
    expect alarms() == ["none"]
  })
}

test "a request may come in pieces, and only its first line counts" {
  with_machine(() => {
    _ = start_daemon()
    spawn(70)
    expect send_raw("busy fi", "lm 70\ndone film 70\n") == "ok\n"
    expect send_raw("status".pad_end(1024), "\n").contains("claim film by process 70\n")
  })
}

test "a request that's sent in the warning counts, even if the daemon stalls until it's over" {
  with_machine(() => {
    daemon = start_daemon()
    spawn(70)
    wait(12s)
    daemon.signal(:stop)
    requests = ["status", "status", each("busy film --pid 70", "object guest", "wake soon +1m +2m")]
    clients = requests.map(request => start_command(request))
    wait(10s)
    daemon.signal(:cont)
    wait(5s)
    expect clients.all(each_client => each_client.exit_code() == 0) and alarms() == []
  })
}

test "a request that comes in time isn't timed out because the daemon waited for its disk" {
  with_machine(() => {
    _ = start_daemon()
    spawn(70)
    expect_ok("busy backup --pid 70")
    wait(10s)
    main_host().set_disk_fault(:slow(6s))
    (reply, _) = tasks.all(
      () => send_raw("busy ", "film 70\n"),
      () => {
        wait(500ms)
        expect_ok("done backup --pid 70")
      },
    )

    expect reply == "ok\n"
    wait(1m)
    expect alarms() == []
  })
}

// What keeps the daemon from its socket for a while.
type Holdup = stopped | saving_release | saving_window
type SecondsInTime = Int where 0 <= it <= 9
type SecondsHeldUp = Int where 1 <= it <= 20

test "however the daemon is held up, a claim that's sent within 10 s is accepted" (
  sent_after: SecondsInTime,
  held_up_after: SecondsInTime,
  held_up_for: SecondsHeldUp,
  holdup: Holdup,
) {
  with_machine(() => {
    daemon = start_daemon()
    spawn(70)
    expect_ok("busy backup --pid 70")
    wait(10s)

    // A save takes two syncs.
    if holdup is not :stopped { main_host().set_disk_fault(:slow(500ms * held_up_for)) }
    (reply, _) = tasks.all(
      () => send_raw("busy ", "film 70\n", pause: 1s * sent_after),
      () => {
        wait(1s * held_up_after + 500ms)
        match holdup {
          :stopped => {
            daemon.signal(:stop)
            wait(1s * held_up_for)
            daemon.signal(:cont)
          }
          :saving_release => expect_ok("done backup --pid 70")
          :saving_window => expect_ok("wake scrub 11:00 12:00")
        }
      },
    )

    expect reply == "ok\n" and status().contains("claim film by process 70\n")
  })
}

test "a client that gives up while the machine sleeps leaves no claim" {
  with_machine(() => {
    _ = start_daemon()
    spawn(70)
    wait(16s)
    waiting = start_command("busy film --pid 70")
    wait(1s)
    waiting.signal(:int)
    wait(20s)
    expect status() == "awake because the machine has just woken\n"
  })
}
