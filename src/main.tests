// These tests run the real main on a simulated machine, whose date starts at 2027-03-01 09:00 UTC.
import exec { Script }
import net
import server/scenarios { CommandResult, HostProcess, main_host, run_command, start_command, wait }

with scenarios

fn with_machine(scene: fn()) {
  scenarios.run(main, autostart: false, settings: ["BEDTIME_SOCKET=socket"], () => {
    Exec.register("suspend", Script { steps: [:sleep(20s)] })
    scene()
  })
}

// Left alone, the daemon warns after 10 s and sleeps after 15 s.
fn start_daemon() -> HostProcess {
  daemon = start_command("serve --sleep suspend --linger 10s --warning 5s --sleep-timeout 1m")
  wait(500ms)
  daemon
}

fn status() -> Text { run_command("status").stdout }

// Sends bytes as a client of another's making would, and returns the reply.
fn send_raw(bytes: [u8]) -> Text {
  main_host().run_function(() => {
    {
      connection = net.connect_at("socket")
      connection.add(bytes)
      (connection.next() else []).utf8_lossy()
    } catch e {
      panic("{e}")
    }
  })
}

// What the sleep command has been given so far.
fn alarms() -> List<Text> {
  Exec.calls.filter(words => words[0] == "suspend").map(words => words[1])
}

test "an idle machine sleeps after its warning, and again after it's woken" {
  with_machine(() => {
    daemon = start_daemon()
    wait(14s)
    expect alarms() == []
    wait(2s)
    expect alarms() == ["none"]
    wait(36s)
    expect alarms() == ["none", "none"]
    expect daemon.stderr() == """
      awake because the daemon has just started
      warning of sleep, with 5s to object
      sleeping with no alarm
      awake because the machine has just woken
      warning of sleep, with 5s to object
      sleeping with no alarm

      """
  })
}

test "a sleep command that fails is reported, and tried again" {
  (script, report) = each(
    (Script { code: 3 }, "exited with 3"),
    (Script { runnable: false }, "isn't a program"),
    (Script { steps: [:sleep(24h)], ignores_signals: true }, "took too long"),
  )
  with_machine(() => {
    Exec.register("suspend", script)
    daemon = start_daemon()
    wait(100s)
    expect daemon.stderr().contains("awake because the sleep command {report}\n")
    expect daemon.stderr().count("sleeping") > 1
  })
}

test "a length of time that makes no sense is refused" {
  with_machine(() => {
    option = each("--warning=0s", "--break-even=0s", "--linger=-1s", "--resume-time=-1s")
    expect run_command("serve --sleep suspend {option}").exit_code == 2
  })
}

test "status follows the daemon, even while the sleep command runs" {
  with_machine(() => {
    expect run_command("status").exit_code == 3
    _ = start_daemon()
    expect run_command("status")
      == CommandResult { stdout: "awake because the daemon has just started\n" }
    wait(11s)
    expect status() == "warning of sleep, with 5s to object\n"
    wait(5s)
    expect status() == "sleeping with no alarm\n"
  })
}

test "a bad request is refused, and a silent client doesn't hold up sleep" {
  with_machine(() => {
    _ = start_daemon()
    expect send_raw("nap\n") == "error unknown request, or the wrong number of words\n"
    expect send_raw([0xff, '\n']) == "error the request isn't UTF-8\n"
    expect send_raw("x".repeat(1025)) == "error the request is too long\n"
    expect send_raw("status\r\n").ends_with("\nok\n")
    wait(9s)
    expect send_raw("stat") == "error no request came in time\n"
    expect alarms() == ["none"]
  })
}

test "a second daemon leaves the first one's socket alone" {
  with_machine(() => {
    _ = start_daemon()
    expect start_daemon().exit_code() == 1
    expect run_command("status").exit_code == 0
  })
}
