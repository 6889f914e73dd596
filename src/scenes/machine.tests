// Runs the real main on a simulated machine, whose date starts at 2027-03-01 09:00 UTC.
import exec { Script }
import net
import tasks
import unix
import zone { Zone }
import /src/helpers { Place, unix_time, utc }
import /src/main
import ./senders
import server/scenarios {
  CommandResult, HostProcess, becomes_true, main_host, run_command, start_command, wait,
}

with scenarios

pub const boot_id_file = "/proc/sys/kernel/random/boot_id"

// The process that the simulated kernel gives as a request's sender, but see `with_machine`.
pub const sender = 2

// What `run` exits with when it tries to start its program, since this machine doesn't have it.
pub const got_to_start = 127

// Put before a command, this runs it in Berlin's time zone.
pub const in_berlin: Text = "TZ={Place.berlin.rule}"

// Left alone, a daemon with these options warns after 10 s and sleeps after 15 s.
const short_timing = "--linger 10s --warning 5s --sleep-timeout 1m"

// The sleep command takes this long, unless a test gives it another script.
const sleep_length = 20s

// With `has_own_ids`, a command is the process that's named by a `PID=70` before it, if there's
// one.
pub fn with_machine(has_own_ids: Bool = false, scene: fn()) {
  scenarios.run(
    () => if has_own_ids { senders.main_with_own_id(sender) } else { main.main() },
    autostart: false,
    settings: ["BEDTIME_SOCKET=socket"],
    files: [(boot_id_file, "first\n")],
    other_programs: _ => main.main(),
    () => {
      Exec.register("suspend", Script { steps: [:sleep(sleep_length)] })
      scene()
    },
  )
}

pub fn machine_date() -> Moment { main_host().run_function(() => Clock.now()) }

pub fn set_date(time: Str) { main_host().move_clock(utc(time) - machine_date()) }

// Plays a process that starts now.
pub fn spawn(pid: Int, start_time: Int = 1, parent: Int = 1) {
  Machine.processes[pid] = unix.ProcessInfo { name: "job", parent, memory: none, start_time }
}

pub fn end_process(pid: Int) { Machine.processes.swap_remove(pid) }

// Unless it's given a `timing`, the daemon has the short one.
pub fn start_daemon(
  options: Str = "",
  variables: Str = "",
  timing: Str = short_timing,
) -> HostProcess {
  daemon = start_command("{variables} serve --sleep suspend --state state {timing} {options}")
  wait(500ms)
  daemon
}

// Cuts the power, and starts the daemon in a new boot at this time. It has the program's default
// timing, so it warns after 2 minutes and sleeps 30 s later.
pub fn boot_at(time: Str, options: Str = "", variables: Str = "") -> HostProcess {
  main_host().power_loss()
  main_host().write_file(boot_id_file, "{time}\n")
  set_date(time)
  spawn(sender)
  start_daemon(options, variables, timing: "")
}

pub fn expect_ok(arguments: Str) { expect run_command(arguments) == CommandResult {} }

// Sends bytes as a client of another's making would, and returns the reply.
pub fn send_raw(bytes: [u8], later: [u8] = [], pause: Duration = 1s) -> Text {
  main_host().run_function(() => {
    {
      connection = net.connect_at("socket")
      connection.add(bytes)
      if not later.is_empty() {
        _ = tasks.sleep(pause)
        connection.add(later)
      }

      (connection.next() else []).utf8_lossy()
    } catch e {
      panic("{e}")
    }
  })
}

pub fn status() -> Text { run_command("status").stdout }

pub fn is_unsaved() -> Bool { status().contains("\nunsaved because ") }

// The lines of `status` that list a claim.
pub fn claims() -> List<Text> {
  status().lines().filter(line => line.starts_with("claim ")).map(line => "{line}")
}

pub fn claim_line(name: Str, pid: Int) -> Text { "claim {name} by process {pid}" }

// The lines of the log that say that a window has opened.
pub fn openings(daemon: HostProcess) -> List<Text> {
  daemon.stderr()
    .lines()
    .filter(line => line.starts_with("due ") or line.starts_with("late "))
    .map(line => "{line}")
}

// What the sleep command has been given so far.
pub fn alarms() -> List<Text> {
  Exec.calls.filter(words => words[0] == "suspend").map(words => words[1])
}

// Waits until the machine sleeps, and checks the alarm that's given and the one that's reported.
// Returns the rest of `status`.
pub fn expect_sleep(alarm: Str, local: Zone = Zone.new_utc()) -> Text {
  expect becomes_true(4m, () => status().starts_with("sleeping"))
  expect becomes_true(1s, () => alarms().last() == unix_time(alarm))
  lines = status()
  (phase, rest) = lines.cut('\n')
  expect phase == "sleeping until {local.format("%Y-%m-%dT%H:%M:%S%:z", utc(alarm))}"
  rest else panic("each line has an end")
}

// Keeps the daemon frozen until the sleep command has ended, so that it's up at exactly this time.
pub fn wake_at(time: Str, daemon: HostProcess) {
  daemon.signal(:stop)
  wait(sleep_length)
  set_date(time)
  daemon.signal(:cont)
  wait(100ms)
}

// Passes a whole sleep, and then the default resume time, which brings the planned waking.
pub fn sleep_until(alarm: Str, daemon: HostProcess) {
  _ = expect_sleep(alarm)
  wake_at(alarm, daemon)
  wait(35s)
}

// Starts a `run --on backup`, and gives it time to reach the daemon.
pub fn start_job(pid: Int = sender) -> HostProcess {
  spawn(pid)
  job = start_command("PID={pid} run --on backup restic")
  wait(100ms)
  job
}

pub fn has_failed(job: HostProcess) -> Bool {
  job.exit_code() is some(code) and code != got_to_start
}

pub fn has_started(job: HostProcess) -> Bool {
  expect not has_failed(job)
  job.exit_code() is not none
}

// A simulated process outlives its program, so this stands for the job's exit.
pub fn end_job(pid: Int = sender) { expect_ok("done backup --pid {pid}") }
