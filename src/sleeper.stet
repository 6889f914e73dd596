// Runs the owner's sleep command, which returns once the machine is awake again.
//
// The runtime kills all that a child started if that child is killed, but not if it exits with an
// error. So the daemon's child is a supervisor: a copy of this program that runs the command, and
// kills itself unless that succeeds. It first writes how the command failed to a socket.
import children
import cli
import exec
import net
import sockets
import tasks
import unix
import ./policy { Cause }

pub type Sleeper {
  program: cli.Setting,
  timeout: Duration,
  running: children.Children<()>,
  report: net.Conn? = none,
}

pub fn Sleeper.new(program: cli.Setting, timeout: Duration) -> Sleeper {
  Sleeper { program, timeout, running: children.Children<()>.new(0) }
}

// A command that can't be started is reported by `outcome`, like any other that fails.
pub fn Sleeper.start(edit self, alarm: Moment?) {
  if not @running.add((), @start_supervisor(alarm), @timeout) {
    panic("only one sleep command runs at a time")
  }
}

fn Sleeper.start_supervisor(edit self, alarm: Moment?) -> exec.StartResult {
  (reader, writer) = match Sockets.pair() {
    :ok(reader, writer) => (reader, writer)
    :failed(e) => return :failed(if e is :too_many { :too_many } else { :other })
  }

  @report = reader
  program = exec.any_argument(@program.setting())
  command: Command = if alarm is some(at) {
    "/proc/self/exe supervise --sleep={program} --alarm {at.seconds()}"
  } else {
    "/proc/self/exe supervise --sleep={program}"
  }

  exec.start(command, exec.Start {
    output: :inherit,
    error: :inherit,
    extra_fds: [writer.id()],
    input_permit: exec.any_input(),  // It only writes to the socket.
    group: :tree_until_exit,
  })
}

// Waits until there's an outcome, or the task is canceled.
pub fn Sleeper.wait(edit self) { @running.wait() }

// Says how the command ended, once. If it failed, all that it started has been killed by then.
pub fn Sleeper.outcome(edit self) -> Cause? {
  :exited(_, result) = try @running.next() else panic("the command has no pipes")
  report = @read_report()
  if result.status is :killed(_) and report is some(how) { return :sleep_failed(how) }
  if failure(result.status) is some(how) { :sleep_failed(how) } else { :woke }
}

// There's none unless the supervisor saw the command fail.
fn Sleeper.read_report(edit self) -> Text? {
  reader = try @report.take()
  bytes = tasks.limit_waits(1s, () => reader.next()) catch _ { none }
  bytes?.utf8_lossy()
}

// All that the supervisor does. It only returns if the command succeeds.
pub fn supervise(sleep_program: cli.Setting, alarm: Int?) {
  program = sleep_program.setting()
  command: Command = if alarm is some(at) { "{program} {at}" } else { "{program} none" }
  options = exec.Start { output: :inherit, error: :inherit, group: :new_session }
  result = exec.run(command, options) catch exec.RunError(e) { e.result }
  how = failure(result.status) else return

  if Exec.inherited("3") is :ok(report) {
    report.add(how) catch _ {}  // The daemon may have gone.
  }

  _ = ProcessControl.signal(Process.pid(), :kill)
  panic("a process can kill itself")
}

fn failure(status: exec.ExitStatus) -> Text? {
  match status {
    :exited(0) => none
    :exited(code) => "exited with {code}"
    :killed(signal) => "was killed by signal {signal}"
    :timed_out => "took too long"
    :not_runnable => "isn't a program"
    :failed(e) => "didn't start: {e}"
    :needs_terminal | :too_large | :canceled => "was stopped"
  }
}
