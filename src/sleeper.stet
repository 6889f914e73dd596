// Runs the owner's sleep command, which returns once the machine is awake again.
import children
import cli
import exec
import ./policy { Cause }

pub type Sleeper { program: cli.Setting, timeout: Duration, running: children.Children<()> }

pub fn Sleeper.new(program: cli.Setting, timeout: Duration) -> Sleeper {
  Sleeper { program, timeout, running: children.Children<()>.new(0) }
}

// A command that can't be started is reported by `outcome`, like any other that fails.
pub fn Sleeper.start(edit self, alarm: Moment?) {
  program = @program.setting()
  command: Command = if alarm is some(at) { "{program} {at.seconds()}" } else { "{program} none" }

  // If the command is stopped, nothing that it started is left to suspend the machine later.
  options = exec.Start { output: :inherit, error: :inherit, group: :tree_until_exit }
  if not @running.add((), exec.start(command, options), @timeout) {
    panic("only one sleep command runs at a time")
  }
}

// Waits until there's an outcome, or the task is canceled.
pub fn Sleeper.wait(edit self) { @running.wait() }

// Says how the command ended, once.
pub fn Sleeper.outcome(edit self) -> Cause? {
  :exited(_, result) = try @running.next() else panic("the command has no pipes")
  match result.status {
    :exited(0) => :woke
    :exited(code) => :sleep_failed("exited with {code}")
    :killed(signal) => :sleep_failed("was killed by signal {signal}")
    :timed_out => :sleep_failed("took too long")
    :not_runnable => :sleep_failed("isn't a program")
    :failed(e) => :sleep_failed("didn't start: {e}")
    :needs_terminal | :too_large | :canceled => :sleep_failed("was stopped")
  }
}
