// `bedtime run`: runs a command under a busy claim, now or in a window.
import cli
import exec
import tasks
import ./client { Unreachable }
import ./ledger { Name }
import ./protocol { Refusal, Request, Span }

pub data CannotRun { message: Text }

// Only returns by failing. The command takes this process's place, and so its claim. There's no
// wrapper whose death could drop the claim while the command goes on.
pub fn run(socket: Path, name: Name, window: Span?, program: cli.Setting, arguments: [Text]) {
  // The command only starts once the daemon has said that this process holds the claim.
  claim before exec.replace {
    if window is some(span) {
      client.ask(request: :change(:chore(name, span))) returned _
        and last client.ask(_, request) returned _
        and request == :wait(name)
    } else {
      client.ask(request: :change(:busy(name, :sender))) returned _
    }
  }

  // A chore never starts before its window has opened.
  claim before exec.replace {
    if window is some(span) {
      last Clock.now returned date and date.micros() >= span.from * 1_000_000
    }
  }

  if window is some(span) {
    ask_through_restarts(socket, :change(:chore(name, span)))
    ask_through_restarts(socket, :wait(name), was_reached: true)

    // If the chore was canceled, an older claim of this process's can pass for it.
    if Clock.now() < span.window().from {
      fail Refusal { message: "the chore {name} was canceled" }
    }
  } else {
    ask_through_restarts(socket, :change(:busy(name, :sender)))
  }

  command = exec.any_program(program.setting(), arguments)
  reason = exec.replace(command, exec.Start { passes_inherited_fds: true })
  fail CannotRun { message: "can't run {program.text()}: {reason}" }
}

// Once a daemon has been reached, its next run is asked if it goes away. A repeat does no harm.
fn ask_through_restarts(socket: Path, request: Request, was_reached: Bool = false) {
  var is_waiting = was_reached
  loop {
    client.ask(socket, request) catch Unreachable(problem) {
      if problem.was_connected { is_waiting = true }
      if not is_waiting or tasks.sleep(1s) is not :woke { fail problem }
      continue
    }

    return
  }
}
