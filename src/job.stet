// `bedtime run`: runs the user's program, which is the job, under a claim. It starts at once, in a
// window or on a schedule. Only the second of those is a chore.
import cli
import clock
import exec
import tasks
import ./client { Unreachable }
import ./ledger { Name }
import ./protocol { Refusal, Request, Span }

pub type When = at_once | between(Span) | on_schedule

pub data CannotRun { message: Text }

// Only returns by failing. The command takes this process's place, and so its claim. There's no
// wrapper whose death could drop the claim while the command goes on. The last job may have become
// this `run` in the same way, so its claim is given up for as long as this has to wait.
pub fn run(socket: Path, name: Name, when: When, program: cli.Setting, arguments: [Text]) {
  // The command only starts once the daemon has said that this process holds the claim.
  claim before exec.replace {
    match when {
      :at_once => client.ask(request: :change(:busy(name, :sender))) returned _
      :between(span) => (any client.ask(_, booking) returned _ {
        booking is :change(:chore(booked, sent, _, _)) and booked == name and sent == span
      })
        and last client.ask(_, request) returned _
        and request == :wait(name)
      :on_schedule => last client.ask(_, request) returned _
        and request is :change(:take_offer(taken, _, _))
        and taken == name
    }
  }

  // A chore never starts before its window has opened.
  claim before exec.replace {
    if when is :between(span) {
      last Clock.now returned date and date.micros() >= span.from * 1_000_000
    }
  }

  match when {
    :at_once => ask_through_restarts(socket, :change(:busy(name, :sender)))
    :between(span) => {
      // The daemon can't tell when this was given if it's frozen before it reads it, or restarts.
      given = Clock.now().seconds()
      ask_through_restarts(socket, :change(:chore(name, span, given, is_idle: given < span.from)))
      ask_through_restarts(socket, :wait(name), was_reached: true)

      // If the chore was canceled, another claim of this process's can pass for it.
      if Clock.now() < span.window().from {
        fail Refusal { message: "the chore {name} was canceled" }
      }
    }

    // The process ID won't do as a key, since a job may end by becoming another `run`.
    :on_schedule => {
      ask_through_restarts(
        socket,
        :change(:take_offer(name, "{clock.random_id(1 << 62)}", is_idle: true)),
      )
    }
  }

  command = exec.any_program(program.setting(), arguments)
  reason = exec.replace(command, exec.Start { passes_inherited_fds: true })
  fail CannotRun { message: "can't run {program.text()}: {reason}" }
}

// Once a daemon has been reached, its next run is asked if it goes away. A repeat does no harm.
fn ask_through_restarts(socket: Path, request: Request, was_reached: Bool = false) {
  var is_waiting = was_reached
  loop {
    client.ask(socket, request) catch Unreachable(problem) {
      if problem.was_connected { is_waiting = true }
      if not is_waiting or tasks.sleep(1s) is not :woke { fail problem }
      continue
    }

    return
  }
}
