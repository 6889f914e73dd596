// bedtime: the command line of the daemon and of its clients.
import cli
import io
import settings
import system
import zone
import ./client
import ./daemon
import ./job
import ./ledger { Name, Pid }
import ./policy { Timing }
import ./protocol { Refusal, Span, Whose }
import ./recurrence { Recurrence }
import ./sleeper
import ./times

// Puts a home server to sleep whenever it isn't useful.
data Bedtime {
  socket: cli.File?,  // the daemon's socket, if not $BEDTIME_SOCKET or /run/bedtime/socket
  command: Action,
}

type Action =
  | serve(Serve)              // run the daemon
  | status                    // say why the machine is awake, and what's planned
  | busy(name: Name, Holder)  // keep the machine awake while the calling process lives
  | done(name: Name, Holder)  // release that claim
  // be awake sometime between, as in 02:00 05:00 or now +2h
  | wake(name: Name, from: Text, until: Text)
  // book such a window again and again, as in daily 02:00 05:00 or fri,sat 18:00 01:00
  | every(name: Name, days: Text, from: Text, until: Text, Every)
  | cancel(name: Name)  // drop the windows and the schedule of that name
  | watch  // print each event as it happens, including the warning
  | object(name: Name)  // call off the warning, and stay up for the linger time
  | run(program: cli.Setting, arguments: cli.Rest, Run)  // run a command under a claim
  | supervise(Supervise)  // run the sleep command once, which is only for serve to do

data Run {
  name: Name?,             // the claim's name, if not the program's
  between: (Text, Text)?,  // first wait for the machine to be awake in this window
  on: Name?,               // first take an occurrence of this schedule, which also names the claim
} where on is none or (name is none and between is none), "--on can't go with --between or --name"

data Every {
  throughout: Bool,  // stay awake for all of each occurrence
}

data Holder {
  pid: Pid?,  // the process whose claim it is, if not the one that runs this command
}

data Serve {
  sleep: cli.Setting,  // the sleep command, which is given the alarm's Unix time or "none"
  state: cli.File?,  // the folder for saved claims, windows and schedules, if not /var/lib/bedtime
  break_even: Positive = 10m,  // the shortest sleep that's worth taking
  warning: Positive = 30s,  // how long clients have to object
  resume_time: NotNegative = 30s,  // how long before a waking to set the alarm
  linger: NotNegative = 2m,  // how long to stay up after a waking or an objection
  sleep_timeout: Positive = 5m,  // how long the sleep command may take, not counting the sleep
  // how long to sleep at a stretch, at least 1s more than --break-even (no limit by default)
  longest_sleep: Positive?,
}

data Supervise {
  sleep: cli.Setting,  // the sleep command
  alarm: Int?,         // the alarm's Unix time
}

type Positive = Duration where it > 0s, "must be more than 0s"
type NotNegative = Duration where it >= 0s, "can't be negative"

Bedtime is cli.Cli { command as "COMMAND" }
Run is cli.Cli { between as "--between FROM UNTIL", on as "--on NAME" }
Serve is cli.Cli { sleep as "--sleep PROGRAM", state as "--state FOLDER" }

fn Holder.whose(self) -> Whose {
  if @pid is some(pid) { :pid(pid) } else { :parent }
}

fn name_after(program: Str) -> Name {
  file_name = program.cut_last('/').1 else program
  Name.of(file_name)
    else fail Refusal { message: "the program's name won't do for a claim, so give a --name" }
}

fn read_span(from: Str, until: Str) -> Span {
  times.span(from, until, Clock.now(), zone.local(system.time_zone()))
}

fn Run.when(self) -> job.When {
  if @between is some((from, until)) { return :between(read_span(from, until)) }
  if @on is none { :at_once } else { :on_schedule }
}

fn serve(socket: Path, options: Serve) {
  Serve { break_even, warning, resume_time, linger, sleep_timeout, longest_sleep, .. } = options

  // As a `where` on Serve, this would keep `stet needs` from tracing the state folder's name.
  if not policy.allows_sleep(longest_sleep, break_even) {
    fail cli.invalid(
      "bedtime",
      "--longest-sleep has to be at least 1s more than --break-even, or no sleep would be worth taking",
    )
  }

  timing = Timing { break_even, warning, resume_time, longest_sleep }
  state = options.state?.path() else "/var/lib/bedtime"
  daemon.run(socket, state, daemon.Options {
    timing,
    linger,
    sleep_program: options.sleep,
    sleep_timeout,
  })
}

fn perform(bedtime: Bedtime) {
  socket = bedtime.socket?.path() else settings.path("BEDTIME_SOCKET") else "/run/bedtime/socket"
  match bedtime.command {
    :serve(options) => serve(socket, options)
    :status => client.ask(socket, :status)
    :busy(name, holder) => client.ask(socket, :change(:busy(name, holder.whose())))
    :done(name, Holder { pid: none }) => client.release_nearest(socket, name)
    :done(name, holder) => client.ask(socket, :change(:done(name, holder.whose())))
    :wake(name, from, until) => client.ask(socket, :change(:wake(name, read_span(from, until))))
    :every(name, days, from, until, options) => {
      recurrence = Recurrence.parse(days, from, until, options.throughout)
      client.ask(socket, :change(:schedule(name, recurrence)))
    }
    :cancel(name) => client.ask(socket, :change(:cancel(name)))
    :watch => client.ask(socket, :watch)
    :object(name) => client.ask(socket, :object(name))
    :run(program, arguments, options) => {
      name = options.on else options.name else name_after(program.text())
      job.run(socket, name, options.when(), program, arguments.texts())
    }
    :supervise(options) => sleeper.supervise(options.sleep, options.alarm)
  }
}

fn complain(exit_code: u8, message: Str) -> u8 {
  io.report(exit_code, "bedtime: {system.unquoted_line(message)}")
}

fn main() -> u8 {
  bedtime = cli.read<Bedtime>("bedtime") catch e { return cli.report(e) }
  perform(bedtime) catch e {
    return match e {
      cli.Error(problem) => cli.report(problem)
      client.Unreachable(problem) => complain(3, "no answer from the daemon: {problem.why}")
      job.CannotRun(problem) => complain(127, problem.message)
      else => complain(1, "{e}")
    }
  }

  0
}
