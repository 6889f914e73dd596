// The event loop. It alone owns the ledger, so nothing can come between a decision to sleep and
// the start of the sleep command.
import cli
import system
import tasks
import zone
import ./callers { Callers }
import ./ledger { Ledger }
import ./policy { Cause, Linger, Now, Phase, Timing }
import ./report { Reporter }
import ./sleeper { Sleeper }

pub data Options {
  timing: Timing,
  linger: Duration,
  sleep_program: cli.Setting,
  sleep_timeout: Duration,
}

type Daemon {
  timing: Timing,
  linger_time: Duration,
  reporter: Reporter,
  callers: Callers,
  sleeper: Sleeper,
  ledger: Ledger,
  linger: Linger,
  phase: Phase,
}

pub fn run(socket: Path, options: Options) {
  var daemon = Daemon {
    timing: options.timing,
    linger_time: options.linger,
    reporter: Reporter { timing: options.timing, zone: zone.local(system.time_zone()) },
    callers: Callers.listen(socket),
    sleeper: Sleeper.new(options.sleep_program, options.sleep_timeout),
    ledger: Ledger.new(),
    linger: Linger { cause: :started, ends: Clock.monotonic() + options.linger },
    phase: :awake(:lingering(:started)),
  }

  daemon.announce(daemon.reporter.phase(daemon.phase))
  while not tasks.is_canceled() {
    daemon.callers.receive()
    if daemon.sleeper.outcome() is some(cause) { daemon.stay_up(cause) }
    if daemon.phase is not :sleeping(_) { daemon.decide() }
    daemon.answer_questions()
    daemon.wait()
  }
}

// Waits for something to happen, or for the next whole second. Reading the date that often
// notices a clock that has been set.
fn Daemon.wait(edit self) {
  now = Clock.now()
  var limit = now.round_down(1s) + 1s - now
  if @phase is :warning(ends) { limit = min(limit, ends - Clock.monotonic()) }
  tasks.limit_waits(limit, () => {
    tasks.cancel_when_with(edit @sleeper, () => @callers.wait(), (edit sleeper) => sleeper.wait())
  })
}

fn Daemon.answer_questions(edit self) {
  for call in copy @callers.calls {
    match call.request {
      :status => @callers.answer(call.id, @reporter.status(@phase))
    }
  }
}

fn Daemon.decide(edit self) {
  now = Now { date: Clock.now(), steady: Clock.monotonic() }
  warning_ends = if @phase is :warning(ends) { ends } else { none }
  next = policy.decide(@timing, @ledger, @linger, warning_ends, now)
  if next is :sleeping(alarm) { @sleeper.start(alarm) }
  @enter(next)
}

// Calls off any warning, and puts off the next one.
fn Daemon.stay_up(edit self, cause: Cause) {
  @linger = Linger { cause, ends: Clock.monotonic() + @linger_time }
  @enter(:awake(:lingering(cause)))
}

fn Daemon.enter(edit self, phase: Phase) {
  if phase != @phase { @announce(@reporter.phase(phase)) }
  @phase = phase
}

fn Daemon.announce(self, line: Str) { Log.line(system.unquoted_line(line)) }
