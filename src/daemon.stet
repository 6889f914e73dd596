// The event loop, which takes one turn after another. The ledger is only changed in a turn, so no
// claim can be accepted between a decision to sleep and the start of the sleep command.
part daemon_requests, daemon_rules

import cli
import io
import system
import tasks
import zone
import ./callers { Call, Callers }
import ./keeper { CannotSave, Keeper, Openings, keeps, keeps_accepted }
import ./ledger { Name, Pid }
import ./policy { Cause, Linger, Now, Phase, Timing }
import ./processes
import ./protocol { Change, Idler, Refusal, Request }
import ./report { Reporter }
import ./sleeper { Sleeper }
import ./store { Store }

pub data Options {
  timing: Timing,
  linger: Duration,
  sleep_program: cli.Setting,
  sleep_timeout: Duration,
}

type Daemon {
  timing: Timing,
  linger_time: Duration,
  reporter: Reporter,
  callers: Callers,
  sleeper: Sleeper,
  keeper: Keeper,
  linger: Linger,
  phase: Phase,
}
  // Nothing that happens while the sleep command runs can make that sleep a wrong one. That's why
  // each method that may change the ledger requires another phase.
  claim if @phase is :sleeping(alarm) { policy.is_safe_to_sleep(@timing, @keeper.ledger, alarm) }
  claim every method { @timing == old @timing }

pub fn run(socket: Path, state: Path, options: Options) {
  claim never uses Sleeper.start except [Daemon.order_sleep]
  claim never uses io.save except [Store.save]
  claim never uses Machine.process except [processes.inspect]

  // No sleep is shorter than the owner's break-even time.
  claim before Sleeper.start(_, alarm) { is_worth_sleeping(options.timing, alarm) }

  // Nor is any longer than the owner's limit, which cuts none shorter than it has to.
  claim before Sleeper.start(_, alarm) { keeps_to_limit(options.timing, alarm) }

  // No sleep starts during an occurrence that's `throughout`.
  claim before Sleeper.start { is_between_occurrences() }

  // The whole warning has run, and hasn't been called off or used for an earlier sleep.
  claim before Sleeper.start {
    last Daemon.send_warning returned sent
      and has_come(sent + options.timing.warning)
      and is_warning_in_force()
  }

  // No change is accepted while the sleep command runs, and no claim is given up.
  claim before Keeper.make_change { has_sleep_ended() }
  claim before Keeper.give_up_claims { has_sleep_ended() }

  // A request is only answered `ok` once it has been carried out.
  claim before Callers.answer(_, call, _) { is_carried_out(call) }

  // Whenever the daemon decides, it holds all that it loaded, and all that it has accepted since.
  claim before policy.decide(_, held, _, _, _) {
    keeps_accepted(held) and last Store.load returned loaded and keeps(loaded, held)
  }

  local = zone.local(system.time_zone())
  loaded = Keeper.load(state, local)
  spec at_start = loaded.ledger
  var daemon = Daemon {
    timing: options.timing,
    linger_time: options.linger,
    reporter: Reporter { timing: options.timing, zone: local },
    callers: Callers.listen(socket),
    sleeper: Sleeper.new(options.sleep_program, options.sleep_timeout),
    keeper: loaded,
    linger: Linger { cause: :started, ends: Clock.monotonic() + options.linger },
    phase: :awake(:lingering(:started)),
  }

  daemon.announce(daemon.reporter.phase(daemon.phase))
  while not tasks.is_canceled() {
    invariant keeps(at_start, daemon.keeper.ledger) and keeps_accepted(daemon.keeper.ledger)
    invariant daemon.is_warning_on_record()
    invariant daemon.phase is :sleeping(_) or has_sleep_ended()

    daemon.take_turn()
    daemon.wait()
  }
}

fn Daemon.take_turn(edit self) {
  // One turn's share of the claims on `run`. It only sleeps on a warning from an earlier turn.
  claim before Sleeper.start(_, alarm) { is_worth_sleeping(old @timing, alarm) }
  claim before Sleeper.start(_, alarm) { keeps_to_limit(old @timing, alarm) }
  claim before Sleeper.start { is_between_occurrences() }
  claim before Sleeper.start {
    old @phase is :warning(ends) and has_come(ends) and is_phase_untouched()
  }

  claim if @phase is :warning(_) {
    @is_warning_on_record() or (@phase == old @phase and is_phase_untouched())
  }

  // The phase says that the machine is sleeping for as long as the command runs.
  claim if @phase is not :sleeping(_) {
    Sleeper.start never called
      and (old @phase is not :sleeping(_) or Sleeper.outcome returned some(_))
  }

  claim before Keeper.make_change {
    Sleeper.start never called
      and (old @phase is not :sleeping(_) or Sleeper.outcome returned some(_))
  }

  claim before Keeper.give_up_claims {
    Sleeper.start never called
      and (old @phase is not :sleeping(_) or Sleeper.outcome returned some(_))
  }

  // The only claims that are given up are those of the clients that were left waiting.
  claim before Keeper.give_up_claims(_, idlers) { last Callers.pop_idlers returned idlers }

  // Nothing that was held or accepted is lost.
  claim before policy.decide(_, held, _, _, _) {
    keeps(old @keeper.ledger, held) and keeps_accepted(held)
  }

  claim keeps(old @keeper.ledger, @keeper.ledger) and keeps_accepted(@keeper.ledger)

  // The last call: once the warning is over, it reads the socket and acts on that before it sleeps.
  claim before Callers.catch_up {
    Sleeper.outcome returned some(_) or (old @phase is :warning(ends) and has_come(ends))
  }

  claim before Sleeper.start {
    Sleeper.outcome never returned some(_)
      and Callers.catch_up returned _
      and after Callers.catch_up returned _ { Daemon.carry_out_orders returned _ }
  }

  // It never sleeps on a request that it hasn't read.
  claim before Sleeper.start { is_socket_drained() }

  // Every turn that starts awake makes a decision. One to sleep is carried out, unless the
  // warning was still running when the turn began, or the socket may hold more.
  claim old @phase is :sleeping(_) or policy.decide called
  claim before policy.decide {
    Keeper.drop_dead returned _
      and Keeper.serve_due returned _
      and Keeper.advance_schedules returned _
  }

  claim not policy.decide returned :sleeping(_)
    or @phase is :sleeping(_)
    or (old @phase is :warning(ends) and any Clock.monotonic returned now { now < ends })
    or Callers.catch_up returned false

  // These are from the last turn, since a `take` is only known to be waiting once `trim` has let it
  // stay. The delay costs nothing, as their claims go before the next decision or `status`.
  idlers = @callers.pop_idlers()

  @keeper.retry_save()
  _ = @callers.receive()
  @callers.refuse_silent()
  if @sleeper.outcome() is some(cause) {
    // The daemon was frozen too, so it may not have seen which clients gave up meanwhile.
    _ = @callers.catch_up()
    @callers.refuse_hung_up()
    @stay_up(cause)
  }

  // While the sleep command runs, it's too late to promise anything. Changes wait until it ends.
  if @phase is :sleeping(_) {
    refuse_objections(edit @callers)
  } else {
    // A claim that was sent during the warning counts, even if the daemon was slow to read it.
    is_last_call = @phase is :warning(ends) and Clock.monotonic() >= ends and @callers.catch_up()

    @update_ledger(idlers)
    @decide(is_last_call)
  }

  @answer_questions()
  @callers.trim()
}

// Waits for something to happen, or for the next whole second. Reading the date that often
// notices a clock that has been set.
fn Daemon.wait(edit self) {
  now = Clock.now()
  var limit = now.round_down(1s) + 1s - now
  if @phase is :warning(ends) { limit = min(limit, ends - Clock.monotonic()) }
  if @phase is :awake(:lingering(_)) { limit = min(limit, @linger.ends - Clock.monotonic()) }
  tasks.limit_waits(limit, () => {
    tasks.cancel_when_with(edit @sleeper, () => @callers.wait(), (edit sleeper) => sleeper.wait())
  })
}

fn Daemon.update_ledger(edit self, idlers: [Idler]) {
  proved require @phase is not :sleeping(_)
  claim at_most_puts_off_sleep(old @phase, @phase)
  claim keeps(old @keeper.ledger, @keeper.ledger) and keeps_accepted(@keeper.ledger)
  claim Daemon.carry_out_orders returned _
    and Keeper.drop_dead returned _
    and Keeper.serve_due returned _
    and Keeper.advance_schedules returned _

  // This comes first, so that it can't release a claim that's made in this turn.
  @keeper.give_up_claims(idlers)
  @carry_out_orders()
  @keeper.drop_dead()
  prove keeps(old @keeper.ledger, @keeper.ledger)
  prove keeps_accepted(@keeper.ledger)
  @announce_openings(@keeper.serve_due())
  prove keeps(old @keeper.ledger, @keeper.ledger)
  @announce_openings(@keeper.advance_schedules())
  prove keeps(old @keeper.ledger, @keeper.ledger)
  prove keeps_accepted(@keeper.ledger)
  @hand_out_offers()
}

fn Daemon.announce_openings(edit self, openings: Openings) {
  claim at_most_puts_off_sleep(old @phase, @phase)
  claim @keeper.ledger == old @keeper.ledger

  first = openings.windows.first() else return
  for opened in openings.windows { @announce(@reporter.due(opened, openings.date)) }
  @stay_up(:window_due(first.name()))
}

fn Daemon.decide(edit self, is_last_call: Bool) {
  // The decision is made from the daemon's own state and the clocks.
  claim before policy.decide(timing, ledger, linger, warning_ends, now) {
    timing == old @timing
      and ledger == old @keeper.ledger
      and linger == old @linger
      and warning_ends == if old @phase is :warning(ends) { some(ends) } else { none }
      and last Clock.now returned now.date
      and last Clock.monotonic returned now.steady
  }

  // The daemon follows it, and doesn't put off the end of a warning.
  claim last policy.decide returned next and match next {
    :awake(_) => @phase == next
    :warning(_) => @phase is :warning(_) and (old @phase is not :warning(_) or @phase == old @phase)
    :sleeping(_) => @phase == if is_last_call { next } else { old @phase }
  }

  now = Now { date: Clock.now(), steady: Clock.monotonic() }
  warning_ends = if @phase is :warning(ends) { ends } else { none }
  next = policy.decide(@timing, @keeper.ledger, @linger, warning_ends, now)
  match next {
    :awake(_) => @enter(next)
    :warning(_) => if warning_ends is none { @phase = :warning(@send_warning() + @timing.warning) }

    // If the warning only ran out during this turn, or there's more to read, the next turn will do.
    :sleeping(alarm) => if is_last_call { @order_sleep(alarm) }
  }
}

// Returns the time that the warning runs from. That's after it's sent, as writing the log can
// block.
fn Daemon.send_warning(edit self) -> MonotonicTime {
  claim Callers.broadcast(line: @reporter.warning()) called
  claim after Callers.broadcast returned _ { Callers.flush called }
  claim after Callers.flush returned _ { Clock.monotonic returned result }

  @announce(@reporter.warning())
  @callers.flush()
  Clock.monotonic()
}

fn Daemon.order_sleep(edit self, alarm: Moment?) {
  proved require policy.is_safe_to_sleep(@timing, @keeper.ledger, alarm)
  proved require policy.is_for_first_waking(@timing, @keeper.ledger, alarm)
    or policy.is_brought_forward(@timing, @keeper.ledger, alarm)
  proved require @phase is :warning(_)
  claim before Sleeper.start(_, given) { given == alarm }
  claim Sleeper.start.calls.size == 1
  claim @phase == :sleeping(alarm)

  @sleeper.start(alarm)
  @enter(:sleeping(alarm))
}

// Calls off any warning, and puts off the next one.
fn Daemon.stay_up(edit self, cause: Cause) {
  claim @phase == :awake(:lingering(cause)) and @linger.cause == cause
  claim Daemon.enter called
  claim any Clock.monotonic returned now { @linger.ends == now + @linger_time }

  @linger = Linger { cause, ends: Clock.monotonic() + @linger_time }
  @enter(:awake(:lingering(cause)))
}

// A warning has to start through `send_warning`, and every other phase starts here.
fn Daemon.enter(edit self, phase: Phase) {
  proved require phase is not :warning(_)
  proved require if phase is :sleeping(alarm) {
    policy.is_safe_to_sleep(@timing, @keeper.ledger, alarm)
  }

  if phase != @phase { @announce(@reporter.phase(phase)) }
  @phase = phase
}

fn Daemon.announce(edit self, line: Str) {
  Log.line(system.unquoted_line(line))
  @callers.broadcast(line)
}
