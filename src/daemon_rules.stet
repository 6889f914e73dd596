// The terms of the daemon's claims. Each is about the calls that have been made so far.
part of daemon

// By the latest reading of the date, the time until the alarm reaches the break-even time.
spec fn is_worth_sleeping(timing: Timing, alarm: Moment?) -> Bool {
  if alarm is some(at) {
    last Clock.now returned date and at.micros() - date.micros() >= timing.break_even.micros()
  }
}

// By the latest reading of the date, and the ledger that the daemon has just decided by.
spec fn is_between_occurrences() -> Bool {
  last policy.decide(_, held, _, _, _) returned _
    and last Clock.now returned date
    and policy.is_clear_of_occurrences(held, date)
}

// By the same date and ledger, the alarm is in the limit, and is the planned one or at the limit.
spec fn keeps_to_limit(timing: Timing, alarm: Moment?) -> Bool {
  last policy.decide(_, held, _, _, _) returned _
    and last Clock.now returned date
    and policy.is_within_limit(timing, date, alarm)
    and (policy.is_for_first_waking(timing, held, alarm)
      or policy.is_latest_allowed(timing, date, alarm))
}

// The steady clock never goes back, so any reading will do.
spec fn has_come(time: MonotonicTime) -> Bool {
  any Clock.monotonic returned now { now >= time }
}

// Since the latest warning, the daemon has neither called it off nor slept.
spec fn is_warning_in_force() -> Bool {
  after Daemon.enter returned _ { Daemon.send_warning called }
}

spec fn is_phase_untouched() -> Bool {
  Daemon.enter never called and Daemon.send_warning never called
}

// What a request or an opening may do to the phase. It may put off the sleep, but only `decide` can
// start a warning or a sleep, so a warning that's still under way is the one that was sent before.
spec fn at_most_puts_off_sleep(was: Phase, now: Phase) -> Bool {
  now is :awake(_) or (now == was and is_phase_untouched())
}

// If a warning is under way, it was really sent, and it ends its whole length after that.
spec fn Daemon.is_warning_on_record(self) -> Bool {
  if @phase is :warning(ends) {
    last Daemon.send_warning returned sent
      and ends == sent + @timing.warning
      and is_warning_in_force()
  }
}

// Every sleep command that was started has ended.
spec fn has_sleep_ended() -> Bool {
  after Sleeper.start returned _ { Sleeper.outcome returned some(_) }
}

// The latest look at the socket found nothing, and no client was left queuing for a connection.
spec fn is_socket_drained() -> Bool {
  Callers.wait called
    and after Callers.wait returned _ { Callers.receive returned false }
    and last Callers.has_room returned true
}

spec fn is_carried_out(call: Call) -> Bool {
  match call.request {
    :change(change) => last Keeper.make_change(_, made, sender) returned _
      and made == change
      and sender == call.sender
    :object(name) => last Daemon.stay_up(_, cause) returned _ and cause == :objection(name)
    :status | :watch | :wait(_) => true
  }
}

spec fn was_tried(call: Call) -> Bool {
  match call.request {
    :change(:take_offer(_, _, _)) => true  // It may have to wait for an offer.
    :change(change) => Keeper.make_change(change: change, sender: call.sender) called
    :object(name) => Daemon.stay_up(cause: :objection(name)) called
    :status | :watch | :wait(_) => true
  }
}
