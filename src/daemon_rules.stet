// The terms of the daemon's claims. Each is about the calls that have been made so far.
part of daemon

// By the latest reading of the date, the time until the alarm reaches the break-even time.
spec fn is_worth_sleeping(timing: Timing, alarm: Moment?) -> Bool {
  if alarm is some(at) {
    last Clock.now returned date and at.micros() - date.micros() >= timing.break_even.micros()
  }
}

// The steady clock never goes back, so any reading will do.
spec fn has_come(time: MonotonicTime) -> Bool {
  any Clock.monotonic returned now { now >= time }
}

// Since the latest warning, the daemon has neither called it off nor slept.
spec fn is_warning_in_force() -> Bool {
  after Daemon.enter returned _ { Daemon.send_warning called }
}

spec fn is_phase_untouched() -> Bool {
  Daemon.enter never called and Daemon.send_warning never called
}

// If a warning is under way, it was really sent, and it ends its whole length after that.
spec fn Daemon.is_warning_on_record(self) -> Bool {
  if @phase is :warning(ends) {
    last Daemon.send_warning returned sent
      and ends == sent + @timing.warning
      and is_warning_in_force()
  }
}

// Every sleep command that was started has ended.
spec fn has_sleep_ended() -> Bool {
  after Sleeper.start returned _ { Sleeper.outcome returned some(_) }
}
