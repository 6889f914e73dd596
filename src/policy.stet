// Decides whether the machine stays awake, gives its warning, or sleeps.
import ./ledger { Ledger, Name }
import ./schedule { Schedule }

// A Moment reaches some 18,000 years past 1970, and a sum that would go further stops there.
const last_moment_micros = 1 << 59

pub data Timing {
  // The shortest sleep that's worth taking.
  break_even: Duration,
  // How long clients have to object.
  warning: Duration,
  // How long before a waking the alarm is set, so that the machine is up in time.
  resume_time: Duration,
  // How far off an alarm may be, if there's a limit.
  longest_sleep: Duration? = none,
}
  where break_even > 0s
    and warning > 0s
    and resume_time >= 0s
    and allows_sleep(longest_sleep, break_even)

// Whether a sleep can keep to the limit and still break even. Rounding its alarm down may cost it
// nearly a second.
pub fn allows_sleep(longest_sleep: Duration?, break_even: Duration) -> Bool {
  if longest_sleep is some(longest) { longest - break_even >= 1s } else { true }
}

// Windows go by the date. Warnings go by the steady clock, so setting the date can't cut one short.
pub data Now { date: Moment, steady: MonotonicTime }

// The machine stays awake for a while after some events, so that programs can make their claims.
pub data Linger { cause: Cause, ends: MonotonicTime }

pub type Cause =
  | started
  | woke
  | window_due(Name)
  | objection(Name)
  | sleep_failed(Text)
  | save_failed

pub type Phase =
  | awake(Reason)
  | warning(ends: MonotonicTime)
  | sleeping(alarm: Moment?)  // The sleep command is running.

pub type Reason =
  | busy(first: Name)
  | scheduled(name: Name, until: Moment)
  | lingering(Cause)
  | short_gap(waking: Moment)

// Returns the phase to be in now. `warning_ends` is none unless a warning is under way.
pub fn decide(
  timing: Timing,
  ledger: Ledger,
  linger: Linger,
  warning_ends: MonotonicTime?,
  now: Now,
) -> Phase {
  // A claim keeps the machine awake, whenever it was made.
  claim (result is :awake(:busy(_))) == (ledger.claims.size > 0)

  // So does an occurrence that's `throughout`. The reason names the one that ends last.
  claim if result is :sleeping(_) { is_clear_of_occurrences(ledger, now.date) }
  claim (result is :awake(:scheduled(_, _)))
    == (ledger.claims.size == 0 and any each in ledger.schedules { stays_up_after(each, now.date) })
  claim if result is :awake(:scheduled(name, until)) {
    now.date < until
      and (any each in ledger.schedules {
        each.name == name
          and each.recurrence.is_throughout
          and each.progress is :opened(latest)
          and latest.window.until == until
      })
      and every each in ledger.schedules { not stays_up_after(each, until) }
  }

  // It only sleeps if nobody is busy, and with an alarm that's in time for every window.
  claim if result is :sleeping(alarm) { is_safe_to_sleep(timing, ledger, alarm) }

  // The alarm is the planned one, unless that would be too far off. Then it's as late as it may be.
  claim if result is :sleeping(alarm) { is_within_limit(timing, now.date, alarm) }
  claim if result is :sleeping(alarm) {
    is_for_first_waking(timing, ledger, alarm)
      or (is_brought_forward(timing, ledger, alarm) and is_latest_allowed(timing, now.date, alarm))
  }

  // No sleep is shorter than the break-even time.
  claim if result is :sleeping(some(alarm)) {
    alarm.micros() - now.date.micros() >= timing.break_even.micros()
  }

  // Only a warning that has run its length leads to sleep. One that's called off starts over.
  claim if result is :sleeping(_) { warning_ends is some(ends) and now.steady >= ends }
  claim if result is :warning(ends) { ends == (warning_ends else now.steady + timing.warning) }
  claim if now.steady < linger.ends { result is :awake(_) }

  // The machine is only awake for a true reason.
  claim if result is :awake(:busy(name)) { ledger.claims.any(held => held.name == name) }
  claim if result is :awake(:lingering(cause)) {
    now.steady < linger.ends and cause == linger.cause
  }

  claim if result is :awake(:short_gap(waking)) {
    spec warning_left = if warning_ends is some(ends) { ends - now.steady } else { timing.warning }
    spec start = now.date.micros() + max(warning_left.micros(), 0)
    spec enough = timing.break_even.micros() + 1_000_000
    (ledger.wakings().first() == waking
        and waking.micros() - timing.resume_time.micros() - start < enough)
      or (timing.longest_sleep is not none
        and last_moment_micros - waking.micros() < 1_000_000
        and waking.micros() - start < enough)
  }

  // A warning doesn't outlast its end.
  claim if result is :warning(_) and warning_ends is some(ends) { now.steady < ends }

  if ledger.claims.first() is some(held) { return :awake(:busy(held.name)) }
  if last_to_end(ledger.schedules, now.date) is some((name, until)) {
    return :awake(:scheduled(name, until))
  }

  if now.steady < linger.ends { return :awake(:lingering(linger.cause)) }

  ends = warning_ends else now.steady + timing.warning

  // The gap is the time that would really be spent asleep.
  asleep_from = now.date + max(ends - now.steady, 0s)
  var alarm: Moment? = none
  if ledger.wakings().first() is some(waking) {
    asleep_until = alarm_for(timing, waking)
    if asleep_until - asleep_from < timing.break_even { return :awake(:short_gap(waking)) }
    alarm = asleep_until
  }

  if timing.longest_sleep is some(longest) {
    latest = (asleep_from + longest).round_down(1s)

    // Any limit leaves time to break even, unless a Moment can't reach that far.
    if latest - asleep_from < timing.break_even { return :awake(:short_gap(latest)) }
    alarm = if alarm is some(planned) { min(planned, latest) } else { latest }
  }

  if warning_ends is not none and now.steady >= ends { :sleeping(alarm) } else { :warning(ends) }
}

// Of the schedules that keep the machine awake now. A tie goes to the first by name.
fn last_to_end(schedules: [Schedule], now: Moment) -> (Name, Moment)? {
  ends = schedules.filter_map(each => each.keeps_awake_until(now).map(until => (each.name, until)))
  ends.min_by(((name, until)) => (-until.micros(), name[..]))
}

spec fn stays_up_after(given: Schedule, date: Moment) -> Bool {
  given.recurrence.is_throughout
    and given.progress is :opened(latest)
    and date < latest.window.until
}

// Of each schedule that's `throughout`, the latest occurrence has ended and the next is yet to
// start.
pub spec fn is_clear_of_occurrences(ledger: Ledger, date: Moment) -> Bool {
  every each in ledger.schedules {
    if each.recurrence.is_throughout {
      not stays_up_after(each, date) and date < each.next.window.from
    }
  }
}

// Nobody is busy, and the alarm leaves time to wake before any window closes.
pub spec fn is_safe_to_sleep(timing: Timing, ledger: Ledger, alarm: Moment?) -> Bool {
  ledger.claims.size == 0
    and (every booking in ledger.bookings { is_up_by(timing, alarm, booking.window.until) })
    and every each in ledger.schedules { is_up_by(timing, alarm, each.deadline()) }
}

spec fn is_up_by(timing: Timing, alarm: Moment?, deadline: Moment) -> Bool {
  alarm is some(at) and at.micros() + timing.resume_time.micros() <= deadline.micros()
}

// The alarm isn't early, which would cost an extra waking. It's the resume time before the first
// planned one, to the second, and there's only an alarm if a window is pending.
pub spec fn is_for_first_waking(timing: Timing, ledger: Ledger, alarm: Moment?) -> Bool {
  if alarm is some(at) {
    ledger.wakings().first() is some(waking)
      and at.micros() % 1_000_000 == 0
      and 0 <= waking.micros() - timing.resume_time.micros() - at.micros() < 1_000_000
  } else {
    ledger.is_nothing_pending()
  }
}

// With a longest sleep there's always an alarm, and it's no further off than that.
pub spec fn is_within_limit(timing: Timing, date: Moment, alarm: Moment?) -> Bool {
  if timing.longest_sleep is some(longest) {
    alarm is some(at) and at.micros() - date.micros() <= longest.micros()
  }
}

// There's a longest sleep, and the alarm is at least a second before any that's planned.
pub spec fn is_brought_forward(timing: Timing, ledger: Ledger, alarm: Moment?) -> Bool {
  timing.longest_sleep is not none
    and alarm is some(at)
    and every waking in ledger.wakings() { is_up_by(timing, at + 1s, waking) }
}

// The alarm is a whole second, and the next would be too far off.
pub spec fn is_latest_allowed(timing: Timing, date: Moment, alarm: Moment?) -> Bool {
  timing.longest_sleep is some(longest)
    and alarm is some(at)
    and at.micros() % 1_000_000 == 0
    and at.micros() + 1_000_000 > min(date.micros() + longest.micros(), last_moment_micros)
}

// A hardware alarm counts whole seconds, and early is safer than late.
fn alarm_for(timing: Timing, waking: Moment) -> Moment {
  (waking - timing.resume_time).round_down(1s)
}
