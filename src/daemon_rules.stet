// The terms of the daemon's claims. Each is about the calls that have been made so far.
part of daemon

// By the latest reading of the date, the time until the alarm reaches the break-even time.
spec fn is_worth_sleeping(timing: Timing, alarm: Moment?) -> Bool {
  if alarm is some(at) {
    last Clock.now returned date and at.micros() - date.micros() >= timing.break_even.micros()
  }
}

// By the latest reading of the date, and the ledger that the daemon has just decided by.
spec fn is_between_occurrences() -> Bool {
  last policy.decide(_, held, _, _, _) returned _
    and last Clock.now returned date
    and policy.is_clear_of_occurrences(held, date)
}

// By the same date and ledger, the alarm is in the limit, and is the planned one or at the limit.
spec fn keeps_to_limit(timing: Timing, alarm: Moment?) -> Bool {
  last policy.decide(_, held, _, _, _) returned _
    and last Clock.now returned date
    and policy.is_within_limit(timing, date, alarm)
    and (policy.is_for_first_waking(timing, held, alarm)
      or policy.is_latest_allowed(timing, date, alarm))
}

// The steady clock never goes back, so any reading will do.
spec fn has_come(time: MonotonicTime) -> Bool {
  any Clock.monotonic returned now { now >= time }
}

// Since the latest warning, the daemon has neither called it off nor slept.
spec fn is_warning_in_force() -> Bool {
  after Daemon.enter returned _ { Daemon.send_warning called }
}

spec fn is_phase_untouched() -> Bool {
  Daemon.enter never called and Daemon.send_warning never called
}

// If a warning is under way, it was really sent, and it ends its whole length after that.
spec fn Daemon.is_warning_on_record(self) -> Bool {
  if @phase is :warning(ends) {
    last Daemon.send_warning returned sent
      and ends == sent + @timing.warning
      and is_warning_in_force()
  }
}

// Every sleep command that was started has ended.
spec fn has_sleep_ended() -> Bool {
  after Sleeper.start returned _ { Sleeper.outcome returned some(_) }
}

// The latest look at the socket found nothing, and no client was left queuing for a connection.
spec fn is_socket_drained() -> Bool {
  Callers.wait called
    and after Callers.wait returned _ { Callers.receive returned false }
    and last Callers.has_room returned true
}

spec fn is_carried_out(call: Call) -> Bool {
  match call.request {
    :change(change) => last Daemon.make_change(_, made, sender) returned _
      and made == change
      and sender == call.sender
    :object(name) => last Daemon.stay_up(_, cause) returned _ and cause == :objection(name)
    :status | :watch | :wait(_) => true
  }
}

spec fn was_tried(call: Call) -> Bool {
  match call.request {
    :change(:take_offer(_, _, _)) => true  // It may have to wait for an offer.
    :change(change) => Daemon.make_change(change: change, sender: call.sender) called
    :object(name) => Daemon.stay_up(cause: :objection(name)) called
    :status | :watch | :wait(_) => true
  }
}

// Its process has asked for an occurrence of the claim's name, and is idle until it gets one.
spec fn is_given_up(held: Claim, calls: [Call]) -> Bool {
  any call in calls {
    call.request is :change(:take_offer(name, _, true))
      and name == held.name
      and call.sender == held.owner.pid
  }
}

spec fn has_live_owners(ledger: Ledger) -> Bool {
  (every held in ledger.claims { processes.is_dead(held.owner) returned false })
    and every booking in ledger.bookings {
      booking.owner is none
        or (booking.owner is some(owner) and processes.is_dead(owner) returned false)
    }
}

// A claim only goes if its process gives it up, or is found dead.
spec fn keeps_claim(ledger: Ledger, held: Claim) -> Bool {
  ledger.claims.has(held)
    or (any Daemon.make_change returned update { update.releases(held) })
    or processes.is_dead(held.owner) returned true
}

// A window only goes if it's canceled or has opened. A chore also goes if its process is found
// dead, and otherwise becomes that process's claim as it opens.
spec fn keeps_booking(ledger: Ledger, booking: Booking) -> Bool {
  ledger.bookings.has(booking)
    or Daemon.make_change returned :cancel(booking.name)
    or if booking.owner is some(owner) {
      processes.is_dead(owner) returned true
        or (has_opened(booking) and keeps_claim(ledger, Claim { name: booking.name, owner }))
    } else {
      has_opened(booking)
    }
}

spec fn has_opened(booking: Booking) -> Bool {
  any Clock.now returned date { date >= booking.window.from }
}

// A schedule only goes if it's canceled, or a different one replaces it.
spec fn keeps_schedule(ledger: Ledger, name: Name, recurrence: Recurrence) -> Bool {
  ledger.has_schedule(name, recurrence) or is_withdrawn(name, recurrence)
}

// An offer only goes with its schedule, or if it's taken.
spec fn keeps_offer(ledger: Ledger, name: Name, recurrence: Recurrence) -> Bool {
  (any each in ledger.schedules {
    each.name == name and each.recurrence == recurrence and each.is_on_offer
  })
    or is_withdrawn(name, recurrence)
    or any Daemon.make_change returned :take_offer(receipt) { receipt.held.name == name }
}

spec fn is_withdrawn(name: Name, recurrence: Recurrence) -> Bool {
  Daemon.make_change returned :cancel(name)
    or any Daemon.make_change returned :schedule(booked, other) {
      booked == name and other != recurrence
    }
}

spec fn keeps(was: Ledger, now: Ledger) -> Bool {
  (every held in was.claims { keeps_claim(now, held) })
    and (every booking in was.bookings { keeps_booking(now, booking) })
    and every each in was.schedules {
      keeps_schedule(now, each.name, each.recurrence)
        and (not each.is_on_offer or keeps_offer(now, each.name, each.recurrence))
    }
}

// Only what happened after a change was accepted can excuse its loss.
spec fn keeps_accepted(ledger: Ledger) -> Bool {
  (after Daemon.make_change returned :hold(held) { keeps_claim(ledger, held) })
    and (after Daemon.make_change returned :take_offer(receipt) {
      keeps_claim(ledger, receipt.held)
    })
    and (after Daemon.make_change returned :book(booking, _) { keeps_booking(ledger, booking) })
    and after Daemon.make_change returned :schedule(name, recurrence) {
      keeps_schedule(ledger, name, recurrence)
    }
}
