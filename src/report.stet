// Words what the daemon is doing. Each line's first word says what kind of line it is.
import time
import zone { Zone }
import ./ledger { Booking, Ledger }
import ./policy { Cause, Phase, Reason, Timing }
import ./store { Unsaved }

pub data Reporter { timing: Timing, zone: Zone }

pub fn Reporter.status(self, phase: Phase, ledger: Ledger, unsaved: Unsaved?) -> Text {
  var lines = "{@phase(phase)}\n"
  if unsaved is some(failure) { lines += "unsaved because {failure.reason}\n" }
  for held in ledger.claims { lines += "claim {held.name} by process {held.owner.pid}\n" }

  var pending = copy ledger.bookings
  for each in ledger.schedules.sorted_by(it => it.name[..]) {
    lines += "schedule {each.name} {each.recurrence.words()}\n"
    pending.push(Booking { name: each.name, window: each.next.window })
  }

  // Each window comes after the waking that it will be served at.
  pending.sort_by(booking => booking.window.from)
  var bookings = pending[..]
  for waking in ledger.wakings() {
    lines += "waking {@date(waking)}\n"
    served = bookings.partition_point(booking => booking.window.from <= waking)
    for booking in bookings[..served] { lines += "window {@booking(booking)}\n" }
    bookings = bookings[served..]
  }

  lines
}

pub fn Reporter.due(self, booking: Booking, now: Moment) -> Text {
  "{if booking.window.is_over(now) { "late" } else { "due" }} {@booking(booking)}"
}

fn Reporter.booking(self, booking: Booking) -> Text {
  owner = if booking.owner is some(process) { " for process {process.pid}" } else { "" }
  "{booking.name} from {@date(booking.window.from)} until {@date(booking.window.until)}{owner}"
}

// The line stays the same for as long as the phase does.
pub fn Reporter.phase(self, phase: Phase) -> Text {
  match phase {
    :awake(reason) => "awake because {@reason(reason)}"
    :warning(_) => @warning()
    :sleeping(some(alarm)) => "sleeping until {@date(alarm)}"
    :sleeping(none) => "sleeping with no alarm"
  }
}

pub fn Reporter.warning(self) -> Text {
  "warning of sleep, with {length(@timing.warning)} to object"
}

fn Reporter.reason(self, reason: Reason) -> Text {
  match reason {
    :busy(name) => "{name} is busy"
    :scheduled(name, until) => "{name} is scheduled until {@date(until)}"
    :lingering(cause) => describe(cause)
    :short_gap(waking) => {
      break_even = length(@timing.break_even)
      "a sleep before the waking at {@date(waking)} would be under the break-even time of {break_even}"
    }
  }
}

fn describe(cause: Cause) -> Text {
  match cause {
    :started => "the daemon has just started"
    :woke => "the machine has just woken"
    :window_due(name) => "the window for {name} has just opened"
    :objection(name) => "{name} objected"
    :sleep_failed(how) => "the sleep command {how}"
    :save_failed => "a request couldn't be saved"
  }
}

fn Reporter.date(self, moment: Moment) -> Text { @zone.format("%Y-%m-%dT%H:%M:%S%:z", moment) }

fn length(duration: Duration) -> Text { time.format_duration(duration) }
