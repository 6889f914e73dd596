// Words what the daemon is doing. Each line's first word says what kind of line it is.
import time
import zone { Zone }
import ./ledger { Ledger, NamedWindow }
import ./policy { Cause, Phase, Reason, Timing }
import ./store { Unsaved }

pub data Reporter { timing: Timing, zone: Zone }

pub fn Reporter.status(self, phase: Phase, ledger: Ledger, unsaved: Unsaved?) -> Text {
  var lines = "{@phase(phase)}\n"
  if unsaved is some(failure) { lines += "unsaved because {failure.reason}\n" }
  for held in ledger.claims { lines += "claim {held.name} by process {held.owner.pid}\n" }

  var pending = ledger.bookings.map(booking => NamedWindow.booking(booking))
  for each in ledger.schedules.sorted_by(it => it.name[..]) {
    lines += "schedule {each.name} {each.recurrence.words()}\n"
    pending.push(:occurrence(each.name, each.next.window))
  }

  // Each window comes after the waking that it will be served at.
  pending.sort_by_int(named => named.window().from.micros())
  var left = pending[..]
  for waking in ledger.wakings() {
    lines += "waking {@date(waking)}\n"
    served = left.partition_point(named => named.window().from <= waking)
    for named in left[..served] { lines += "window {@window(named)}\n" }
    left = left[served..]
  }

  lines
}

pub fn Reporter.due(self, opened: NamedWindow, now: Moment) -> Text {
  "{if opened.window().is_over(now) { "late" } else { "due" }} {@window(opened)}"
}

fn Reporter.window(self, named: NamedWindow) -> Text {
  owner = if named is :booking(booking) and booking.owner is some(process) {
    " for process {process.pid}"
  } else {
    ""
  }

  window = named.window()
  "{named.name()} from {@date(window.from)} until {@date(window.until)}{owner}"
}

// The line stays the same for as long as the phase does.
pub fn Reporter.phase(self, phase: Phase) -> Text {
  match phase {
    :awake(reason) => "awake because {@reason(reason)}"
    :warning(_) => @warning()
    :sleeping(some(alarm)) => "sleeping until {@date(alarm)}"
    :sleeping(none) => "sleeping with no alarm"
  }
}

pub fn Reporter.warning(self) -> Text {
  "warning of sleep, with {length(@timing.warning)} to object"
}

fn Reporter.reason(self, reason: Reason) -> Text {
  match reason {
    :busy(name) => "{name} is busy"
    :scheduled(name, until) => "{name} is scheduled until {@date(until)}"
    :lingering(cause) => describe(cause)
    :short_gap(waking) => {
      break_even = length(@timing.break_even)
      "a sleep before the waking at {@date(waking)} would be under the break-even time of {break_even}"
    }
  }
}

fn describe(cause: Cause) -> Text {
  match cause {
    :started => "the daemon has just started"
    :woke => "the machine has just woken"
    :window_due(name) => "the window for {name} has just opened"
    :objection(name) => "{name} objected"
    :sleep_failed(how) => "the sleep command {how}"
    :save_failed => "a request couldn't be saved"
  }
}

fn Reporter.date(self, moment: Moment) -> Text { @zone.format("%Y-%m-%dT%H:%M:%S%:z", moment) }

fn length(duration: Duration) -> Text { time.format_duration(duration) }
