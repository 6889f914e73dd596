// Reads the ends of a window as a person writes them.
import time
import zone { LocalTime, Zone }
import ./plan { Window }
import ./protocol { Refusal, Span }

type Edge = start | end

// Each end is `now`, a time from now such as `+90m`, an RFC 3339 timestamp, or a local time of day.
pub fn span(from: Str, until: Str, now: Moment, local: Zone) -> Span {
  // A time of day is the next one to come, so a chore can book tomorrow's window in today's.
  start = moment(from, :start, now, not_before: now.round_down(1s) + 1s, local)
  end = moment(until, :end, now, not_before: start, local)
  Span.between(start.seconds(), end.seconds())
}

fn moment(text: Str, edge: Edge, now: Moment, not_before: Moment, local: Zone) -> Moment {
  if text == "now" { return now }
  if text.strip_prefix("+") is some(rest) and time.parse_duration(rest) is some(delay) {
    return now + delay
  }

  if time.parse(text) is some(exact) { return exact }
  time_of_day = time.TimeOfDay.parse(text) else fail Refusal {
    message: "\"{text}\" isn't a time. Write now, +90m, 02:30 or 2027-03-01T02:30:00Z",
  }

  next_showing(time_of_day, edge, not_before, local)
    else fail Refusal { message: protocol.out_of_range }
}

// The window that starts at `from` on this date, and ends at the next `until`. It's none if it
// would end after the year 9999.
pub fn window_on(
  date: time.Date,
  from: time.TimeOfDay,
  until: time.TimeOfDay,
  local: Zone,
) -> Window? {
  start = moments_of(LocalTime { date, time: from }, :start, local)[0]
  Window { from: start, until: try next_showing(until, :end, not_before: start, local) }
}

fn next_showing(wanted: time.TimeOfDay, edge: Edge, not_before: Moment, local: Zone) -> Moment? {
  // When the clocks change across midnight, a time of the day before may still be to come.
  today = local.to_local(not_before).date
  var date = today.plus_days(-1) else today
  loop {
    for found in moments_of(LocalTime { date, time: wanted }, edge, local) {
      if found.seconds() >= not_before.seconds() { return found }
    }

    date = try date.plus_days(1)
  }
}

// When the clocks change, a time that's skipped means the moment of the change. Only an end can be
// the second showing of a time that comes twice, so that a nightly job doesn't run twice.
fn moments_of(wall: LocalTime, edge: Edge, local: Zone) -> List<Moment> {
  match local.to_moment(wall) {
    :unique(only) => [only]
    :ambiguous(first, second) => if edge is :end { [first, second] } else { [first] }
    :skipped(earlier, _) => [local.next_change(earlier) else panic("a change skipped this time")]
  }
}
