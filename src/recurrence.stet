// The days and times at which a schedule repeats, and where those fall on the calendar.
import time { Date, TimeOfDay }
import zone { Zone }
import ./plan { Window }
import ./protocol { Refusal }
import ./times

const day_names: [Str; 7] = ["mon", "tue", "wed", "thu", "fri", "sat", "sun"]

// Whether each day of the week is included, from Monday on.
pub type Days = [Bool; 7] where it.has(true)

// A time of day, as the seconds that the clock shows since midnight.
pub type ClockTime = Int where 0 <= it < 86_400

pub data Recurrence { days: Days, from: ClockTime, until: ClockTime, is_throughout: Bool }

// An occurrence is known by its local date, so that no change of the clocks or of the zone can give
// one day two of them.
pub data Occurrence { date: Date, window: Window }

// Fails with a Refusal.
pub fn Recurrence.parse(days: Str, from: Str, until: Str, is_throughout: Bool) -> Recurrence {
  Recurrence {
    days: parse_days(days),
    from: parse_time(from),
    until: parse_time(until),
    is_throughout,
  }
}

fn parse_days(text: Str) -> Days {
  var days = [text == "daily"; 7]
  if text != "daily" {
    for word in text.split(',') {
      at = day_names.find(word) else fail Refusal {
        message: "the days have to be daily, or a list from mon to sun such as fri,sat",
      }

      days[at] = true
    }
  }

  days
}

fn parse_time(text: Str) -> ClockTime {
  if not text.has('.') and TimeOfDay.parse(text) is some(parsed) { return to_clock_time(parsed) }
  fail Refusal { message: "a schedule's times have to be times of day, such as 02:30 or 02:30:15" }
}

fn to_clock_time(shown: TimeOfDay) -> ClockTime { shown.ms_since_midnight() / 1000 }

fn to_time_of_day(seconds: ClockTime) -> TimeOfDay {
  TimeOfDay.from_ms_since_midnight(seconds * 1000)
}

// As `status` prints it, and as it's sent.
pub fn Recurrence.words(self) -> Text {
  var names = List<Str>()
  for at, name in day_names {
    if @days[at] { names.push(name) }
  }

  days: Text = if names.size == 7 { "daily" } else { names.join(",") }
  ending = if @is_throughout { " throughout" } else { "" }
  "{days} {time_word(@from)} {time_word(@until)}{ending}"
}

fn time_word(seconds: ClockTime) -> Text {
  shown = to_time_of_day(seconds)
  minute = "{shown.hour.zero_pad(2)}:{shown.minute.zero_pad(2)}"
  if shown.second == 0 { minute } else { "{minute}:{shown.second.zero_pad(2)}" }
}

pub fn Recurrence.on(self, date: Date, local: Zone) -> Occurrence {
  claim result.date == date

  window = times.window_on(date, to_time_of_day(@from), to_time_of_day(@until), local)
    else panic("Linux's clock ends in 2262")
  Occurrence { date, window }
}

pub fn Recurrence.after(self, earlier: Date, local: Zone) -> Occurrence {
  claim result.date.day_number() > earlier.day_number()

  var date = shifted(earlier, 1)
  while not @includes(date) { date = shifted(date, 1) }
  @on(date, local)
}

pub fn Recurrence.first_not_over(self, now: Moment, local: Zone) -> Occurrence {
  claim not result.window.is_over(now)

  // If the clocks have skipped an end forward over midnight, it's two dates after its start.
  var found = @after(shifted(local.to_local(now).date, -3), local)
  while found.window.is_over(now) { found = @after(found.date, local) }
  found
}

// The last occurrence to have started by `now`, given one that has.
pub fn Recurrence.last_started(self, known: Occurrence, now: Moment, local: Zone) -> Occurrence {
  require known.window.from <= now
  claim result.window.from <= now and result.date.day_number() >= known.date.day_number()

  // If the clocks have gone back over midnight, tomorrow's may have started.
  var date = shifted(local.to_local(now).date, 1)
  while date.day_number() > known.date.day_number() {
    found = @on(date, local)
    if @includes(date) and found.window.from <= now { return found }
    date = shifted(date, -1)
  }

  known
}

fn Recurrence.includes(self, date: Date) -> Bool { @days[date.weekday() - 1] }

fn shifted(date: Date, days: Int) -> Date {
  date.plus_days(days) else panic("Linux's clock runs from 1970 to 2262")
}
