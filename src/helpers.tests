// The times and time zones that the tests share.
import time
import zone { Zone }

// Clocks that change by an hour or by half of one, and at midnight or across it.
pub table Place | rule: Str {
  berlin        | "CET-1CEST,M3.5.0,M10.5.0/3"
  lord_howe     | "<+1030>-10:30<+11>-11,M10.1.0,M4.1.0"
  havana        | "CST5CDT,M3.2.0/0,M11.1.0/1"
  nuuk          | "<-02>2<-01>,M3.5.0/-1,M10.5.0/0"
  st_johns      | "NST3:30NDT,M3.2.0/0:01,M11.1.0/0:01"
}

pub fn Place.zone(self) -> Zone { zone.parse_posix(@rule) else panic("it's a valid rule") }

// The moment at which its clocks go forward or back in 2027.
pub fn Place.change(self, is_autumn: Bool) -> Moment {
  after = moment_at(if is_autumn { "2027-07-01T00:00:00Z" } else { "2027-01-01T00:00:00Z" })
  @zone().next_change(after) else panic("the clocks change twice a year")
}

pub fn berlin() -> Zone { Place.berlin.zone() }

pub fn moment_at(timestamp: Str) -> Moment { time.parse(timestamp) else panic("it's a timestamp") }

// A time in 2027 and in UTC, written as "01-07T12:00:00".
pub fn utc(time: Str) -> Moment { moment_at("2027-{time}Z") }

// The same, as the protocol and the sleep command have it.
pub fn unix_time(time: Str) -> Text { "{utc(time).seconds()}" }

// For the tests that don't care about the date.
pub fn hour(number: Int) -> Moment { Moment.epoch() + 1h * number }

// Watches the clock a minute at a time, until it shows this time or is seen to jump over it.
pub fn watch_clock_for(wanted: time.TimeOfDay, start: Moment, local: Zone) -> Moment {
  var moment = start
  loop {
    jump = local.offset_at(moment).seconds - local.offset_at(max(moment - 1s, start)).seconds
    for skipped in 0..=max(jump / 60, 0) {
      if local.to_local(moment).plus(-1m * skipped)?.time == wanted { return moment }
    }

    moment += 1m
  }
}
