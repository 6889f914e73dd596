// One schedule's progress through its occurrences.
import zone { Zone }
import ./ledger { Name }
import ./plan { Window }
import ./recurrence { Occurrence, Recurrence }

// If the date is set to more than this before the latest occurrence, the schedule goes on from it.
const longest_setback = 48h

pub data Schedule {
  name: Name,
  recurrence: Recurrence,
  progress: Progress,
  next: Occurrence,
  is_on_offer: Bool = false,  // The last occurrence to have opened hasn't been taken.
}

pub type Progress = unopened(since: Moment) | opened(latest: Occurrence)

pub fn Schedule.new(name: Name, recurrence: Recurrence, now: Moment, local: Zone) -> Schedule {
  Schedule {
    name,
    recurrence,
    progress: :unopened(now),
    next: recurrence.first_not_over(now, local),
  }
}

// What the plan has to serve of the next occurrence.
pub fn Schedule.window_to_plan(self) -> Window {
  if not @recurrence.is_throughout { return @next.window }
  Window { from: @next.window.from, until: @next.window.from }
}

// The machine has to be up by then for the next occurrence.
pub spec fn Schedule.deadline(self) -> Moment {
  if @recurrence.is_throughout { @next.window.from } else { @next.window.until }
}

// This doesn't ask whether the latest occurrence has started. If the date has been set back since
// it opened, no alarm would be set for it again.
pub fn Schedule.keeps_awake_until(self, now: Moment) -> Moment? {
  :opened(latest) = @progress else return none
  if @recurrence.is_throughout and now < latest.window.until { latest.window.until } else { none }
}

// Returns the occurrence that opens at `now`, if one does. Any that were missed before it never do.
pub fn Schedule.advance(edit self, now: Moment, local: Zone) -> Window? {
  claim @name == old @name and @recurrence == old @recurrence

  claim @is_on_offer == (result is not none or old @is_on_offer)

  // Nothing opens early, and nothing that's due is left waiting.
  claim if result is some(window) {
    window.from <= now and @progress is :opened(latest) and latest.window == window
  } else {
    now < @next.window.from
  }

  // No occurrence opens twice, unless the date is over two days before the latest one's start.
  claim if old @progress is :opened(was)
      and was.window.from.micros() - now.micros() <= 2 * 86_400_000_000 {
    @progress is :opened(latest)
      and if result is none {
        latest.date == was.date
      } else {
        latest.date.day_number() > was.date.day_number()
      }
  }

  // The times are worked out again, since the date may have been set or the zone changed.
  @progress = match @progress {
    :unopened(since) => :unopened(min(since, now))
    :opened(latest) if latest.window.from - now > longest_setback => :unopened(now)
    :opened(latest) => :opened(@recurrence.on(latest.date, local))
  }

  @next = match @progress {
    :unopened(since) => @recurrence.first_not_over(since, local)
    :opened(latest) => @recurrence.after(latest.date, local)
  }

  if now < @next.window.from { return none }

  opened = @recurrence.last_started(@next, now, local)
  @progress = :opened(opened)
  @next = @recurrence.after(opened.date, local)
  @is_on_offer = true
  opened.window
}

// Unless the date is over two days before the latest start, a new offer is of a later day.
pub spec fn Schedule.offers_nothing_twice(self, was: Schedule, now: Moment) -> Bool {
  if was.progress is :opened(earlier)
      and earlier.window.from.micros() - now.micros() <= 2 * 86_400_000_000 {
    @progress is :opened(latest)
      and (latest.date.day_number() > earlier.date.day_number()
        or (latest.date == earlier.date and @is_on_offer == was.is_on_offer))
  }
}
