// One schedule's progress through its occurrences.
import zone { Zone }
import ./ledger { Name }
import ./plan { Window }
import ./recurrence { Occurrence, Recurrence }

// If the date is set to more than this before the latest occurrence, the schedule goes on from it.
const longest_setback = 48h

pub data Schedule { name: Name, recurrence: Recurrence, progress: Progress, next: Occurrence }

pub type Progress = unopened(since: Moment) | opened(latest: Occurrence)

pub fn Schedule.new(name: Name, recurrence: Recurrence, now: Moment, local: Zone) -> Schedule {
  Schedule {
    name,
    recurrence,
    progress: :unopened(now),
    next: recurrence.first_not_over(now, local),
  }
}

// Returns the occurrence that opens at `now`, if one does. Any that were missed before it never do.
pub fn Schedule.advance(edit self, now: Moment, local: Zone) -> Window? {
  claim @name == old @name and @recurrence == old @recurrence

  // Nothing opens early, and nothing that's due is left waiting.
  claim if result is some(window) {
    window.from <= now and @progress is :opened(latest) and latest.window == window
  } else {
    now < @next.window.from
  }

  // No occurrence opens twice, unless the date is over two days before the latest one's start.
  claim if old @progress is :opened(was)
      and was.window.from.micros() - now.micros() <= 2 * 86_400_000_000 {
    @progress is :opened(latest)
      and if result is none {
        latest.date == was.date
      } else {
        latest.date.day_number() > was.date.day_number()
      }
  }

  // The times are worked out again, since the date may have been set or the zone changed.
  @progress = match @progress {
    :unopened(since) => :unopened(min(since, now))
    :opened(latest) if latest.window.from - now > longest_setback => :unopened(now)
    :opened(latest) => :opened(@recurrence.on(latest.date, local))
  }

  @next = match @progress {
    :unopened(since) => @recurrence.first_not_over(since, local)
    :opened(latest) => @recurrence.after(latest.date, local)
  }

  if now < @next.window.from { return none }

  opened = @recurrence.last_started(@next, now, local)
  @progress = :opened(opened)
  @next = @recurrence.after(opened.date, local)
  opened.window
}
