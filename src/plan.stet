// Groups windows into as few wakings as will serve them all.

// The machine has to be awake at some moment from `from` to `until`, which both count.
pub data Window { from: Moment, until: Moment } where from <= until

// Times are given in whole seconds, so a window has all of its last one.
pub fn Window.is_over(self, now: Moment) -> Bool { now - @until >= 1s }

// Returns the moments to be awake at, earliest first. Each is the first moment at which all the
// windows of its group are open, which leaves the most room for a machine that's slow to wake.
pub fn wakings(windows: [Window]) -> List<Moment> {
  // Every window has a waking in it.
  claim serves(result, windows)
  claim every i in 1..result.size { result[i - 1] < result[i] }

  // No other plan does that with fewer.
  claim every other: List<Moment> {
    if serves(other, windows) { result.size <= other.size }
  }

  // The first waking is as a window opens, and by then all have opened that could share it.
  claim if result.first() is some(first) { is_first_waking(first, windows) }

  sorted = windows.sorted_by(window => window.from)

  // The time that each group's windows have in common.
  var overlaps = List<Window>()

  // The window that closes first in each group. No two of these overlap, so any plan needs a
  // waking for each.
  spec var tightest = List<Window>()

  for at, window in sorted {
    invariant tightest.size == overlaps.size
    invariant are_apart(overlaps)

    // A group only starts at a window that opens after the last group's tightest has closed.
    invariant are_apart(tightest)
    invariant every i in 0..overlaps.size { tightest[i].until == overlaps[i].until }
    invariant every each in tightest { sorted.has(each) }
    invariant if overlaps.size > 0 {
      at > 0 and overlaps[overlaps.size - 1].from == sorted[at - 1].from
    }

    invariant every overlap in overlaps {
      any each in sorted { each.from == overlap.from }
    }

    invariant if overlaps.size > 0 {
      every done in sorted[..at] {
        done.from <= overlaps[0].from or overlaps[0].until < done.from
      }
    }

    invariant every done in sorted[..at] {
      any overlap in overlaps { done.from <= overlap.from and overlap.until <= done.until }
    }

    if overlaps.last() is some(overlap) and window.from <= overlap.until {
      last = overlaps.size - 1
      spec tightest = if window.until < overlap.until {
        tightest.with_item_at(last, window)
      } else {
        tightest
      }

      overlaps[last] = Window { from: window.from, until: min(overlap.until, window.until) }
    } else {
      spec tightest = tightest + [window]
      overlaps.push(window)
    }
  }

  prove every other: List<Moment> {
    if serves(other, windows) { tightest.size <= other.size }
  } by {
    each_takes_a_waking(tightest, other)
  }

  overlaps.map(overlap => overlap.from)
}

pub spec fn serves(moments: [Moment], windows: [Window]) -> Bool {
  every window in windows {
    any moment in moments { window.from <= moment <= window.until }
  }
}

// The last moment at which a window opens before any has closed. A later waking would miss a
// window, and an earlier one would leave out a window that could have shared it.
pub spec fn is_first_waking(moment: Moment, windows: [Window]) -> Bool {
  (any window in windows { window.from == moment })
    and (every window in windows { moment <= window.until })
    and every later in windows {
      later.from <= moment or any missed in windows { missed.until < later.from }
    }
}

spec fn are_apart(windows: [Window]) -> Bool {
  every j in 0..windows.size {
    every i in 0..j { windows[i].until < windows[j].from }
  }
}

proof fn each_takes_a_waking(windows: [Window], moments: [Moment]) {
  require are_apart(windows)
  claim if serves(moments, windows) { windows.size <= moments.size }

  if windows.last() is some(last) and serves(moments, windows) {
    earlier = moments.filter(moment => moment < last.from)
    each_takes_a_waking(windows[..windows.size - 1], earlier)
  }
}
