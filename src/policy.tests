import clock
import ./ledger { Booking, Claim, Owner }
import ./plan { Window }

const timing = Timing { break_even: 10m, warning: 30s, resume_time: 20s }

fn date(time: Duration) -> Moment { Moment.epoch() + time }
fn steady(time: Duration) -> MonotonicTime { clock.any_tick(0) + time }

fn with_window(from: Duration, until: Duration) -> Ledger {
  var ledger = Ledger.new()
  ledger.book(Booking { name: "backup", window: Window { from: date(from), until: date(until) } })
  ledger
}

// The phase at `time`, for a daemon that lingers for the first minute.
fn phase_at(
  time: Duration,
  ledger: Ledger,
  warning_ends: Duration? = none,
  longest_sleep: Duration? = none,
) -> Phase {
  linger = Linger { cause: :started, ends: steady(1m) }
  now = Now { date: date(time), steady: steady(time) }
  limited = Timing { ..timing, longest_sleep }
  decide(limited, ledger, linger, warning_ends.map(ends => steady(ends)), now)
}

test "an idle machine lingers, warns, and sleeps with no alarm" {
  expect phase_at(59s, Ledger.new()) == :awake(:lingering(:started))
  expect phase_at(60s, Ledger.new()) == :warning(steady(90s))
  expect phase_at(89s, Ledger.new(), warning_ends: 90s) == :warning(steady(90s))
  expect phase_at(90s, Ledger.new(), warning_ends: 90s) == :sleeping(none)
}

test "a claim calls off the warning, even at its very end" {
  var ledger = Ledger.new()
  ledger.add_claim(Claim { name: "film", owner: Owner { pid: 7, start_time: 1 } })
  expect phase_at(each(70s, 90s, 1h), ledger, warning_ends: 90s) == :awake(:busy("film"))
}

test "the alarm is a whole second, and early by the time that it takes to resume" {
  ledger = with_window(2h + 500ms, 3h)
  expect phase_at(90s, ledger, warning_ends: 90s) == :sleeping(date(2h - 20s))
}

test "a gap of exactly the break-even time is slept, and a shorter one gets no warning" {
  enough = 90s + 10m + 20s
  expect phase_at(60s, with_window(enough, 1h)) == :warning(steady(90s))
  expect phase_at(90s, with_window(enough, 1h), warning_ends: 90s) == :sleeping(date(90s + 10m))
  expect phase_at(60s, with_window(enough - 1s, 1h)) == :awake(:short_gap(date(enough - 1s)))
}

test "the gap is measured again if the warning ran over" {
  expect phase_at(5m, with_window(12m, 1h), warning_ends: 90s) == :awake(:short_gap(date(12m)))
}

test "a window that's open or past, and hasn't been served, keeps the machine awake" {
  expect phase_at(each(2h, 9h), with_window(1h, 3h), warning_ends: 90s) is :awake(:short_gap(_))
}

test "a longest sleep runs from the sleep's real start, and is rounded down to the second" {
  ledger = each(Ledger.new(), with_window(9h, 10h))
  for (start, alarm) in [(90s, 6h + 90s), (90.7s, 6h + 90s), (5m, 6h + 5m)] {
    expect phase_at(start, ledger, warning_ends: 90s, longest_sleep: 6h) == :sleeping(date(alarm))
  }
}

test "a longest sleep only replaces an alarm that's later" {
  latest = 6h + 90s
  for (planned, alarm) in [(latest - 1s, latest - 1s), (latest, latest), (latest + 1s, latest)] {
    ledger = with_window(planned + 20s, 9h)
    expect phase_at(90s, ledger, warning_ends: 90s, longest_sleep: 6h) == :sleeping(date(alarm))
  }
}

test "the least limit breaks even wherever in a second the sleep starts" {
  time = 90s + each(0us, 1us, 999_999us)
  least = 10m + 1s
  expect phase_at(time, Ledger.new(), longest_sleep: least) is :warning(_)
  expect phase_at(time, Ledger.new(), warning_ends: 90s, longest_sleep: least)
    == :sleeping(date(90s + least))
}

test "a short gap is spent awake with a longest sleep too" {
  expect phase_at(60s, with_window(5m, 1h), longest_sleep: 6h) == :awake(:short_gap(date(5m)))
}
