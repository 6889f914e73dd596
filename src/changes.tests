import unix { FakeMachine, ProcessInfo }
import ./ledger { Owner }
import ./protocol { Span }

const shell = Owner { pid: 10, start_time: 100 }
const job = Owner { pid: 11, start_time: 200 }
const span = Span { from: 60, until: 120 }

// Init started the shell, which started the job.
fn machine() -> FakeMachine {
  var processes = Map<Int, ProcessInfo>()
  for (process, parent) in [(Owner { pid: 1, start_time: 0 }, 0), (shell, 1), (job, 10)] {
    processes[process.pid] = ProcessInfo {
      name: "sh",
      parent,
      memory: none,
      start_time: process.start_time,
    }
  }

  FakeMachine { processes }
}

with Machine = machine()

test "a claim is for the sender, its parent or the process that it names" {
  (whose, owner) = each((Whose.sender, job), (Whose.parent, shell), (Whose.pid(shell.pid), shell))
  expect resolve(:busy("film", whose), job.pid) == :hold(Claim { name: "film", owner })
  expect resolve(:done("film", whose), job.pid) == :release("film", owner.pid)
}

fn as_chore(booking: Booking) -> Update { :book_chore(booking, Moment.epoch(), none) }

test "a chore is its sender's, and a plain window is nobody's" {
  plain = Booking { name: "scrub", window: span.window() }
  expect resolve(:wake("scrub", span), job.pid) == :book_window(plain)
  expect resolve(:chore("scrub", span, given: 0, is_idle: false), job.pid)
    == as_chore(Booking { ..plain, owner: job })
}

test "a claim that could never be dropped is refused" {
  expect resolve(:busy("film", :parent), shell.pid) fails Refusal { .. }
  expect resolve(
    each(Change.busy("film", :sender), :chore("scrub", span, given: 0, is_idle: false)),
    none,
  ) fails Refusal { .. }

  Machine.processes[job.pid] = ProcessInfo { name: "sh", parent: 10, memory: none }
  expect resolve(:busy("film", :sender), job.pid) fails Refusal { .. }
}

test "a window can be booked until its last second is over" {
  update = Update.book_window(Booking { name: "scrub", window: span.window() })
  expect apply(Ledger.new(), update, Moment.from_ms(120_999), Zone.new_utc()) succeeds
  expect apply(Ledger.new(), update, Moment.from_ms(121_000), Zone.new_utc()) fails Refusal { .. }
}

test "only the same process's chore stands in the way of another of its name" {
  first = Booking { name: "a", window: span.window(), owner: job }
  later = Booking { ..first, window: Span { from: 180, until: 240 }.window() }
  ledger = apply(Ledger.new(), as_chore(first), Moment.epoch(), Zone.new_utc())
  expect apply(copy ledger, as_chore(later), Moment.epoch(), Zone.new_utc()) fails Refusal { .. }

  heir = Owner { pid: job.pid, start_time: 300 }
  other = Booking { ..later, owner: each(some(shell), some(heir), none) }
  update = if other.owner is none { Update.book_window(other) } else { as_chore(other) }
  expect apply(ledger, update, Moment.epoch(), Zone.new_utc()).bookings == [first, other]
}

fn with_schedule(take ledger: Ledger, name: Name, days: Str = "daily") -> Ledger {
  recurrence = Recurrence.parse(days, "02:00", "05:00", is_throughout: false)
  apply(ledger, :schedule(name, recurrence), Moment.epoch(), Zone.new_utc())
}

test "there's room for 1,000 schedules, and a repeat or a replacement needs none" {
  var ledger = Ledger.new()
  for number in 0..1000 { ledger = with_schedule(ledger, "job{number}") }
  expect with_schedule(copy ledger, "extra") fails Refusal { .. }
  expect with_schedule(copy ledger, "job7") == ledger
  expect with_schedule(ledger, "job7", "sun").schedules.size == 1000
}

test "a take needs room for its claim, and its receipt goes when that claim does" {
  var ledger = with_schedule(Ledger.new(), "backup")
  _ = ledger.advance_schedules(Moment.epoch() + 2h, Zone.new_utc())
  update = resolve(:take_offer("backup", "key", is_idle: false), job.pid)
  var taken = apply(copy ledger, update, Moment.epoch(), Zone.new_utc())
  expect apply(copy taken, update, Moment.epoch(), Zone.new_utc()) == taken
  if each(true, false) {
    taken.release("backup", job.pid)
  } else {
    taken.drop_owners(Set.of([job]))
  }

  expect apply(taken, update, Moment.epoch(), Zone.new_utc()) fails Refusal { .. }

  for number in 0..10_000 { ledger.add_claim(Claim { name: "{number}", owner: shell }) }
  expect apply(ledger, update, Moment.epoch(), Zone.new_utc()) fails Refusal { .. }
}
