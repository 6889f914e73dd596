// Works out what a request that edits the ledger does to it, or why it's refused.
import zone { Zone }
import ./ledger { Booking, Claim, Ledger, Name, Pid, Receipt }
import ./processes
import ./protocol { Change, Idler, NoSuchClaim, Refusal, Whose }
import ./recurrence { Recurrence }
import ./schedule { Schedule }

// The most that clients may have between them.
const quota = 10_000  // of claims, and also of windows
const schedule_quota = 1000

// A change, once the process that it's for has been looked up.
pub type Update =
  | hold(Claim)
  | release(Name, Pid)
  | book_window(Booking)
  | book_chore(Booking, given: Moment, idler: Idler?)
  | schedule(Name, Recurrence)
  | take_offer(Receipt)
  | cancel(Name)

// Fails with a Refusal if the process can't be found or inspected.
pub fn resolve(change: Change, sender: Pid?) -> Update {
  claim if succeeds { is_asked_for(result, change, sender) }
  claim if fails { processes.owner failed _ or processes.pid_of failed _ }

  match change {
    :busy(name, whose) => :hold(Claim { name, owner: processes.owner(whose, sender) })
    :done(name, whose) => :release(name, processes.pid_of(whose, sender))
    :wake(name, span) => :book_window(Booking { name, window: span.window() })
    :chore(name, span, given, _) => {
      owner = processes.owner(:sender, sender)
      chore = Booking { name, window: span.window(), owner }
      :book_chore(chore, Moment.from_seconds(given), change.idler(owner.pid))
    }
    :schedule(name, recurrence) => :schedule(name, recurrence)

    // Once a `take` is carried out, its wait is over, so its sender is no idler.
    :take_offer(name, key, _) =>
      :take_offer(Receipt { held: Claim { name, owner: processes.owner(:sender, sender) }, key })
    :cancel(name) => :cancel(name)
  }
}

// The update has the request's name and times, and is for the process that the request means.
pub spec fn is_asked_for(update: Update, change: Change, sender: Pid?) -> Bool {
  match change {
    :busy(name, whose) => update is :hold(held)
      and held.name == name
      and processes.is_meant(held.owner.pid, whose, sender)
      and processes.was_running(held.owner)
    :done(name, whose) => update is :release(released, pid)
      and released == name
      and processes.is_meant(pid, whose, sender)
    :wake(name, span) => update is :book_window(booking)
      and booking.name == name
      and span.is_same_as(booking.window)
      and booking.owner is none
    :chore(name, span, second, is_idle) => update is :book_chore(booking, given, idler)
      and given.micros() == second * 1_000_000
      and booking.name == name
      and span.is_same_as(booking.window)
      and booking.owner is some(owner)
      and sender == owner.pid
      and processes.was_running(owner)
      and idler == if is_idle { some(Idler { name, pid: owner.pid }) } else { none }
    :schedule(name, recurrence) => update == :schedule(name, recurrence)
    :take_offer(name, key, _) => update is :take_offer(receipt)
      and receipt.held.name == name
      and receipt.key == key
      and sender == receipt.held.owner.pid
      and processes.was_running(receipt.held.owner)
    :cancel(name) => update == :cancel(name)
  }
}

// Returns the ledger as the update leaves it, or fails with a Refusal.
pub fn apply(take ledger: Ledger, update: Update, now: Moment, local: Zone) -> Ledger {
  claim if succeeds { is_updated(old ledger, update, result) }

  // A request is refused just if there's nothing for it to release, take or cancel, it would go
  // over a quota, its window is over, or it's for a chore whose name its process is using for
  // another.
  claim fails == is_refused(old ledger, update, now)
  claim if succeeds and is_within_quotas(old ledger) { is_within_quotas(result) }

  // `wait` only gives a name, so no chore is added that could be taken for another.
  claim if succeeds {
    every added in result.bookings {
      (old ledger).bookings.has(added)
        or every other in result.bookings { other == added or not are_namesakes(added, other) }
    }
  }

  match update {
    :hold(held) => hold(edit ledger, held)
    :release(name, pid) => {
      if not ledger.has_claim(name, pid) { fail Refusal { message: "{NoSuchClaim { name, pid }}" } }

      ledger.release(name, pid)
    }
    :book_window(booking) => book(edit ledger, booking, now)
    :book_chore(booking, given, idler) => {
      // It's judged by when it was given, so it loses nothing by waiting for a sleep to end.
      book(edit ledger, booking, given)

      // Being booked is what lets it wait, so the claim goes in the same change.
      if idler is some(waiting) { give_up(edit ledger, waiting) }
    }
    :schedule(name, recurrence) => if not ledger.has_schedule(name, recurrence) {
      if ledger.schedules.count(each => each.name != name) >= schedule_quota {
        fail Refusal { message: "there are too many schedules" }
      }

      ledger.put_schedule(Schedule.new(name, recurrence, now, local))
    }
    :take_offer(receipt) => take_offer(edit ledger, receipt)
    :cancel(name) => {
      if not ledger.bookings.any(booking => booking.name == name)
          and not ledger.schedules.any(each => each.name == name) {
        fail Refusal { message: "no window named {name} is pending" }
      }

      ledger.cancel(name)
    }
  }

  ledger
}

// `now` has what the update adds and all that `was` had, less what the update names for removal.
// It has nothing else. Claims, windows and receipts are compared whole, with their owners.
pub spec fn is_updated(was: Ledger, update: Update, now: Ledger) -> Bool {
  (every held: Claim {
    now.claims.has(held)
      == (update == :hold(held)
        or (update is :take_offer(receipt) and receipt.held == held)
        or (was.claims.has(held) and not update.releases(held)))
  })
    and (every booking: Booking {
      now.bookings.has(booking)
        == (update.books(booking)
          or (was.bookings.has(booking) and update != :cancel(booking.name)))
    })
    and are_schedules_updated(was, update, now)
    and every receipt: Receipt {
      now.receipts.has(receipt)
        == (update == :take_offer(receipt)
          or (was.receipts.has(receipt)
            and not update.releases(receipt.held)
            and not (update is :take_offer(later) and later.held == receipt.held)))
    }
}

pub spec fn Update.books(self, booking: Booking) -> Bool {
  self == :book_window(booking) or (self is :book_chore(chore, _, _) and chore == booking)
}

pub spec fn Update.releases(self, held: Claim) -> Bool {
  self == :release(held.name, held.owner.pid)
    or (self is :book_chore(_, _, idler) and idler == idler_of(held))
}

// The idler that would give up this claim.
pub spec fn idler_of(held: Claim) -> Idler { Idler { name: held.name, pid: held.owner.pid } }

// An exact repeat changes nothing, and any other schedule starts afresh as the only one of its
// name.
spec fn are_schedules_updated(was: Ledger, update: Update, now: Ledger) -> Bool {
  match update {
    :schedule(name, recurrence) if not was.has_schedule(name, recurrence) => now.schedules.last()
        is some(added)
      and added.name == name
      and added.recurrence == recurrence
      and added.progress is :unopened(_)
      and not added.is_on_offer
      and now.schedules == was.schedules.filter(each => each.name != name) + [added]
    :take_offer(receipt) if not was.receipts.has(receipt) => now.schedules.size
        == was.schedules.size
      and every i in 0..was.schedules.size {
        had = was.schedules[i]
        now.schedules[i]
          == Schedule { ..had, is_on_offer: had.is_on_offer and had.name != receipt.held.name }
      }
    :cancel(name) => now.schedules == was.schedules.filter(each => each.name != name)
    else => now.schedules == was.schedules
  }
}

spec fn is_refused(ledger: Ledger, update: Update, now: Moment) -> Bool {
  match update {
    :hold(held) => are_claims_full(ledger) and not ledger.claims.has(held)
    :release(name, pid) => not any held in ledger.claims {
      held.name == name and held.owner.pid == pid
    }
    :book_window(booking) => is_booking_refused(ledger, booking, now)
    :book_chore(booking, given, _) => is_booking_refused(ledger, booking, given)
    :schedule(name, recurrence) => not ledger.has_schedule(name, recurrence)
      and ledger.schedules.count(each => each.name != name) >= 1000
    :take_offer(receipt) => (are_claims_full(ledger) and not ledger.claims.has(receipt.held))
      or not (ledger.receipts.has(receipt)
        or any each in ledger.schedules { each.name == receipt.held.name and each.is_on_offer })
    :cancel(name) => (every booking in ledger.bookings { booking.name != name })
      and every each in ledger.schedules { each.name != name }
  }
}

spec fn is_booking_refused(ledger: Ledger, booking: Booking, date: Moment) -> Bool {
  date.micros() - booking.window.until.micros() >= 1_000_000
    or (not ledger.bookings.has(booking)
      and (ledger.bookings.size >= 10_000
        or (booking.owner is not none and are_claims_full(ledger))
        or any other in ledger.bookings { are_namesakes(booking, other) }))
}

spec fn are_claims_full(ledger: Ledger) -> Bool { ledger.claims_to_be() >= 10_000 }

// They're chores of one process, with one name.
spec fn are_namesakes(a: Booking, b: Booking) -> Bool {
  a.owner is not none and a.owner == b.owner and a.name == b.name
}

spec fn is_within_quotas(ledger: Ledger) -> Bool {
  ledger.claims_to_be() <= 10_000
    and ledger.bookings.size <= 10_000
    and ledger.schedules.size <= 1000
}

fn hold(edit ledger: Ledger, held: Claim) {
  if ledger.claims.has(held) { return }
  check_room_for_claim(ledger)
  ledger.add_claim(held)
}

pub fn give_up(edit ledger: Ledger, idler: Idler) { ledger.release(idler.name, idler.pid) }

// The offer goes and the claim comes in one change, so there's no sleep or restart between them.
fn take_offer(edit ledger: Ledger, receipt: Receipt) {
  name = receipt.held.name
  if not ledger.receipts.has(receipt) {
    if not ledger.schedules.any(each => each.name == name and each.is_on_offer) {
      fail Refusal { message: "no schedule named {name} has an occurrence to take" }
    }

    ledger.use_up_offer(name)
  }

  hold(edit ledger, receipt.held)
  ledger.put_receipt(receipt)
}

fn book(edit ledger: Ledger, booking: Booking, date: Moment) {
  if booking.window.is_over(date) { fail Refusal { message: "the window is already over" } }
  if ledger.bookings.has(booking) { return }
  if booking.owner is some(owner) and ledger.has_chore(booking.name, owner) {
    fail Refusal { message: "this process already has a chore named {booking.name}" }
  }

  if ledger.bookings.size >= quota { fail Refusal { message: "there are too many windows" } }

  // A chore can't be refused its claim when it's due, so it takes up that room now.
  if booking.owner is not none { check_room_for_claim(ledger) }
  ledger.book(booking)
}

fn check_room_for_claim(ledger: Ledger) {
  if ledger.claims_to_be() >= quota { fail Refusal { message: "there are too many claims" } }
}
