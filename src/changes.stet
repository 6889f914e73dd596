// Carries out the requests that edit the ledger.
import ./ledger { Booking, Claim, Ledger, Pid }
import ./processes
import ./protocol { Change, Refusal }

// The most claims, and the most windows, that clients may have between them.
const quota = 10_000

// Returns the ledger as the change leaves it, or fails with a Refusal.
pub fn apply(take ledger: Ledger, change: Change, sender: Pid?, now: Moment) -> Ledger {
  // What's accepted is in the ledger.
  claim if succeeds and change is :busy(name, _) { result.claims.any(held => held.name == name) }
  claim if succeeds and change is :wake(name, span) | :chore(name, span) {
    result.bookings.any(booking => booking.name == name and booking.window == span.window())
  }

  // Nothing leaves it, unless that's what was asked for.
  claim if succeeds {
    every held in (old ledger).claims {
      result.claims.has(held) or (change is :done(name, _) and name == held.name)
    }
  }

  claim if succeeds {
    every booking in (old ledger).bookings {
      result.bookings.has(booking) or change == :cancel(booking.name)
    }
  }

  match change {
    :busy(name, whose) => {
      if ledger.claims.size >= quota { fail Refusal { message: "there are too many claims" } }
      ledger.add_claim(Claim { name, owner: processes.owner(whose, sender) })
    }
    :done(name, whose) => {
      pid = processes.pid_of(whose, sender)
      if not ledger.has_claim(name, pid) {
        fail Refusal { message: "process {pid} has no claim named {name}" }
      }

      ledger.release(name, pid)
    }
    :wake(name, span) => book(edit ledger, Booking { name, window: span.window() }, now)
    :chore(name, span) => {
      owner = processes.owner(:sender, sender)
      book(edit ledger, Booking { name, window: span.window(), owner }, now)
    }
    :cancel(name) => {
      if not ledger.bookings.any(booking => booking.name == name) {
        fail Refusal { message: "no window named {name} is pending" }
      }

      ledger.cancel(name)
    }
  }

  ledger
}

fn book(edit ledger: Ledger, booking: Booking, now: Moment) {
  if booking.window.is_over(now) { fail Refusal { message: "the window is already over" } }
  if ledger.bookings.size >= quota { fail Refusal { message: "there are too many windows" } }
  ledger.book(booking)
}
