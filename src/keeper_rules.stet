// The terms of the claims that nothing is forgotten. Each is about the calls made so far.
part of keeper

spec fn has_live_owners(ledger: Ledger) -> Bool {
  (every held in ledger.claims { processes.is_dead(held.owner) returned false })
    and every booking in ledger.bookings {
      booking.owner is none
        or (booking.owner is some(owner) and processes.is_dead(owner) returned false)
    }
}

// A claim only goes if its process releases it or gives it up, or is found dead.
spec fn keeps_claim(ledger: Ledger, held: Claim) -> Bool {
  ledger.claims.has(held)
    or (any Keeper.make_change returned update { update.releases(held) })
    or Keeper.give_up(idler: idler_of(held)) returned _
    or processes.is_dead(held.owner) returned true
}

// A window only goes if it's canceled or has opened. A chore also goes if its process is found
// dead, and otherwise becomes that process's claim as it opens.
spec fn keeps_booking(ledger: Ledger, booking: Booking) -> Bool {
  ledger.bookings.has(booking)
    or Keeper.make_change returned :cancel(booking.name)
    or if booking.owner is some(owner) {
      processes.is_dead(owner) returned true
        or (has_opened(booking) and keeps_claim(ledger, Claim { name: booking.name, owner }))
    } else {
      has_opened(booking)
    }
}

spec fn has_opened(booking: Booking) -> Bool {
  any Clock.now returned date { date >= booking.window.from }
}

// A schedule only goes if it's canceled, or a different one replaces it.
spec fn keeps_schedule(ledger: Ledger, name: Name, recurrence: Recurrence) -> Bool {
  ledger.has_schedule(name, recurrence) or is_withdrawn(name, recurrence)
}

// An offer only goes with its schedule, or if it's taken.
spec fn keeps_offer(ledger: Ledger, name: Name, recurrence: Recurrence) -> Bool {
  (any each in ledger.schedules {
    each.name == name and each.recurrence == recurrence and each.is_on_offer
  })
    or is_withdrawn(name, recurrence)
    or any Keeper.make_change returned :take_offer(receipt) { receipt.held.name == name }
}

spec fn is_withdrawn(name: Name, recurrence: Recurrence) -> Bool {
  Keeper.make_change returned :cancel(name)
    or any Keeper.make_change returned :schedule(booked, other) {
      booked == name and other != recurrence
    }
}

// `now` has all that `was` had, apart from what has had a reason to go.
pub spec fn keeps(was: Ledger, now: Ledger) -> Bool {
  (every held in was.claims { keeps_claim(now, held) })
    and (every booking in was.bookings { keeps_booking(now, booking) })
    and every each in was.schedules {
      keeps_schedule(now, each.name, each.recurrence)
        and (not each.is_on_offer or keeps_offer(now, each.name, each.recurrence))
    }
}

// Only what happened after a change was accepted can excuse its loss.
pub spec fn keeps_accepted(ledger: Ledger) -> Bool {
  (after Keeper.make_change returned :hold(held) { keeps_claim(ledger, held) })
    and (after Keeper.make_change returned :take_offer(receipt) {
      keeps_claim(ledger, receipt.held)
    })
    and (after Keeper.make_change returned :book_window(booking) { keeps_booking(ledger, booking) })
    and (after Keeper.make_change returned :book_chore(chore, _, _) {
      keeps_booking(ledger, chore)
    })
    and after Keeper.make_change returned :schedule(name, recurrence) {
      keeps_schedule(ledger, name, recurrence)
    }
}
