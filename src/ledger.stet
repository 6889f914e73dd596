// What the clients have asked for: who is busy, which windows are pending, and what repeats.
import json { Json }
import zone { Zone }
import ./plan { Window }
import ./recurrence { Recurrence }
import ./schedule { Schedule }

pub type Name = Text where is_name(it), "must be one word of at most 200 bytes"
pub type Pid = Int where 1 <= it <= 0x7fff_ffff

// One process. Its start time tells it from a later one that's given the same ID.
pub data Owner { pid: Pid, start_time: Int }

// The machine has to stay awake until this is released or given up, or its owner dies.
pub data Claim { name: Name, owner: Owner }

// A window that a client has booked for one time. With no owner, it's a plain window. With one,
// it's a chore, and becomes that owner's claim when it's due.
pub data Booking { name: Name, window: Window, owner: Owner? = none }

// Any of the things that the machine is woken for, as it's listed or announced.
pub type NamedWindow = booking(Booking) | occurrence(Name, Window)

// Records which request took an occurrence, for as long as the claim that it made is held. If its
// answer is lost in a restart, the key tells a repeat of it from a request for the next occurrence.
pub data Receipt { held: Claim, key: Name }

pub type Ledger {
  pub readonly claims: List<Claim> = [],
  pub readonly bookings: List<Booking> = [],
  pub readonly schedules: List<Schedule> = [],
  pub readonly receipts: List<Receipt> = [],
}

pub Ledger is Json

fn is_name(text: Str) -> Bool {
  1 <= text.size <= 200
    and text.char_list().all(c => not c.is_space() and not c.is_unsafe_to_print())
}

pub fn NamedWindow.name(self) -> read Name {
  match self {
    :booking(booking) => booking.name
    :occurrence(name, _) => name
  }
}

pub fn NamedWindow.window(self) -> Window {
  match self {
    :booking(booking) => booking.window
    :occurrence(_, window) => window
  }
}

pub fn Ledger.new() -> Ledger { Ledger {} }

pub fn Ledger.add_claim(edit self, added: Claim) {
  claim every held: Claim {
    @claims.has(held) == (held == added or (old @claims).has(held))
  }

  claim @bookings == old @bookings

  @claims.push_unique(added)
}

pub fn Ledger.has_claim(self, name: Str, pid: Pid) -> Bool {
  @claims.any(held => held.name == name and held.owner.pid == pid)
}

pub fn Ledger.release(edit self, name: Str, pid: Pid) {
  // Another process's claim stays, even if it has the same name.
  claim every held: Claim {
    @claims.has(held) == ((old @claims).has(held) and (held.name != name or held.owner.pid != pid))
  }

  claim @bookings == old @bookings

  @claims.retain(held => held.name != name or held.owner.pid != pid)
  @receipts.retain(receipt => receipt.held.name != name or receipt.held.owner.pid != pid)
}

pub fn Ledger.book(edit self, added: Booking) {
  claim every booking: Booking {
    @bookings.has(booking) == (booking == added or (old @bookings).has(booking))
  }

  claim @claims == old @claims

  @bookings.push_unique(added)
}

pub fn Ledger.has_chore(self, name: Str, owner: Owner) -> Bool {
  @bookings.any(booking => booking.name == name and booking.owner == owner)
}

// The name and process of each pending chore.
pub fn Ledger.chores(self) -> Set<(Name, Pid)> {
  Set.of(@bookings.filter_map(booking => booking.owner.map(owner => (booking.name, owner.pid))))
}

// How many claims there would be at most, if every pending chore were due.
pub fn Ledger.claims_to_be(self) -> Int {
  claim result == @claims.size + @bookings.filter_map(booking => booking.owner).size

  @claims.size + @bookings.count(booking => booking.owner is not none)
}

pub fn Ledger.cancel(edit self, name: Str) {
  claim every booking: Booking {
    @bookings.has(booking) == ((old @bookings).has(booking) and booking.name != name)
  }

  claim @claims == old @claims
  claim @schedules == (old @schedules).filter(each => each.name != name)

  @bookings.retain(booking => booking.name != name)
  @schedules.retain(each => each.name != name)
}

pub fn Ledger.has_schedule(self, name: Str, recurrence: Recurrence) -> Bool {
  @schedules.any(each => each.name == name and each.recurrence == recurrence)
}

// Replaces any schedule of its name.
pub fn Ledger.put_schedule(edit self, added: Schedule) {
  @schedules.retain(each => each.name != added.name)
  @schedules.push(added)
}

pub fn Ledger.use_up_offer(edit self, name: Str) {
  @schedules = @schedules.map(each => if each.name == name {
    Schedule { ..each, is_on_offer: false }
  } else {
    each
  })
}

// Replaces any earlier receipt for the same claim.
pub fn Ledger.put_receipt(edit self, added: Receipt) {
  @receipts.retain(receipt => receipt.held != added.held)
  @receipts.push(added)
}

pub fn Ledger.names_with_no_offer(self) -> Set<Name> {
  Set.of(@schedules.filter(each => not each.is_on_offer).map(each => each.name))
}

// The name, process and key of each receipt.
pub fn Ledger.receipt_keys(self) -> Set<(Name, Pid, Name)> {
  Set.of(@receipts.map(receipt => (receipt.held.name, receipt.held.owner.pid, receipt.key)))
}

pub fn Ledger.owners(self) -> Set<Owner> {
  claim every held in @claims { result.has(held.owner) }
  claim every booking in @bookings {
    if booking.owner is some(owner) { result.has(owner) }
  }

  Set.of(@claims.map(held => held.owner) + @bookings.filter_map(booking => booking.owner))
}

pub fn Ledger.drop_owners(edit self, dead: Set<Owner>) {
  // All that the dead had goes, and nothing else does.
  claim @schedules == old @schedules
  claim every held: Claim {
    @claims.has(held) == ((old @claims).has(held) and not dead.has(held.owner))
  }

  claim every booking: Booking {
    @bookings.has(booking)
      == ((old @bookings).has(booking) and not (booking.owner is some(owner) and dead.has(owner)))
  }

  @claims.retain(held => not dead.has(held.owner))
  @receipts.retain(receipt => not dead.has(receipt.held.owner))
  @bookings.retain(booking => not (booking.owner is some(owner) and dead.has(owner)))
}

// The machine is awake at `now`, so this serves every window that has opened, and returns them.
pub fn Ledger.serve_due(edit self, now: Moment) -> List<Booking> {
  claim result == (old @bookings).filter(booking => booking.window.from <= now)
  claim @bookings == (old @bookings).filter(booking => booking.window.from > now)

  // There's no moment between a chore's window and its claim in which the machine could sleep.
  claim every booking in result {
    if booking.owner is some(owner) { @claims.has(Claim { name: booking.name, owner }) }
  }

  claim every held in old @claims { @claims.has(held) }
  claim if result.size == 0 { self == old self }
  claim @schedules == old @schedules

  // It makes no other claim, so it keeps to the quota.
  claim every held in @claims {
    (old @claims).has(held)
      or any booking in result { booking.name == held.name and booking.owner == held.owner }
  }

  claim @claims_to_be() <= (old self).claims_to_be()

  due = @bookings.filter(booking => booking.window.from <= now)
  @bookings.retain(booking => booking.window.from > now)

  // Each chore is either due or still pending.
  prove (old @bookings).count(each => each.owner is not none)
    == due.count(each => each.owner is not none) + @bookings.count(each => each.owner is not none)

  for at, booking in due {
    invariant @claims.size <= (old @claims).size + due[..at].count(each => each.owner is not none)

    if booking.owner is some(owner) { @claims.push_unique(Claim { name: booking.name, owner }) }
  }

  due
}

// Brings each schedule up to `now`, and returns the occurrences that have opened.
pub fn Ledger.advance_schedules(edit self, now: Moment, local: Zone) -> List<NamedWindow> {
  // No day's occurrence is offered a second time, or after a later one.
  claim @schedules.size == (old @schedules).size and every i in 0..@schedules.size {
    @schedules[i].offers_nothing_twice((old @schedules)[i], now)
  }

  var opened = List<NamedWindow>()
  for edit each in @schedules {
    if each.advance(now, local) is some(window) { opened.push(:occurrence(each.name, window)) }
  }

  opened
}

// The plan that the daemon sleeps by, and that `status` prints.
pub fn Ledger.wakings(self) -> List<Moment> {
  // Every pending window has a waking in it, and no other plan does that with fewer.
  claim @is_served_by(result)
  claim every other: List<Moment> {
    if @is_served_by(other) { result.size <= other.size }
  }

  claim every waking in result { result[0] <= waking }
  claim if result.first() is some(first) { @is_first_waking(first) } else { @is_nothing_pending() }

  plan.wakings(
    @bookings.map(booking => booking.window) + @schedules.map(each => each.window_to_plan())
  )
}

pub spec fn Ledger.is_nothing_pending(self) -> Bool { @bookings.size == 0 and @schedules.size == 0 }

pub spec fn Ledger.is_served_by(self, wakings: [Moment]) -> Bool {
  (every booking in @bookings {
    any waking in wakings { booking.window.from <= waking <= booking.window.until }
  })
    and every each in @schedules {
      any waking in wakings { each.next.window.from <= waking <= each.deadline() }
    }
}

pub spec fn Ledger.is_first_waking(self, moment: Moment) -> Bool {
  plan.is_first_waking(
    moment,
    @bookings.map(booking => booking.window) + @schedules.map(each => each.window_to_plan()),
  )
}
