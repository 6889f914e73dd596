// Holds the daemon's ledger, makes every change to it, and keeps it saved. It knows nothing of
// clients' connections or of the daemon's phase.
part keeper_rules

import zone { Zone }
import ./changes { Update, idler_of }
import ./ledger { Booking, Claim, Ledger, Name, NamedWindow, Pid }
import ./processes
import ./protocol { Change, Idler }
import ./recurrence { Recurrence }
import ./store { Store }

// The least time between two checks of every owner, however many requests come.
const death_check_interval = 500ms

pub type Keeper {
  pub readonly ledger: Ledger,
  pub readonly store: Store,
  zone: Zone,  // The schedules' days and times are in this one.
  next_death_check: MonotonicTime = MonotonicTime.distant_past(),
}
  // The disk holds the ledger, unless the store says that it's unsaved.
  claim @store.accounts_for(@ledger)

// A change was refused because the disk failed.
pub data CannotSave { reason: Text }

// The windows that were found to have opened, and the date at which they were.
pub data Openings { windows: List<NamedWindow>, date: Moment }

pub fn Keeper.load(state: Path, local: Zone) -> Keeper {
  claim if succeeds { last Store.load returned loaded and loaded == result.ledger }

  var saved = Store.open(state)
  ledger = saved.load()
  Keeper { ledger, store: saved, zone: local }
}

pub fn Keeper.retry_save(edit self) {
  claim @ledger == old @ledger

  @store.retry(@ledger)
}

// A window or a schedule is only booked or canceled once that's saved. A claim, a release or a
// `take` takes effect anyway.
pub fn Keeper.make_change(edit self, change: Change, sender: Pid?) -> Update {
  claim if succeeds { changes.is_asked_for(result, change, sender) }
  claim if succeeds {
    changes.is_updated(old @ledger, result, @ledger)
  } else {
    @ledger == old @ledger
  }

  claim if succeeds and change is :wake(_, _) | :chore(_, _, _, _) | :schedule(_, _) | :cancel(_) {
    last Store.save(_, saved) returned _ and saved == @ledger
  }

  claim if succeeds { Store.save(ledger: @ledger) called }

  // It's only refused for its process, by the ledger's rules, or by the disk.
  claim if fails {
    changes.resolve failed _ or changes.apply failed _ or Store.save failed _
  }

  // No disk can keep a program from saying that it's busy or done, or from taking an occurrence.
  claim if fails and change is :busy(_, _) | :done(_, _) | :take_offer(_, _, _) {
    changes.resolve failed _ or changes.apply failed _
  }

  // The failure says whether the disk was to blame.
  claim (fails CannotSave { .. }) == (fails and Store.save failed _)

  // The update is applied to the daemon's own ledger, by the latest reading of the date.
  claim before changes.apply(ledger, update, date, _) {
    ledger == old @ledger and last changes.resolve returned update and last Clock.now returned date
  }

  update = changes.resolve(change, sender)
  changed = changes.apply(copy @ledger, update, Clock.now(), @zone)
  match update {
    :hold(_) | :release(_, _) | :take_offer(_) => @store.save_when_possible(changed)
    :book_window(_) | :book_chore(_, _, _) | :schedule(_, _) | :cancel(_) => {
      @store.save_or_undo(@ledger, changed) catch e { fail CannotSave { reason: "{e}" } }
    }
  }

  @ledger = changed
  update
}

pub fn Keeper.give_up_claims(edit self, idlers: [Idler]) {
  claim keeps(old @ledger, @ledger)

  // Their claims go, and nothing else does.
  claim @ledger.bookings == old @ledger.bookings and @ledger.schedules == old @ledger.schedules
  claim every held: Claim {
    @ledger.claims.has(held) == ((old @ledger).claims.has(held) and not idlers.has(idler_of(held)))
  }

  for idler in idlers { @give_up(idler) }
}

fn Keeper.give_up(edit self, idler: Idler) {
  if not @ledger.has_claim(idler.name, idler.pid) { return }
  changes.give_up(edit @ledger, idler)
  @store.save_when_possible(@ledger)
}

pub fn Keeper.drop_dead(edit self) {
  claim keeps(old @ledger, @ledger)

  // Unless it's too soon to check again, every claim and chore that's left has a live owner.
  claim (any Clock.monotonic returned now { now < old @next_death_check })
    or has_live_owners(@ledger)
  claim @next_death_check == old @next_death_check
    or any Clock.monotonic returned now { @next_death_check <= now + 500ms }

  now = Clock.monotonic()
  if now < @next_death_check { return }
  @next_death_check = now + death_check_interval

  dead = processes.dead_among(@ledger.owners())
  if dead.is_empty() { return }
  @ledger.drop_owners(dead)
  @store.save_when_possible(@ledger)
}

pub fn Keeper.serve_due(edit self) -> Openings {
  claim keeps(old @ledger, @ledger)
  claim any Clock.now returned date {
    every booking in @ledger.bookings { date < booking.window.from }
  }

  now = Clock.now()
  due = @ledger.serve_due(now)
  if not due.is_empty() { @store.save_when_possible(@ledger) }
  Openings { windows: due.map(booking => NamedWindow.booking(booking)), date: now }
}

pub fn Keeper.advance_schedules(edit self) -> Openings {
  claim keeps(old @ledger, @ledger)
  claim Ledger.advance_schedules called
  claim before Ledger.advance_schedules(_, date, _) { last Clock.now returned date }

  now = Clock.now()
  before = copy @ledger.schedules
  windows = @ledger.advance_schedules(now, @zone)
  if @ledger.schedules != before { @store.save_when_possible(@ledger) }
  Openings { windows, date: now }
}
