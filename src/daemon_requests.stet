// What becomes of a request. `route` sends each to one step of a turn, which is the only one that
// can answer it `ok`. One that's still unanswered as the turn ends waits for the next, unless
// `Callers.trim` refuses it.
part of daemon

// The steps, in the order that a turn takes them. The first two can change the ledger, so they're
// left out while the sleep command runs. Meanwhile, `refuse_objections` takes their place.
type Route =
  // `carry_out_orders` answers or refuses each of these at once, oldest first.
  | order(Order)
  // `hand_out_offers` comes once any occurrence that's due has opened. A `take` waits there for an
  // offer, unless an order cancels its schedule first.
  | offer(name: Name, key: Name, is_idle: Bool)
  // `answer_questions` comes after the daemon's decision, so that its answers are up to date.
  | question(Question)

type Order = change(Change) | object(Name)
type Question = status | watch | wait(Name)

fn route(request: Request) -> Route {
  match request {
    :change(:take_offer(name, key, is_idle)) => :offer(name, key, is_idle)
    :change(change) => :order(:change(change))
    :object(name) => :order(:object(name))
    :status => :question(:status)
    :watch => :question(:watch)
    :wait(name) => :question(:wait(name))
  }
}

fn Daemon.carry_out_orders(edit self) {
  proved require @phase is not :sleeping(_)
  claim at_most_puts_off_sleep(old @phase, @phase)
  claim keeps(old @keeper.ledger, @keeper.ledger) and keeps_accepted(@keeper.ledger)

  // No order is passed over, and an objection calls off the warning.
  claim every call in old @callers.calls { was_tried(call) }
  claim @phase is :awake(_) or Daemon.stay_up never called

  calls = copy @callers.calls
  for at, call in calls {
    // The prover can find this for itself, but takes longer.
    invariant every earlier in (old @callers.calls)[..at] { was_tried(earlier) }

    // A later request in the same turn only undoes an earlier one by naming it.
    invariant keeps(old @keeper.ledger, @keeper.ledger) and keeps_accepted(@keeper.ledger)

    :order(order) = route(call.request) else continue
    match order {
      :change(change) => if @try_change(call, change) and change is :cancel(name) {
        refuse_takes(edit @callers, name, calls[..at])
      }
      :object(name) => {
        @stay_up(:objection(name))
        @callers.answer(call)
      }
    }
  }
}

// This can't be left to `hand_out_offers`, since the name may be booked again in the same turn.
fn refuse_takes(edit callers: Callers, canceled: Name, calls: [Call]) {
  for call in calls {
    if call.request is :change(:take_offer(name, _, _)) and name == canceled {
      callers.refuse(call.id, "the schedule {name} was canceled")
    }
  }
}

// Gives each offer to the client that has waited longest for it, and leaves the others unanswered.
fn Daemon.hand_out_offers(edit self) {
  proved require @phase is not :sleeping(_)
  claim at_most_puts_off_sleep(old @phase, @phase)
  claim keeps(old @keeper.ledger, @keeper.ledger) and keeps_accepted(@keeper.ledger)

  var with_no_offer = @keeper.ledger.names_with_no_offer()
  receipts = @keeper.ledger.receipt_keys()
  for call in copy @callers.calls {
    invariant keeps(old @keeper.ledger, @keeper.ledger) and keeps_accepted(@keeper.ledger)

    :offer(name, key, is_idle) = route(call.request) else continue
    is_repeat = call.sender is some(pid) and receipts.has((name, pid, key))
    if (with_no_offer.has(name) and not is_repeat) or @callers.has_hung_up(call.id) { continue }

    if @try_change(call, :take_offer(name, key, is_idle)) and not is_repeat {
      with_no_offer.add(name)
    }
  }
}

// Makes the call's change and answers it, or else refuses it and returns false.
fn Daemon.try_change(edit self, call: Call, change: Change) -> Bool {
  proved require call.request == :change(change)
  proved require @phase is not :sleeping(_)
  claim at_most_puts_off_sleep(old @phase, @phase)
  claim keeps(old @keeper.ledger, @keeper.ledger) and keeps_accepted(@keeper.ledger)
  claim Keeper.make_change(change: change, sender: call.sender) called
  claim result == (Keeper.make_change returned _)

  // A change that's refused for the disk calls off the warning, and no other puts off the sleep.
  claim Daemon.stay_up called == (not result and Store.save failed _)
  claim @phase is :awake(_) or Daemon.stay_up never called

  _ = @keeper.make_change(change, call.sender) catch e {
    match e {
      Refusal(refusal) => @callers.refuse(call.id, refusal.message)
      CannotSave(failure) => {
        // Somebody wants the machine, and may try again.
        @stay_up(:save_failed)
        @callers.refuse(call.id, "the daemon can't save: {failure.reason}")
      }
    }

    return false
  }

  @callers.answer(call)
  true
}

fn refuse_objections(edit callers: Callers) {
  for call in callers.calls.filter(it => it.request is :object(_)) {
    callers.refuse(call.id, "it's too late, as the machine is going to sleep")
  }
}

fn Daemon.answer_questions(edit self) {
  // It only reports, and never says `ok` to a request that asks for more.
  claim @phase == old @phase and @keeper.ledger == old @keeper.ledger
  claim before Callers.answer(_, call, _) { call.request is :status | :wait(_) }

  // A chore is only told to start once its process holds the claim.
  claim before Callers.answer(_, call, _) {
    if call.request is :wait(name) {
      any held in (old @keeper.ledger).claims {
        held.name == name and call.sender == held.owner.pid
      }
    }
  }

  // `status` has an `unsaved` line whenever the store has one to give.
  claim before Reporter.status(_, _, ledger, unsaved) {
    ledger == old @keeper.ledger and unsaved == old @keeper.store.unsaved
  }

  chores = @keeper.ledger.chores()
  for call in copy @callers.calls {
    :question(question) = route(call.request) else continue
    match question {
      :status =>
        @callers.answer(call, @reporter.status(@phase, @keeper.ledger, @keeper.store.unsaved))
      :watch => @callers.subscribe(call.id, @reporter.phase(@phase))
      :wait(name) => @answer_wait(call, name, chores)
    }
  }
}

// Leaves the call unanswered for as long as the sender's chore is pending.
fn Daemon.answer_wait(edit self, call: Call, name: Name, chores: Set<(Name, Pid)>) {
  if call.sender is some(pid) {
    if chores.has((name, pid)) { return }
    if @keeper.ledger.has_claim(name, pid) { return @callers.answer(call) }
  }

  @callers.refuse(call.id, "the chore {name} was canceled, or never booked")
}
