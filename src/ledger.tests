import ./helpers { hour }

const ann = Owner { pid: 10, start_time: 1 }
const bob = Owner { pid: 11, start_time: 1 }

fn booking(name: Name, from: Int, until: Int, owner: Owner? = none) -> Booking {
  Booking { name, window: Window { from: hour(from), until: hour(until) }, owner }
}

test "a name is one printable word" {
  expect is_name(each("backup", "fotos/año", "x".repeat(200)))
  expect not is_name(each("", "a b", "a\n", "a\u{1b}", "x".repeat(201)))
}

test "a claim that's made twice is released once, and only for its own process" {
  var ledger = Ledger.new()
  for owner in [ann, ann, bob] { ledger.add_claim(Claim { name: "backup", owner }) }
  ledger.release("backup", ann.pid)
  expect ledger.claims == [Claim { name: "backup", owner: bob }]
}

test "windows may share a name, and are canceled together" {
  var ledger = Ledger.new()
  for from in [1, 1, 25] { ledger.book(booking("backup", from, from + 1)) }
  ledger.book(booking("scrub", 5, 6))
  expect ledger.bookings.size == 3 and ledger.wakings() == [hour(1), hour(5), hour(25)]
  ledger.cancel("backup")
  expect ledger.wakings() == [hour(5)]
}

test "a death drops a process's claims and chores, and not those of the next with its ID" {
  heir = Owner { pid: ann.pid, start_time: 2 }
  var ledger = Ledger.new()
  for owner in [ann, heir] { ledger.add_claim(Claim { name: "backup", owner }) }
  ledger.book(booking("scrub", 1, 2, bob))
  ledger.book(booking("record", 1, 2))
  expect ledger.owners() == Set.of([ann, heir, bob])

  ledger.drop_owners(Set.of([ann, bob]))
  expect ledger.owners() == Set.of([heir]) and ledger.bookings == [booking("record", 1, 2)]
}

test "open and missed windows are served, and a chore becomes a claim" {
  var ledger = Ledger.new()
  ledger.book(booking("missed", 1, 2))
  ledger.book(booking("scrub", 3, 9, ann))
  ledger.book(booking("later", 4, 5, bob))
  expect ledger.serve_due(hour(3)).map(due => "{due.name}") == ["missed", "scrub"]
  expect ledger.claims == [Claim { name: "scrub", owner: ann }] and ledger.wakings() == [hour(4)]
}
