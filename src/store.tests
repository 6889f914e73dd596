import system { FakeDisk }
import ./ledger { Claim, Owner, Receipt }
import ./protocol { Span }
import ./schedule { Schedule }

const boot_id_file = "/proc/sys/kernel/random/boot_id"

with Fs, Disk, FileInfo, FileControl = FakeDisk.new()

fn open_in_boot(boot_id: Str) -> Store {
  Fs.files[boot_id_file] = copy boot_id.bytes
  Store.open("state")
}

fn save_in_boot(boot_id: Str, ledger: Ledger) {
  var store = open_in_boot(boot_id)
  store.save(ledger)
}

test "a restart loads what was saved, and a reboot just its plain windows and schedules" (
  claims: List<Claim>,
  windows: List<(ledger.Name, Span, Owner?)>,
  schedules: List<Schedule>,
) {
  var saved = Ledger.new()
  for held in claims { saved.add_claim(held) }
  for (name, span, owner) in windows { saved.book(Booking { name, window: span.window(), owner }) }
  for added in schedules { saved.put_schedule(added) }
  for held in claims { saved.put_receipt(Receipt { held, key: "key" }) }
  save_in_boot("first", saved)
  expect open_in_boot("first").load() == saved

  rebooted = open_in_boot("second").load()
  expect rebooted.claims == [] and rebooted.receipts == [] and rebooted.schedules == saved.schedules
  expect rebooted.bookings == saved.bookings.filter(booking => booking.owner is none)
}
