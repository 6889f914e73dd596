// Keeps the ledger in a file for a restart to load, and says when the file may be out of date.
import file_details
import io
import json { Json }
import ./ledger { Booking, Ledger }

// A process's ID and start time only identify it within one boot.
data Saved { boot_id: Text, ledger: Ledger }

Saved is Json { is_saved = true }

// What's written reads back the same.
claim every saved: Saved { json.decode_saved<Saved>(json.encode(saved)) == saved }

// How long after a failed save the next is tried.
const retry_interval = 1s

pub type Store {
  file: Path,
  previous: Path,  // A second name for the file as it was, so that a save can be undone.
  boot_id: Text,
  lock: io.Lock,
  pub readonly unsaved: Unsaved? = none,

  // What was last saved or read, or none if a failed save has left that in doubt.
  on_disk: ProofOnly<Ledger?> = proof_only(none),
}

// The file may not hold the daemon's ledger.
pub data Unsaved { reason: Text, next_try: MonotonicTime }

// The daemon won't start on such a file, since it could then sleep through what the file held.
pub data Damaged { message: Text }

Damaged is Shown {
  fn text(self) -> Text { @message }
}

// Fails if another daemon is using the folder.
pub fn Store.open(folder: Path) -> Store {
  io.make_folders(folder)
  Store {
    lock: io.lock("{folder}/lock", 0s),
    file: "{folder}/ledger.json",
    previous: "{folder}/ledger.json.previous",
    boot_id: io.read_text("/proc/sys/kernel/random/boot_id").trim(),
  }
}

// A restart would load this ledger, or else `unsaved` says why it may not.
pub spec fn Store.accounts_for(self, ledger: Ledger) -> Bool {
  @unsaved is not none or @on_disk == ledger
}

pub fn Store.load(edit self) -> Ledger {
  claim if succeeds { last Store.read returned result and @accounts_for(result) }

  ledger = @read()
  @on_disk = proof_only(some(ledger))
  ledger
}

fn Store.read(self) -> Ledger {
  // Only a missing file counts as empty. Within one boot, the ledger is just as it was read. After
  // a reboot, it has the plain windows and the schedules, and nothing else.
  claim before io.read(path, _) { path == @file }
  claim before json.decode_saved<Saved>(source) {
    last io.read returned contents and source == contents
  }

  claim if succeeds {
    (io.read failed io.Error { reason: :missing, .. } and result == Ledger.new())
      or any json.decode_saved<Saved> returned saved {
        if saved.boot_id == @boot_id {
          result == saved.ledger
        } else {
          is_rebooted(saved.ledger, result)
        }
      }
  }

  contents = io.read(@file) catch io.Error { reason: :missing, .. } { return Ledger.new() }
  var saved = json.decode_saved<Saved>(contents) catch e {
    fail Damaged { message: "{@file.display()} is damaged: {e}" }
  }

  if saved.boot_id != @boot_id { saved.ledger.drop_owners(saved.ledger.owners()) }
  saved.ledger
}

spec fn is_rebooted(was: Ledger, now: Ledger) -> Bool {
  now.claims.size == 0 and now.schedules == was.schedules and every booking: Booking {
    now.bookings.has(booking) == (was.bookings.has(booking) and booking.owner is none)
  }
}

pub fn Store.save(edit self, ledger: Ledger) {
  // It only succeeds once this ledger has been synced to the disk.
  claim if succeeds {
    any io.save(path, contents, durable) returned _ {
      path == @file and durable and json.spells(contents, Saved { boot_id: @boot_id, ledger })
    }
  }

  claim if succeeds { @unsaved is none and @on_disk == ledger } else { @on_disk is none }

  @on_disk = proof_only(none)
  io.save(@file, json.encode(Saved { boot_id: @boot_id, ledger }))
  @on_disk = proof_only(some(ledger))
  @unsaved = none
}

// If the disk fails, this leaves the ledger for `retry`.
pub fn Store.save_when_possible(edit self, ledger: Ledger) {
  claim Store.save(ledger: ledger) called and @accounts_for(ledger)

  @save(ledger) catch e {
    if @unsaved is none { Log.line("unsaved because {e}") }
    @unsaved = Unsaved { reason: "{e}", next_try: Clock.monotonic() + retry_interval }
  }
}

pub fn Store.retry(edit self, ledger: Ledger) {
  if @unsaved is some(unsaved) and Clock.monotonic() >= unsaved.next_try {
    @save_when_possible(ledger)
  }
}

// If this fails, it leaves `ledger` for a restart to find. A save has already replaced the file
// when its last sync fails, and the disk may take no more writes, so the old file is kept to put
// back.
pub fn Store.save_or_undo(edit self, ledger: Ledger, changed: Ledger) {
  claim @accounts_for(if succeeds { changed } else { ledger })

  // Not every disk has hard links, and there's no file before the first save.
  has_previous = {
    io.remove(@previous, durable: false)
    file_details.make_hard_link(@file, @previous)
    true
  } catch _ {
    false
  }

  @save(changed) catch e {
    is_intact = (@read() == ledger) catch _ { false }
    if is_intact {
      @on_disk = proof_only(some(ledger))
    } else {
      if has_previous {
        io.rename(@previous, @file, durable: false) catch _ {}
      }

      @save_when_possible(ledger)
    }

    fail e
  }
}
