// Keeps the ledger in a file, so that a restart forgets nothing that was accepted.
import io
import json { Json }
import ./ledger { Booking, Ledger }

// A process's ID and start time only identify it within one boot.
data Saved { boot_id: Text, ledger: Ledger }

Saved is Json { is_saved = true }

// What's written reads back the same.
claim every saved: Saved { json.decode_saved<Saved>(json.encode(saved)) == saved }

pub type Store { file: Path, boot_id: Text, lock: io.Lock }

// The daemon won't start on such a file, since it could then sleep through what the file held.
pub data Damaged { message: Text }

Damaged is Shown {
  fn text(self) -> Text { @message }
}

// Fails if another daemon is using the folder.
pub fn Store.open(folder: Path) -> Store {
  io.make_folders(folder)
  Store {
    lock: io.lock("{folder}/lock", 0s),
    file: "{folder}/ledger.json",
    boot_id: io.read_text("/proc/sys/kernel/random/boot_id").trim(),
  }
}

pub fn Store.load(self) -> Ledger {
  // Only a missing file counts as empty. Within one boot, the ledger is just as it was read. After
  // a reboot, it has the plain windows and nothing else.
  claim before io.read(path, _) { path == @file }
  claim before json.decode_saved<Saved>(source) {
    last io.read returned contents and source == contents
  }

  claim if succeeds {
    (io.read failed io.Error { reason: :missing, .. } and result == Ledger.new())
      or any json.decode_saved<Saved> returned saved {
        if saved.boot_id == @boot_id {
          result == saved.ledger
        } else {
          is_rebooted(saved.ledger, result)
        }
      }
  }

  contents = io.read(@file) catch io.Error { reason: :missing, .. } { return Ledger.new() }
  var saved = json.decode_saved<Saved>(contents) catch e {
    fail Damaged { message: "{@file.display()} is damaged: {e}" }
  }

  if saved.boot_id != @boot_id { saved.ledger.drop_owners(saved.ledger.owners()) }
  saved.ledger
}

spec fn is_rebooted(was: Ledger, now: Ledger) -> Bool {
  now.claims.size == 0 and every booking: Booking {
    now.bookings.has(booking) == (was.bookings.has(booking) and booking.owner is none)
  }
}

pub fn Store.save(self, ledger: Ledger) {
  // It only succeeds once this ledger has been synced to the disk.
  claim if succeeds {
    any io.save(path, contents, durable) returned _ {
      path == @file and durable and json.spells(contents, Saved { boot_id: @boot_id, ledger })
    }
  }

  io.save(@file, json.encode(Saved { boot_id: @boot_id, ledger }))
}
