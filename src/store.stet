// Keeps the ledger in a file, so that a restart forgets nothing that was accepted.
import io
import json { Json }
import ./ledger { Ledger }

// A process's ID and start time only identify it within one boot.
data Saved { boot_id: Text, ledger: Ledger }

Saved is Json { is_saved = true }

pub type Store { file: Path, boot_id: Text, lock: io.Lock }

// The daemon won't start on such a file, since it could then sleep through what the file held.
pub data Damaged { message: Text }

Damaged is Shown {
  fn text(self) -> Text { @message }
}

// Fails if another daemon is using the folder.
pub fn Store.open(folder: Path) -> Store {
  io.make_folders(folder)
  Store {
    lock: io.lock("{folder}/lock", 0s),
    file: "{folder}/ledger.json",
    boot_id: io.read_text("/proc/sys/kernel/random/boot_id").trim(),
  }
}

pub fn Store.load(self) -> Ledger {
  contents = io.read(@file) catch io.Error { reason: :missing, .. } { return Ledger.new() }
  var saved = json.decode_saved<Saved>(contents) catch e {
    fail Damaged { message: "{@file.display()} is damaged: {e}" }
  }

  if saved.boot_id != @boot_id { saved.ledger.drop_owners(saved.ledger.owners()) }
  saved.ledger
}

pub fn Store.save(self, ledger: Ledger) {
  io.save(@file, json.encode(Saved { boot_id: @boot_id, ledger }))
}
