// Carries out the requests that edit the ledger.
import ./ledger { Claim, Ledger, Pid }
import ./processes
import ./protocol { Change, Refusal }

// The most claims, and the most windows, that clients may have between them.
const quota = 10_000

// Returns the ledger as the change leaves it, or fails with a Refusal.
pub fn apply(take ledger: Ledger, change: Change, sender: Pid?) -> Ledger {
  match change {
    :busy(name, whose) => {
      if ledger.claims.size >= quota { fail Refusal { message: "there are too many claims" } }
      ledger.add_claim(Claim { name, owner: processes.owner(whose, sender) })
    }
    :done(name, whose) => {
      pid = processes.pid_of(whose, sender)
      if not ledger.has_claim(name, pid) {
        fail Refusal { message: "process {pid} has no claim named {name}" }
      }

      ledger.release(name, pid)
    }
  }

  ledger
}
