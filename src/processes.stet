// Asks the kernel about the processes that own claims and chores.
import unix
import ./ledger { Owner, Pid }
import ./protocol { Refusal, Whose }

// How many looks in a row have to find a process missing before that's believed.
const looks_to_be_sure = 5

// `sender` is none if the kernel didn't say who is at the other end of the socket.
pub fn pid_of(whose: Whose, sender: Pid?) -> Pid {
  claim if succeeds { is_meant(result, whose, sender) }
  claim if whose is :pid(_) or (whose is :sender and sender is not none) { succeeds }

  if whose is :pid(pid) { return pid }
  pid = sender else fail Refusal { message: "the daemon can't see the sender's process" }
  if whose is :sender { return pid }

  // Init adopts orphans and never exits, so a claim of its own would never be dropped.
  parent = Pid.of(look_up(pid).parent)
  if parent is some(found) and found != 1 { return found }
  fail Refusal { message: "the sender has no parent but init" }
}

pub fn owner(whose: Whose, sender: Pid?) -> Owner {
  claim if succeeds { is_meant(result.pid, whose, sender) and was_running(result) }

  pid = pid_of(whose, sender)
  start_time = look_up(pid).start_time
    else fail Refusal { message: "can't tell when process {pid} started" }
  Owner { pid, start_time }
}

pub fn dead_among(owners: Set<Owner>) -> Set<Owner> {
  claim every process in result { is_dead(process) returned true }
  claim every process in owners { result.has(process) or is_dead(process) returned false }

  var dead = Set<Owner>()
  for process in owners {
    if is_dead(process) { dead.add(process) }
  }

  dead
}

// A process that can't be inspected counts as alive, since that errs toward staying awake.
pub fn is_dead(process: Owner) -> Bool {
  claim Machine.process(process.pid) called
  claim result == was_gone(process)

  match inspect(process.pid) {
    :ok(info) => info.start_time is some(started) and started != process.start_time
    :failed(e) => e is :missing
  }
}

// This is the process that a request names, or else its sender or the sender's parent.
pub spec fn is_meant(pid: Pid, whose: Whose, sender: Pid?) -> Bool {
  match whose {
    :pid(named) => pid == named
    :sender => sender == pid
    :parent => pid != 1
      and any Machine.process(child) returned :ok(info) {
        sender is some(known) and known == child and info.parent == pid
      }
  }
}

// The kernel has said that a process had this ID and start time.
pub spec fn was_running(process: Owner) -> Bool {
  any Machine.process(pid) returned :ok(info) {
    pid == process.pid and info.start_time == process.start_time
  }
}

// The kernel's last word is that no process has this ID, or that another one does.
pub spec fn was_gone(process: Owner) -> Bool {
  last Machine.process(pid) returned answer and pid == process.pid and match answer {
    :ok(info) => info.start_time is not none and info.start_time != process.start_time
    :failed(why) => why is :missing
  }
}

fn look_up(pid: Pid) -> unix.ProcessInfo {
  match inspect(pid) {
    :ok(info) => info
    :failed(:missing) => fail Refusal { message: "process {pid} isn't running" }
    :failed(e) => fail Refusal { message: "can't inspect process {pid}: {e}" }
  }
}

// When a thread calls `exec`, it replaces its process's main thread, and a look that's under way
// may see that one die. The next look sees the new one, so it would take another `exec` to fool it.
pub fn inspect(pid: Pid) -> Machine.process {
  claim last Machine.process(asked) returned result and asked == pid

  for _ in 1..looks_to_be_sure {
    answer = Machine.process(pid)
    if answer is not :failed(:missing) { return answer }
  }

  Machine.process(pid)
}
