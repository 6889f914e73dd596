// The daemon's side of the socket. It turns connections into calls, and never waits for one client.
import conns { Conns }
import error
import net
import sockets
import tasks
import ./ledger { Pid }
import ./protocol { Idler, Refusal, Request }

// Watchers and calls that wait can't use up the connections, so they can't keep a claim out.
const max_connections = 4096
const max_watchers = 1000
const max_waiting_calls = 1000

// How long a client has to send its request.
const request_timeout = 10s

pub type CallId = distinct Int

// A request that hasn't been answered yet.
pub data Call { id: CallId, request: Request, sender: Pid? }

// A connection whose request hasn't all arrived.
type Arrival { sender: Pid?, deadline: MonotonicTime, bytes: List<u8> = [] }

pub type Callers {
  listener: net.Conn,
  connections: Conns<CallId>,
  connection_count: Int = 0,
  open_count: Int = 0,
  arrivals: Map<CallId, Arrival> = Map(),
  pub readonly calls: List<Call> = [],  // oldest first
  watchers: List<CallId> = [],
  hung_up: List<CallId> = [],
}

// The daemon's own user and group may connect.
pub fn Callers.listen(path: Path) -> Callers {
  listener = net.listen_at(path)

  // This fails in a folder such as /tmp, where somebody else could put a file in the socket's
  // place.
  if Sockets.set_permissions(listener, 0o660, none, none) is :failed(_) {
    fail error.other(
      "can't set the socket's permissions. Put it in a folder that only its owner can write to"
    )
  }

  limits = conns.Limits {
    max_unsent_bytes: 4 << 20,
    max_connections,
    idle_timeout: forever,
    write_timeout: 30s,
  }

  Callers { listener, connections: Conns<CallId>.new(limits) }
}

// Sends replies, and waits until there's something to `receive` or the task is canceled.
pub fn Callers.wait(edit self) { @connections.wait_and_accept([@listener.id()]) }

// Sends what's queued, without waiting. What it reads meanwhile is left for the next `receive`.
pub fn Callers.flush(edit self) {
  _ = @receive()  // Nothing is sent while there's news, such as of a watcher that was just cut off.
  tasks.limit_waits(0s, () => @connections.wait())
}

// With every connection taken, new clients queue at the listener, where `wait` doesn't see them.
pub fn Callers.has_room(self) -> Bool { @open_count < max_connections }

// Receives all that has been sent so far, which may take several waits. Returns false if there may
// be more. It gives up after a second, so that a flood of clients still gets its answers.
pub fn Callers.catch_up(edit self) -> Bool {
  claim result or last Callers.receive returned true or last Callers.has_room returned false

  deadline = Clock.monotonic() + 1s
  loop {
    tasks.limit_waits(5ms, () => @wait())
    if not @receive() { return @has_room() }
    if Clock.monotonic() >= deadline { return false }
  }
}

// Adds the requests that `wait` has read to `calls`. Returns false if it had found nothing.
pub fn Callers.receive(edit self) -> Bool {
  var has_news = false
  while @connections.next() is some(event) {
    has_news = true
    match take event {
      :accepted(connection, _) => @accept(connection)
      :data(id, bytes) => @read(id, bytes)
      :read_closed(id) => @hung_up.push(id)
      :closed(id, _) => {
        @open_count -= 1
        @forget(id)
      }
      :writable(_) => {}
    }
  }

  has_news
}

// Refuses the clients whose time to send a request is up.
pub fn Callers.refuse_silent(edit self) {
  now = Clock.monotonic()
  overdue = @arrivals.filter_map((id, arrival) => if now >= arrival.deadline { id } else { none })
  if overdue.is_empty() { return }

  // A request may have come in time, while the daemon was busy with something else.
  @flush()
  _ = @receive()
  for id in overdue {
    if @arrivals.has(id) { @refuse(id, "no request came in time") }
  }
}

fn Callers.accept(edit self, take connection: net.Conn) {
  @connection_count += 1
  id = CallId(@connection_count)
  sender = if Sockets.peer_credentials(connection) is :known(peer) {
    Pid.of(peer.process)
  } else {
    none
  }

  if @connections.add(id, connection) {
    @open_count += 1
    @arrivals[id] = Arrival { sender, deadline: Clock.monotonic() + request_timeout }
  }
}

fn Callers.read(edit self, id: CallId, bytes: [u8]) {
  edit arrival = @arrivals.get(id) else return  // Only the first line counts.
  arrival.bytes.extend(bytes)
  (line, rest) = arrival.bytes.cut('\n')
  if line.size > protocol.max_request_bytes { return @refuse(id, "the request is too long") }
  if rest is none { return }

  request = Request.parse(line, Clock.now()) catch Refusal(refusal) {
    return @refuse(id, refusal.message)
  }

  @calls.push(Call { id, request, sender: arrival.sender })
  @arrivals.swap_remove(id)
}

pub fn Callers.has_hung_up(self, id: CallId) -> Bool { @hung_up.has(id) }

// Such a client has most likely been interrupted, and would never know of a claim made later.
pub fn Callers.refuse_hung_up(edit self) {
  for id in replace(edit @hung_up, []) { @refuse(id, "the client hung up before its answer") }
}

// Refuses the calls that couldn't be answered at once and mustn't go on waiting.
pub fn Callers.trim(edit self) {
  @refuse_hung_up()
  while @calls.size > max_waiting_calls {
    @refuse(@calls[@calls.size - 1].id, "too many clients are waiting")
  }
}

// Returns the idlers whose `take` is unanswered. Each gives up its claim only once, so from then on
// its `take` is a plain one.
pub fn Callers.pop_idlers(edit self) -> List<Idler> {
  claim every idler: Idler {
    result.has(idler) == any call in old @calls {
      call.request is :change(:take_offer(name, _, true))
        and name == idler.name
        and call.sender == idler.pid
    }
  }

  idlers = @calls.filter_map(call => call.idler_in_take())
  for edit call in @calls {
    if edit call.request is :change(:take_offer(_, _, is_idle)) { is_idle = false }
  }

  idlers
}

fn Call.idler_in_take(self) -> Idler? {
  :change(change) = @request else return none
  if change is :take_offer(_, _, _) { change.idler(try @sender) } else { none }
}

// Sends `first_line`, and from then on each line that's broadcast.
pub fn Callers.subscribe(edit self, id: CallId, first_line: Str) {
  if @watchers.size >= max_watchers { return @refuse(id, "there are too many watchers") }
  @forget(id)
  @watchers.push(id)
  _ = @connections.send(id, "{first_line}\n")
}

pub fn Callers.broadcast(edit self, line: Str) {
  for id in @watchers {
    // A watcher is cut off rather than left to miss a warning without knowing it.
    if @connections.send(id, "{line}\n") is :full { @connections.abort(id) }
  }
}

// Each of `lines` ends with a newline.
pub fn Callers.answer(edit self, call: Call, lines: Str = "") { @finish(call.id, "{lines}ok\n") }

pub fn Callers.refuse(edit self, id: CallId, message: Str) { @finish(id, "error {message}\n") }

fn Callers.finish(edit self, id: CallId, reply: Str) {
  _ = @connections.send(id, reply)  // The client may have gone.
  @connections.close(id)
  @forget(id)
}

fn Callers.forget(edit self, id: CallId) {
  @arrivals.swap_remove(id)
  @calls.retain(call => call.id != id)
  @watchers.retain(watcher => watcher != id)
}
