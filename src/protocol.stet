// The socket's protocol. A client connects and sends one line. The reply's last line is `ok`, or
// `error` and a message. The reply to `watch` goes on for as long as the client listens.
import ./ledger { Name, Pid }
import ./plan { Window }
import ./recurrence { Recurrence }

pub const max_request_bytes = 1024

pub type Request = change(Change) | object(Name) | wait(Name) | status | watch

// The requests that edit the ledger.
pub type Change =
  | busy(Name, Whose)
  | done(Name, Whose)
  | wake(Name, Span)
  | chore(Name, Span, given: Second, is_idle: Bool)  // It's too late if it was over when given.
  | schedule(Name, Recurrence)  // This is `every`.
  | take_offer(Name, key: Name, is_idle: Bool)  // This is `take`. It waits if there's no offer.
  | cancel(Name)

// A sender that has nothing to do until its chore opens or it gets an offer. Once the daemon has
// agreed to let it wait, it gives up any claim that it has of this name. One that's refused keeps
// it.
pub data Idler { name: Name, pid: Pid }

// The daemon finds the sender and its parent itself, so those are right even for a client in a
// container, where process IDs are different.
pub type Whose = sender | parent | pid(Pid)

// A window as it's sent, in Unix time.
pub data Span { from: Second, until: Second } where from <= until
pub type Second = Int where 0 <= it <= 253_402_300_799

pub const out_of_range = "a time has to be in the years 1970 to 9999"
const unknown_request = "unknown request, or the wrong number of words"

// Why a request wasn't carried out.
pub data Refusal { message: Text }

Refusal is Shown {
  fn text(self) -> Text { @message }
}

// Why a `done` is refused if there's nothing to release. A client acts on this one, so its message
// is part of the protocol, and reads back.
pub data NoSuchClaim { name: Name, pid: Pid }

NoSuchClaim is Shown {
  fn text(self) -> Text { "process {@pid} has no claim named {@name}" }
}

pub fn NoSuchClaim.parse(message: Str) -> NoSuchClaim? {
  ["process", pid, "has", "no", "claim", "named", name] = message.words().list() else return none
  NoSuchClaim { name: try Name.of(name), pid: try Pid.of(try pid.parse_digits(10)) }
}

pub fn Change.idler(self, sender: Pid) -> Idler? {
  match self {
    :chore(name, _, _, true) | :take_offer(name, _, true) => Idler { name, pid: sender }
    else => none
  }
}

pub fn Span.between(start: Int, end: Int) -> Span {
  (some(from), some(until)) = (Second.of(start), Second.of(end))
    else fail Refusal { message: out_of_range }
  if until < from { fail Refusal { message: "the window ends before it starts" } }
  Span { from, until }
}

pub fn Span.window(self) -> Window {
  Window { from: Moment.from_seconds(@from), until: Moment.from_seconds(@until) }
}

pub spec fn Span.is_same_as(self, window: Window) -> Bool {
  window.from.micros() == @from * 1_000_000 and window.until.micros() == @until * 1_000_000
}

// `now` is when the line arrived.
pub fn Request.parse(line: [u8], now: Moment) -> Request {
  text = line.utf8() else fail Refusal { message: "the request isn't UTF-8" }
  words = text.words().list()
  match words {
    ["status"] => :status
    ["watch"] => :watch
    ["wait", name] => :wait(parse_name(name))
    ["object", name] => :object(parse_name(name))
    ["busy", name] => :change(:busy(parse_name(name), :sender))
    ["busy", name, whose] => :change(:busy(parse_name(name), parse_whose(whose)))
    ["done", name] => :change(:done(parse_name(name), :sender))
    ["done", name, whose] => :change(:done(parse_name(name), parse_whose(whose)))
    ["wake", name, from, until] => :change(:wake(parse_name(name), parse_span(from, until)))
    ["chore", name, from, until, "given", given, ..] => {
      is_idle = parse_idle(words[6..])
      :change(:chore(parse_name(name), parse_span(from, until), parse_second(given), is_idle))
    }
    ["chore", name, from, until, ..] => {
      is_idle = parse_idle(words[4..])
      :change(:chore(parse_name(name), parse_span(from, until), now.seconds(), is_idle))
    }
    ["every", name, days, from, until] => {
      :change(
        :schedule(parse_name(name), Recurrence.parse(days, from, until, is_throughout: false))
      )
    }
    ["every", name, days, from, until, "throughout"] => {
      :change(:schedule(parse_name(name), Recurrence.parse(days, from, until, is_throughout: true)))
    }
    ["take", name, key, ..] =>
      :change(:take_offer(parse_name(name), parse_name(key), parse_idle(words[3..])))
    ["cancel", name] => :change(:cancel(parse_name(name)))
    else => fail Refusal { message: unknown_request }
  }
}

fn parse_idle(words: [Str]) -> Bool {
  match words {
    [] => false
    ["idle"] => true
    else => fail Refusal { message: unknown_request }
  }
}

fn parse_name(word: Str) -> Name {
  Name.of(word) else fail Refusal { message: "a name is one printable word of at most 200 bytes" }
}

fn parse_whose(word: Str) -> Whose {
  if word == "parent" { return :parent }
  if word.parse_digits(10) is some(number) and Pid.of(number) is some(pid) { return :pid(pid) }
  fail Refusal { message: "expected a process ID, or the word parent" }
}

fn parse_span(from: Str, until: Str) -> Span {
  (some(start), some(end)) = (from.to_int(), until.to_int())
    else fail Refusal { message: "expected two Unix times, in seconds" }
  Span.between(start, end)
}

fn parse_second(word: Str) -> Second {
  number = word.to_int() else fail Refusal { message: "expected a Unix time, in seconds" }
  Second.of(number) else fail Refusal { message: out_of_range }
}

pub fn Request.line(self) -> Text {
  match self {
    :status => "status\n"
    :watch => "watch\n"
    :wait(name) => "wait {name}\n"
    :object(name) => "object {name}\n"
    :change(:busy(name, whose)) => "busy {name}{whose.suffix()}\n"
    :change(:done(name, whose)) => "done {name}{whose.suffix()}\n"
    :change(:wake(name, span)) => "wake {name} {span.from} {span.until}\n"
    :change(:chore(name, span, given, is_idle)) => {
      "chore {name} {span.from} {span.until} given {given}{idle_suffix(is_idle)}\n"
    }
    :change(:schedule(name, recurrence)) => "every {name} {recurrence.words()}\n"
    :change(:take_offer(name, key, is_idle)) => "take {name} {key}{idle_suffix(is_idle)}\n"
    :change(:cancel(name)) => "cancel {name}\n"
  }
}

fn Whose.suffix(self) -> Text {
  match self {
    :sender => ""
    :parent => " parent"
    :pid(pid) => " {pid}"
  }
}

fn idle_suffix(is_idle: Bool) -> Str {
  if is_idle { " idle" } else { "" }
}
