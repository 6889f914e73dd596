// The socket's protocol. A client connects and sends one line. The reply's last line is `ok`, or
// `error` and a message.
import ./ledger { Name, Pid }

pub const max_request_bytes = 1024

pub type Request = change(Change) | status

// The requests that edit the ledger.
pub type Change = busy(Name, Whose) | done(Name, Whose)

// The daemon finds the sender and its parent itself, so those are right even for a client in a
// container, where process IDs are different.
pub type Whose = sender | parent | pid(Pid)

// Why a request wasn't carried out.
pub data Refusal { message: Text }

Refusal is Shown {
  fn text(self) -> Text { @message }
}

pub fn Request.parse(line: [u8]) -> Request {
  text = line.utf8() else fail Refusal { message: "the request isn't UTF-8" }
  match text.words().list() {
    ["status"] => :status
    ["busy", name] => :change(:busy(parse_name(name), :sender))
    ["busy", name, whose] => :change(:busy(parse_name(name), parse_whose(whose)))
    ["done", name] => :change(:done(parse_name(name), :sender))
    ["done", name, whose] => :change(:done(parse_name(name), parse_whose(whose)))
    else => fail Refusal { message: "unknown request, or the wrong number of words" }
  }
}

fn parse_name(word: Str) -> Name {
  Name.of(word) else fail Refusal { message: "a name is one printable word of at most 200 bytes" }
}

fn parse_whose(word: Str) -> Whose {
  if word == "parent" { return :parent }
  if word.parse_digits(10) is some(number) and Pid.of(number) is some(pid) { return :pid(pid) }
  fail Refusal { message: "expected a process ID, or the word parent" }
}

pub fn Request.line(self) -> Text {
  match self {
    :status => "status\n"
    :change(:busy(name, whose)) => "busy {name}{whose.suffix()}\n"
    :change(:done(name, whose)) => "done {name}{whose.suffix()}\n"
  }
}

fn Whose.suffix(self) -> Text {
  match self {
    :sender => ""
    :parent => " parent"
    :pid(pid) => " {pid}"
  }
}
