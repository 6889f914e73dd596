// The socket's protocol. A client connects and sends one line. The reply's last line is `ok`, or
// `error` and a message.

pub const max_request_bytes = 1024

pub type Request = | status

// Why a request wasn't carried out.
pub data Refusal { message: Text }

Refusal is Shown {
  fn text(self) -> Text { @message }
}

pub fn Request.parse(line: [u8]) -> Request {
  text = line.utf8() else fail Refusal { message: "the request isn't UTF-8" }
  match text.words().list() {
    ["status"] => :status
    else => fail Refusal { message: "unknown request, or the wrong number of words" }
  }
}

pub fn Request.line(self) -> Text {
  match self {
    :status => "status\n"
  }
}
