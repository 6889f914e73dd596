// The client's side of the socket.
import error
import net
import streams
import system
import ./ledger { Name }
import ./protocol { NoSuchClaim, Refusal, Request }

// The daemon isn't there, or went away before it answered.
pub data Unreachable { why: Text, was_connected: Bool }

// Sends a request, and prints the reply's lines before its `ok`. There's no time limit, since the
// machine may sleep before the answer comes.
pub fn ask(socket: Path, request: Request) {
  connection = net.connect_at(socket) catch e {
    fail Unreachable { why: "{socket.display()}: {e}", was_connected: false }
  }

  exchange(connection, request) catch error.Error(e) {
    fail Unreachable { why: "{socket.display()}: {e}", was_connected: true }
  }
}

// Releases this process's claim, or else its parent's. A shell may run its last command in its own
// process, which then still has the shell's claims.
pub fn release_nearest(socket: Path, name: Name) {
  ask(socket, :change(:done(name, :sender))) catch NoSuchClaim(_) {
    ask(socket, :change(:done(name, :parent)))
  }
}

fn exchange(connection: net.Conn, request: Request) {
  connection.add(request.line())
  var lines = streams.LineReader.new(system.no_limit)
  while connection.next_line(edit lines) {
    line = lines.line().utf8_lossy()
    if line == "ok" { return }
    if line.strip_prefix("error ") is some(message) {
      if NoSuchClaim.parse(message) is some(missing) { fail missing }
      fail Refusal { message }
    }

    Console.print(line)
  }

  fail Unreachable { why: "it closed the connection", was_connected: true }
}
