// The simulated kernel gives every connection the same sender, which won't do for runs that
// compete. Here a client starts each connection with the ID that it's given in $PID, and the daemon
// is told that.
import net { ConnId, Net }
import sockets { Credentials, Sockets }
import /src/main

pub fn main_with_own_id(default_pid: u8) -> u8 {
  pid = u8(Env.get("PID")?.to_int() else default_pid)
  with Senders = KnownSenders {}, Net = Introducing { pid }, Sockets = Recognizing {} {
    main.main()
  }
}

port Senders {
  note(connection: ConnId, pid: u8)
  find(connection: ConnId) -> u8?
}

shared type KnownSenders { pids: Map<ConnId, u8> = Map() }

KnownSenders is Senders {
  fn note(edit self, connection: ConnId, pid: u8) { @pids[connection] = pid }
  fn find(edit self, connection: ConnId) -> u8? { @pids.swap_remove(connection) }
}

data Introducing { pid: u8 }

Introducing is Net {
  fn connect(self, host: net.Host, port: net.Port) -> Net.connect {
    result = Net.connect(host, port)
    if result is :ok(connection) { _ = Net.write(connection, [@pid]) }
    result
  }

  fn accept(self, listener: net.Conn) -> Net.accept {
    result = Net.accept(listener)
    if result is :ok(connection) {
      var first = List<u8>()
      _ = as_cleanup(() => Net.read(connection, edit first, 1))
      if first is [pid] { Senders.note(connection.id(), pid) }
    }

    result
  }

  forward listen, listen_as, connect_public, read, write, write_pieces, write_counted
  forward read_some, peek, write_some, wait_for_any, wait_for_close, bytes_written, unacked_bytes
  forward peer_key, cancel_on_close, shutdown, cancel_holder, close, reset_on_close, is_open
  forward keep_open, attach_to_task
}

data Recognizing {}

Recognizing is Sockets {
  fn peer_credentials(self, connection: net.Conn) -> Sockets.peer_credentials {
    process = Senders.find(connection.id()) else return :unknown
    :known(Credentials { process, user: 0, group: 0 })
  }

  forward open, pair, set_option, get_option, bind, listen, connect, peer_address, local_address
  forward original_destination, peer_namespaces, set_permissions, send_descriptors
  forward receive_descriptors, inherited, inherited_input, interfaces
}
