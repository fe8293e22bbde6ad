// A cue that the server sent to itself would look like a new one, and go out again.
import addr { Addr }
import net
import sockets

// Whether a datagram that `socket` sends to `peer` may come back to it. It's true if the system
// won't say.
pub fn leads_back(socket: net.Socket, peer: net.Peer) -> Bool {
  own = Datagrams.local_address(socket)?.endpoint() else return true
  other = peer.endpoint() else return true
  if other.port != own.port { return false }

  // Only a forged datagram comes from no host, or from a group of them.
  if other.address == own.address or other.address.scope() is :unspecified | :multicast {
    return true
  }

  own.address.scope() is :unspecified and may_be_this_machine(other.address)
}

// The machine's addresses can change while the server runs, so this asks each time.
fn may_be_this_machine(address: Addr) -> Bool {
  if address.scope() is :loopback { return true }
  :ok(interfaces) = Sockets.interfaces() else {
    Log.line("couldn't list this machine's addresses, so any sender on this port may be the server")
    return true
  }

  interfaces.any(each => each.address == address)
}
