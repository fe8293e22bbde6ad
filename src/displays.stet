// The displays that have registered, and the addresses that each of them wants.
import net
import ./osc/address { Address }

pub const max_displays = 256
pub const max_addresses = 16  // for each display

pub table Refusal    | reason: LogLine {
  bad_addresses      | "the arguments must be OSC addresses, with no wildcards"
  too_many_addresses | "there are too many addresses"
  too_many_displays  | "there are too many displays"
}

pub type Display { pub readonly addresses: List<Address> }
  claim @addresses.size <= max_addresses

// A display is known by the host and port that it sends from.
pub type Displays { pub readonly by_peer: Map<net.Peer, Display> = Map() }
  claim @by_peer.size <= max_displays

pub fn new() -> Displays { Displays {} }

// Replaces whatever `peer` had registered.
pub fn Displays.register(edit self, peer: net.Peer, take addresses: List<Address>) fails Refusal {
  claim if fails { identical(self, old self) }

  if addresses.is_empty() { fail :bad_addresses }
  if addresses.size > max_addresses { fail :too_many_addresses }
  if @by_peer.size >= max_displays and not @by_peer.has(peer) { fail :too_many_displays }
  @by_peer[peer] = Display { addresses }
}
