// The displays that have registered, and the addresses that each of them wants.
import net
import ./cues { Cue }
import ./osc/address { Address }
import ./osc/message { Message }
import ./osc/packet

pub const max_displays = 256
pub const max_addresses = 16  // for each display

pub table Refusal    | reason: LogLine {
  bad_addresses      | "the arguments must be OSC addresses, with no wildcards"
  too_many_addresses | "there are too many addresses"
  too_many_displays  | "there are too many displays"
}

pub type Display { pub readonly addresses: List<Address> }
  claim @addresses.size <= max_addresses

// A display is known by the host and port that it sends from.
pub type Displays { pub readonly by_peer: Map<net.Peer, Display> = Map() }
  claim @by_peer.size <= max_displays

pub fn new() -> Displays { Displays {} }

// Replaces whatever `peer` had registered.
pub fn Displays.register(edit self, peer: net.Peer, take addresses: List<Address>) fails Refusal {
  claim if fails { identical(self, old self) }

  if addresses.is_empty() { fail :bad_addresses }
  if addresses.size > max_addresses { fail :too_many_addresses }
  if @by_peer.size >= max_displays and not @by_peer.has(peer) { fail :too_many_displays }
  @by_peer[peer] = Display { addresses }
}

pub fn Display.wants(self, message: Message) -> Bool {
  @addresses.any(wanted => message.address.matches(wanted))
}

// Returns the one datagram that this display gets for a cue, or none if it wants none of it.
pub fn Display.bundle_for(self, cue: Cue) -> List<u8>? {
  spec wanted = cue.messages.filter(message => @wants(message))
  claim (result is none) == wanted.is_empty()
  claim if result is some(bytes) { bytes == packet.bundle_bytes(cue.time, wanted) }

  packet.write_bundle(cue.time, cue.messages, message => @wants(message))
}
