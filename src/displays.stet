// The displays that have registered, and the addresses that each of them wants.
import net
import ./cues { Cue }
import ./osc/address { Address }
import ./osc/message { Message }
import ./osc/packet

pub const max_displays = 256
pub const max_addresses = 16  // for each display

// UDP doesn't say when a display has gone, so one that doesn't register again in this time is
// dropped.
const lease = 60s

pub type OutsideLimits = no_addresses | too_many_addresses | too_many_displays

pub type Display { pub readonly addresses: List<Address>, pub readonly expires: MonotonicTime }
  claim @addresses.size <= max_addresses

// A display is known by the host and port that it sends from.
pub type Displays { pub readonly by_peer: Map<net.Peer, Display> = Map() }
  claim @by_peer.size <= max_displays

pub fn new() -> Displays { Displays {} }

// Replaces whatever `peer` had registered, and starts its lease again.
pub fn Displays.register(
  edit self,
  peer: net.Peer,
  take addresses: List<Address>,
  now: MonotonicTime,
) fails OutsideLimits {
  claim if fails { identical(self, old self) }
  claim succeeds
    == (1 <= addresses.size <= 16 and ((old @by_peer).has(peer) or (old @by_peer).size < 256))
  claim if succeeds {
    @by_peer.get(peer) is some(display)
      and display.addresses == addresses
      and display.expires == now + 60s
  }

  claim leaves_others_alone(self, old self, peer)

  if addresses.is_empty() { fail :no_addresses }
  if addresses.size > max_addresses { fail :too_many_addresses }
  if @by_peer.size >= max_displays and not @by_peer.has(peer) { fail :too_many_displays }
  @by_peer[peer] = Display { addresses, expires: now + lease }
}

pub fn Displays.unregister(edit self, peer: net.Peer) {
  claim not @by_peer.has(peer) and leaves_others_alone(self, old self, peer)

  @by_peer.swap_remove(peer)
}

// Removes the displays whose leases have run out, and returns them.
pub fn Displays.remove_expired(edit self, now: MonotonicTime) -> List<net.Peer> {
  claim every peer: net.Peer {
    @by_peer.get(peer)
      == if (old @by_peer).get(peer) is some(display) and now < display.expires {
        some(display)
      } else {
        none
      }
  }

  expired =
    @by_peer.filter_map((peer, display) => if display.expires <= now { some(peer) } else { none })
  @by_peer.retain((_, display) => now < display.expires)
  expired
}

pub fn Display.wants(self, message: Message) -> Bool {
  @addresses.any(wanted => message.address.matches(wanted))
}

// Returns the one datagram that this display gets for a cue, or none if it wants none of it.
pub fn Display.bundle_for(self, cue: Cue) -> List<u8>? {
  spec wanted = cue.messages.filter(message => @wants(message))
  claim (result is none) == wanted.is_empty()
  claim if result is some(bytes) { bytes == packet.bundle_bytes(cue.time, wanted) }

  packet.write_bundle(cue.time, cue.messages, message => @wants(message))
}

pub spec fn Display.wants_any_of(self, cue: Cue) -> Bool {
  any message in cue.messages { @wants(message) }
}

pub spec fn leaves_others_alone(displays: Displays, earlier: Displays, peer: net.Peer) -> Bool {
  every other: net.Peer {
    other == peer or displays.by_peer.get(other) == earlier.by_peer.get(other)
  }
}
