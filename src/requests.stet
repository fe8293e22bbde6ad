// The messages that a display sends to the server itself, and their replies.
import net
import ./displays { Displays, Refusal }
import ./logging { host_and_port }
import ./osc/address { Address }
import ./osc/message { Message }
import ./own_address

const prefix = "/dispatcher/"

pub data UnknownRequest {}

pub fn is_request(address: Str) -> Bool { address.starts_with(prefix) }

// Carries out a request, and returns the reply. An unknown one fails and gets no reply, since two
// servers that answered each other's replies would never stop.
pub fn answer(
  edit displays: Displays,
  socket: net.Socket,
  peer: net.Peer,
  request: Message,
  now: MonotonicTime,
) -> List<u8> {
  // The displays only change by a registration that's accepted, or by a request to unregister that
  // has no arguments.
  spec is_unregistering =
    request.address.text == "/dispatcher/unregister" and request.arguments() returns some([])
  claim identical(displays, old displays) or Displays.register returned _ or is_unregistering
  claim if is_unregistering { not displays.by_peer.has(peer) }

  // Unless a stand is told that its request was done, nothing was changed or renewed.
  claim identical(displays, old displays) or (succeeds and result.starts_with("/dispatcher/done"))

  verb = request.address.text.strip_prefix(prefix) else fail UnknownRequest {}
  match verb {
    "register" => {
      if own_address.leads_back(socket, peer) { fail Refusal.own_address }
      displays.register(peer, addresses_in(request), now)
    } catch Refusal(refusal) {
      return refuse(verb, peer, refusal)
    }
    "unregister" => {
      if request.arguments() is not some([]) { return refuse(verb, peer, :bad_arguments) }
      displays.unregister(peer)
    }
    else => fail UnknownRequest {}
  }

  message.write("{prefix}done", [:string(verb)])
}

// Logs the refusal, and returns the reply.
fn refuse(verb: Str, peer: net.Peer, refusal: Refusal) -> List<u8> {
  Log.line("refused to {verb} {host_and_port(peer)}: {refusal.reason}")
  message.write("{prefix}refused", [:string(refusal.name)])
}

fn addresses_in(request: Message) -> List<Address> {
  arguments = request.arguments() else fail Refusal.bad_addresses
  arguments.map(argument => {
    :string(string) = argument else fail Refusal.bad_addresses
    wanted = address.read(string) else fail Refusal.bad_addresses
    if is_request(wanted.text) { fail Refusal.bad_addresses }
    wanted
  })
}
