// Accepts a packet of cues, whole or not at all.
part of dispatcher

// The most that a datagram can carry over IPv4.
const send_limit = 65_507

type Unsendable = too_large | request_in_bundle

data FromDisplay {}

// Returns the reply, if the packet has a heading.
//
// Every check comes before the first send, so that no stand acts on part of a refused packet.
fn Dispatcher.accept(
  edit self,
  sender: net.Peer,
  heading: Heading?,
  packet: Packet,
  now: Moment,
) -> Reply? {
  claim if cues.runs_backward(packet) { fails }
  claim if fails { Udp.reply never called and identical(self, old self) }
  claim identical(@displays, old @displays)

  // Cues are only refused if one of them can't be sent, they may be an echo, or the schedule won't
  // admit them. Otherwise none is more than a day ahead, those that are due go out now, and the
  // others wait.
  spec may_be_echo = heading is none and (old @displays).by_peer.has(sender)
  claim if may_be_echo { fails }
  claim if cues.split(packet, heading?.name) returns new_cues {
    due = new_cues.filter(cue => cue.time.is_due(now))
    later = new_cues.filter(cue => not cue.time.is_due(now))
    kept = schedule.without(old @schedule.waiting, passages.replaced_by(heading))
    if fails {
      may_be_echo
        or Schedule.admit(_, new_cues, now) failed _
        or any cue in new_cues { not is_sendable(cue) }
    } else {
      (every cue in new_cues { is_sendable(cue) and cue.time.has_come(now + 24h) })
        and Dispatcher.send_cues(_, due) returned _
        and Dispatcher.send_cues.calls.size == 1
        and is_permutation(@schedule.waiting, kept + later)
    }
  }

  // A packet is logged as overdue just if it's accepted with an overdue cue, and then once.
  claim if cues.split(packet, heading?.name) returns new_cues {
    log_overdue.calls.size
      == if succeeds and any cue in new_cues { is_overdue(cue, now) } { 1 } else { 0 }
  }

  // The reply to a heading counts all of the packet's cues, and just those that it displaced.
  claim if succeeds { (result is none) == (heading is none) }
  claim if succeeds and result is some(reply) {
    kept = schedule.without(old @schedule.waiting, passages.replaced_by(heading))
    reply is :accepted(named, accepted, withdrawn)
      and heading == named
      and cues.split(packet, named.name) returns new_cues
      and accepted == new_cues.size
      and withdrawn == (old @schedule.waiting).size - kept.size
  }

  new_cues = cues.split(packet, heading?.name)
  for cue in new_cues { check_sendable(cue) }

  // An echo looks just like a new cue, but never has a heading, since no display is sent one.
  if heading is none and @displays.by_peer.has(sender) { fail FromDisplay {} }

  replaced = passages.replaced_by(heading)
  admitted = @schedule.admit(new_cues, now, replaced)
  @send_cues(admitted.due)
  if earliest_overdue(new_cues, now) is some(earliest) { log_overdue(sender, earliest, now) }
  if replaced is some(name) { log_withdrawal(sender, :passage(name), admitted.withdrawn) }
  :accepted(try heading, new_cues.size, admitted.withdrawn)
}

fn check_sendable(cue: Cue) fails Unsendable {
  if cue.size() > send_limit { fail :too_large }
  if cue.messages.any(each => requests.is_request(each.address.text)) { fail :request_in_bundle }
}

// The cue fits in a UDP datagram as one bundle, and holds no request.
spec fn is_sendable(cue: Cue) -> Bool {
  packet.bundle_bytes(cue.time, cue.messages).size <= 65_507
    and every message in cue.messages { not message.address.text.starts_with("/dispatcher/") }
}
