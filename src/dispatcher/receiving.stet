// Handles one datagram, as a request or as a packet of cues, and then replies to it or refuses it.
part of dispatcher

fn Dispatcher.receive(edit self, sender: net.Peer, datagram: [u8], now: Moment) {
  // If the bytes that arrived nest a bundle that's timed backward, no stand gets any of them.
  claim every sent: Packet {
    if packet.encodes(datagram, sent) and cues.runs_backward(sent) { was_refused(self, old self) }
  }

  // So it is with a registered display's cues, unless they have a heading.
  spec is_from_display = (old @displays).by_peer.has(sender)
  claim if is_from_display and packet.read(datagram) returns sent {
    is_request(sent) or passages.has_heading(sent) or was_refused(self, old self)
  }

  // No cue that a display sends back does anything, however it's been wrapped or unwrapped.
  claim every sent: Packet {
    if is_from_display and packet.encodes(datagram, sent) and could_be_relayed(sent) {
      was_refused(self, old self)
    }
  }

  // Any other datagram is refused in the same way, or else it's acted on once, just as it was sent.
  claim Dispatcher.answer returned _ or Dispatcher.accept returned _ or was_refused(self, old self)
  claim Dispatcher.answer.calls.size + Dispatcher.accept.calls.size <= 1
  claim before Dispatcher.answer(_, peer, request, at) {
    packet.read(datagram) returns sent
      and is_request(sent)
      and sent == :message(request)
      and peer == sender
      and at == now
  }

  claim before Dispatcher.accept(_, peer, heading, body, at) {
    packet.read(datagram) returns sent
      and not is_request(sent)
      and passages.is_made_of(sent, heading, body)
      and peer == sender
      and at == now
  }

  claim every sent: Packet {
    if packet.encodes(datagram, sent) {
      Dispatcher.answer called
        or Dispatcher.accept called
        or packet.read failed :too_deep
        or passages.remove_heading failed _
    }
  }

  // A heading, a withdrawal or a delay gets one reply, to its sender alone. Other cues get none.
  claim before Dispatcher.reply(_, peer) { peer == sender and Dispatcher.reply never called }
  claim before Dispatcher.reply { packet.read(datagram) returns sent and wants_reply(sent) }
  claim if packet.read(datagram) returns sent and wants_reply(sent) {
    Dispatcher.reply called or check_sendable failed :too_large
  }

  // Whatever arrives, no room in the schedule goes to a cue that's more than a day ahead.
  claim every cue in @schedule.waiting {
    (old @schedule.waiting).has(cue) or cue.time.has_come(now + 24h)
  }

  var heading: Heading? = none
  {
    var body = packet.read(datagram)
    if body is :message(request) and requests.is_request(request.address.text) {
      @answer(sender, request, now)
    } else {
      heading = passages.remove_heading(edit body)
      @accept(sender, heading, body, now)
    }
  } catch e {
    reason: LogLine = match e {
      Malformed(malformed) => malformed.reason
      UnknownRequest(_) => "it isn't a request that the server knows"
      BadName(_) => "a passage's name must be the only argument, and a string of 1 to 64 bytes"
      BadDelay(_) => "a delay takes just a name of 1 to 64 bytes, and an integer of 1 or more"
      RunsBackward(backward) => backward.reason()
      Unsendable(:too_large) => "as a bundle it wouldn't fit in a datagram"
      Unsendable(:request_in_bundle) => "a request to the server can't be in a bundle"
      FromDisplay(_) => "cues from a registered display need a heading, since they may be an echo"
      TooFarAhead(too_far) => too_far.reason()
      DelayTooLong(:past_last_tag) => "the passage would run past the last time tag, in 2036"
      DelayTooLong(:too_far_ahead(too_far)) => "once the passage is moved, {too_far.reason()}"
      Full(_) => "too many cues are waiting"
    }

    Log.line("refused a packet from {host_and_port(sender)}: {reason}")

    reply: Reply? = match e {
      Malformed(_) | UnknownRequest(_) | FromDisplay(_) => none
      BadName(_) => :bad_name
      BadDelay(_) => :refused_delay(:bad_delay)
      RunsBackward(_) => passages.refusal(heading, :runs_backward)
      Unsendable(:too_large) => none  // No datagram has room for both such a cue and a heading.
      Unsendable(:request_in_bundle) => passages.refusal(heading, :request_in_bundle)
      TooFarAhead(_) => passages.refusal(heading, :too_far_ahead)
      DelayTooLong(:past_last_tag) => :refused_delay(:past_last_tag)
      DelayTooLong(:too_far_ahead(_)) => :refused_delay(:too_far_ahead)
      Full(_) => passages.refusal(heading, :schedule_full)
    }

    if reply is some(refusal) { @reply(sender, refusal) }
  }
}

// ## What the claims mean

// Nothing was sent but a refusal, nothing has changed, and something was logged.
spec fn was_refused(dispatcher: Dispatcher, earlier: Dispatcher) -> Bool {
  Dispatcher.send_cue never called
    and Udp.reply.calls.size == Dispatcher.reply.calls.size
    and (every Dispatcher.reply(_, _, reply) returned _ {
      reply is :refused(_, _) | :refused_delay(_) | :bad_name
    })
    and identical(dispatcher, earlier)
    and Log.line called
}

spec fn is_request(packet: Packet) -> Bool {
  packet is :message(message) and message.address.text.starts_with("/dispatcher/")
}

spec fn is_withdrawal(packet: Packet) -> Bool {
  packet is :message(message) and message.address.text == "/dispatcher/withdraw"
}

spec fn is_delay(packet: Packet) -> Bool {
  packet is :message(message) and message.address.text == "/dispatcher/delay"
}

spec fn wants_reply(packet: Packet) -> Bool {
  passages.has_heading(packet) or is_withdrawal(packet) or is_delay(packet)
}

// The packet has only such messages as the server sends on to displays.
spec fn could_be_relayed(packet: Packet) -> Bool {
  :bundle(_, elements) = packet else return not is_request(packet)
  every element in elements { could_be_relayed(element) }
}
