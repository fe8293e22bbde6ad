// Handles one datagram, as a request or as a packet of cues, and then replies to it or refuses it.
part of dispatcher

fn Dispatcher.receive(edit self, sender: net.Peer, datagram: [u8], now: Moment) {
  // If the bytes that arrived nest a bundle that's timed backward, no stand gets any of them.
  claim every sent: Packet {
    if packet.encodes(datagram, sent) and cues.runs_backward(sent) { was_refused(self, old self) }
  }

  // So it is with a registered display's cues, unless they have a heading.
  spec is_from_display = (old @displays).by_peer.has(sender)
  claim if is_from_display and packet.read(datagram) returns sent {
    is_request(sent) or passages.has_heading(sent) or was_refused(self, old self)
  }

  // No cue that a display sends back does anything, however it's been wrapped or unwrapped.
  claim every sent: Packet {
    if is_from_display and packet.encodes(datagram, sent) and could_be_relayed(sent) {
      was_refused(self, old self)
    }
  }

  // Any other datagram is refused in the same way, or else it's acted on once, just as it was sent.
  claim Dispatcher.answer returned _ or Dispatcher.accept returned _ or was_refused(self, old self)
  claim Dispatcher.answer.calls.size + Dispatcher.accept.calls.size <= 1
  claim before Dispatcher.answer(_, peer, request, at) {
    packet.read(datagram) returns sent
      and is_request(sent)
      and sent == :message(request)
      and peer == sender
      and at == now
  }

  claim before Dispatcher.accept(_, peer, heading, body, at) {
    packet.read(datagram) returns sent
      and not is_request(sent)
      and passages.is_made_of(sent, heading, body)
      and peer == sender
      and at == now
  }

  claim every sent: Packet {
    if packet.encodes(datagram, sent) {
      Dispatcher.answer called
        or Dispatcher.accept called
        or packet.read failed :too_deep
        or passages.remove_heading failed _
    }
  }

  // A heading or a known request gets one reply, to its sender alone. Nothing else gets any.
  claim before Dispatcher.reply(_, peer) { peer == sender and Dispatcher.reply never called }
  claim before Dispatcher.reply { packet.read(datagram) returns sent and wants_reply(sent) }
  claim if packet.read(datagram) returns sent and wants_reply(sent) {
    Dispatcher.reply called or check_sendable failed :too_large
  }

  // If it was carried out, it gets the reply that `answer` or `accept` returned, after any cues.
  claim after Dispatcher.answer returned reply { Dispatcher.reply(_, _, reply) called }
  claim after Dispatcher.accept returned some(reply) { Dispatcher.reply(_, _, reply) called }

  // Unless a stand is told that its request was done, nothing was changed or renewed.
  claim identical(@displays, old @displays)
    or any Udp.reply(_, _, bytes) returned _ { bytes.starts_with("/dispatcher/done") }

  // Whatever arrives, no room in the schedule goes to a cue that's more than a day ahead.
  claim every cue in @schedule.waiting {
    (old @schedule.waiting).has(cue) or cue.time.has_come(now + 24h)
  }

  var heading: Heading? = none
  reply: Reply? = {
    var body = packet.read(datagram)
    if body is :message(request) and requests.is_request(request.address.text) {
      @answer(sender, request, now)
    } else {
      heading = passages.remove_heading(edit body)
      @accept(sender, heading, body, now)
    }
  } catch e {
    refusal = match e {
      Malformed(malformed) => refusals.unanswered(malformed.reason)

      // Two servers that answered each other's replies would never stop.
      UnknownRequest(_) => refusals.unanswered("it isn't a request that the server knows")

      OwnAddress(_) =>
        refusals.of_register(:own_address, "its cues may come back to the server itself")
      BadAddresses(_) | OutsideLimits(:no_addresses) => refusals.of_register(
        :bad_addresses,
        "the arguments must be OSC addresses, with no wildcards",
      )
      OutsideLimits(:too_many_addresses) =>
        refusals.of_register(:too_many_addresses, "there are too many addresses")
      OutsideLimits(:too_many_displays) =>
        refusals.of_register(:too_many_displays, "there are too many displays")
      SpareArguments(_) => refusals.of_unregister(:bad_arguments, "the request takes no arguments")

      BadName(_) => refusals.of_console(
        :bad_name,
        "a passage's name must be the only argument, and a string of 1 to 64 bytes",
      )
      BadDelay(_) => refusals.of_console(
        :bad_delay,
        "a delay takes just a name of 1 to 64 bytes, and an integer of 1 or more",
      )
      DelayTooLong(:past_last_tag) =>
        refusals.of_console(:past_last_tag, "the passage would run past the last time tag, in 2036")
      DelayTooLong(:too_far_ahead(too_far)) =>
        refusals.of_console(:too_far_ahead, "once the passage is moved, {too_far.reason()}")

      RunsBackward(backward) => refusals.of_cues(heading, :runs_backward, backward.reason())
      Unsendable(:request_in_bundle) => refusals.of_cues(
        heading,
        :request_in_bundle,
        "a request to the server can't be in a bundle",
      )
      TooFarAhead(too_far) => refusals.of_cues(heading, :too_far_ahead, too_far.reason())
      Full(_) => refusals.of_cues(heading, :schedule_full, "too many cues are waiting")
      FromDisplay(_) => refusals.unanswered(
        "cues from a registered display need a heading, since they may be an echo"
      )

      // No datagram has room for both such a cue and a heading.
      Unsendable(:too_large) => refusals.unanswered("as a bundle it wouldn't fit in a datagram")
    }

    refusal.log(sender)
    refusal.reply
  }

  if reply is some(owed) { @reply(sender, owed) }
}

// ## What the claims mean

// Nothing was sent but a refusal, nothing has changed, and something was logged.
spec fn was_refused(dispatcher: Dispatcher, earlier: Dispatcher) -> Bool {
  Dispatcher.send_cue never called
    and Udp.reply.calls.size == Dispatcher.reply.calls.size
    and (every Dispatcher.reply(_, _, reply) returned _ { reply is :refused(_, _) })
    and identical(dispatcher, earlier)
    and Log.line called
}

spec fn is_request(packet: Packet) -> Bool {
  packet is :message(message) and message.address.text.starts_with("/dispatcher/")
}

spec fn wants_reply(packet: Packet) -> Bool {
  :message(message) = packet else return passages.has_heading(packet)
  message.address.text is "/dispatcher/register" | "/dispatcher/unregister" | "/dispatcher/withdraw"
    | "/dispatcher/delay"
}

// The packet has only such messages as the server sends on to displays.
spec fn could_be_relayed(packet: Packet) -> Bool {
  :bundle(_, elements) = packet else return not is_request(packet)
  every element in elements { could_be_relayed(element) }
}
