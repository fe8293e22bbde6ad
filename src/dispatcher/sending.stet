// All that the server sends: cues to the displays that want them, and replies.
part of dispatcher

fn Dispatcher.send_cues(self, due: [Cue]) {
  // Every cue is sent, once and in order, unless the server is stopping.
  claim before Dispatcher.send_cue(_, cue) { due.get(Dispatcher.send_cue.calls.size) == cue }
  claim Dispatcher.send_cue.calls.size == due.size or is_stopping returned true

  for sent, cue in due {
    // This lets a shutdown in during a long backlog.
    if is_stopping() {
      return Log.line("stopping; cues that were due but weren't sent: {due.size - sent}")
    }

    @send_cue(cue)
  }
}

fn Dispatcher.send_cue(self, cue: Cue) {
  // A display is only sent its own bundle.
  claim before Udp.reply(_, peer, bytes) {
    @displays.by_peer.get(peer) is some(display)
      and display.bundle_for(cue) is some(bundle)
      and bytes == bundle
  }

  // Each one that wants any of the cue is sent one datagram, even if another's couldn't be sent.
  claim every peer, display in @displays.by_peer {
    Udp.reply(to: peer).calls.size == if display.wants_any_of(cue) { 1 } else { 0 }
  }

  var is_wanted = false
  for peer, display in @displays.by_peer {
    if display.bundle_for(cue) is some(bundle) {
      @send(peer, bundle)
      is_wanted = true
    }
  }

  if not is_wanted and cue.messages.first() is some(first) {
    Log.line("no display is registered for the cue that begins with {first.address.text}")
  }
}

fn Dispatcher.reply(self, sender: net.Peer, reply: Reply) {
  claim Udp.reply.calls.size == 1
  claim before Udp.reply(_, peer, bytes) { peer == sender and bytes == reply.bytes() }

  @send(sender, reply.bytes())
}

// A shutdown would cancel a plain send, and leave a cue with only some of its displays.
fn Dispatcher.send(self, peer: net.Peer, datagram: [u8]) {
  if as_cleanup(() => Udp.reply(@socket, peer, datagram)) is not :sent {
    Log.line("couldn't send to {host_and_port(peer)}")
  }
}
