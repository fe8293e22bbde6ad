// The server's loop. One task owns all of the state, and handles one datagram at a time.
import net
import tasks
import ./displays { Displays }
import ./osc/message { Malformed }
import ./requests { UnknownRequest, name_of }

// No UDP datagram is larger, so none is dropped without a line in the log.
const receive_limit = 65_535

type Dispatcher { socket: net.SocketId, displays: Displays }

// Returns true once it's canceled, or false if the socket fails.
pub fn serve(socket: net.Socket) -> Bool {
  var dispatcher = Dispatcher { socket: socket.id(), displays: displays.new() }
  var datagram = List<u8>()
  while tasks.yield_now() {
    datagram.clear()
    match Udp.receive(socket, edit datagram, receive_limit) {
      :ok(_, sender) => dispatcher.receive(sender, datagram)
      :refused | :timed_out | :canceled => {}
      :closed | :malformed => return false
    }
  }

  true
}

fn Dispatcher.receive(edit self, sender: net.Peer, datagram: [u8]) {
  @accept(sender, datagram) catch e {
    reason: LogLine = match e {
      Malformed(malformed) => malformed.reason
      UnknownRequest(_) => "it isn't a request that the server knows"
    }

    Log.line("refused a packet from {name_of(sender)}: {reason}")
  }
}

fn Dispatcher.accept(edit self, sender: net.Peer, datagram: [u8]) {
  reply = requests.answer(edit @displays, sender, message.read(datagram))
  @send(sender, reply)
}

fn Dispatcher.send(self, peer: net.Peer, datagram: [u8]) {
  if Udp.reply(@socket, peer, datagram) is not :sent {
    Log.line("couldn't send to {name_of(peer)}")
  }
}
