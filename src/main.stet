// dispatcher --listen HOST:PORT
//
// Relays Open Sound Control cues from a conductor's console to the displays on music stands.

must only panic explicitly

import cli
import io
import net
import serving
import sockets
import tasks
import ./dispatcher
import ./receive_buffer

data Options is cli.Cli {
  listen: net.Address,  // where the console and the displays send their packets
}

// The exit code is 2 for a bad option, and 1 for any other failure.
fn main() -> u8 {
  Options { listen } = cli.read<Options>("dispatcher") catch e { return cli.report(e) }
  _serving = serving.begin()
  socket = net.listen_udp(listen.host, listen.port)

  // A new socket lets this user's other programs share its port, and so take some of the cues.
  if Datagrams.set_option(socket, :reuse_port, :off) is not :done {
    return io.report(1, "dispatcher: couldn't keep other programs off the port")
  }

  receive_buffer.enlarge(socket)
  port = LocalPort.of_socket(socket) else return io.report(1, "dispatcher: the socket failed")
  Console.line("listening on {listen.line_with_port(port)}")
  was_told_to_stop = tasks.cancel_when(() => serve(socket), () => { _ = Signal.wait_for_term() })
  if was_told_to_stop { 0 } else { io.report(1, "dispatcher: the socket failed") }
}

fn serve(socket: net.Socket) -> Bool {
  tasks.cancel_when(() => dispatcher.serve(socket), () => receive_buffer.report_losses(socket))
}
