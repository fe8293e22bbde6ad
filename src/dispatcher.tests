// A scene in main.tests pauses after each datagram. These tests call `serve` on the simulated
// network instead, so that they can send with no pause.
import clock { FakeClock }
import fake_net
import system { FakeLog }
import ./wire

with fake_net, Clock = FakeClock.new(), Log = FakeLog.new()

fn with_server(client: concurrent fn()) {
  Network.set_faults(fake_net.no_faults)
  socket = net.listen_udp("127.0.0.1", 9000)
  tasks.cancel_when(client, () => { _ = serve(socket) })
}

fn connect() -> net.Socket {
  :ok(socket) = Udp.connect("127.0.0.1", 9000) else panic("couldn't connect")
  socket
}

fn send(socket: net.Socket, datagram: [u8]) { expect Udp.write(socket, datagram) is :sent }

// Returns the datagrams that arrive until there's a second of silence.
fn receive_all(socket: net.Socket) -> List<List<u8>> {
  var datagrams = List<List<u8>>()
  loop {
    var datagram = List<u8>()
    received = tasks.limit_waits(1s, () => Udp.receive(socket, edit datagram, receive_limit))
    if received is not :ok(_, _) { return datagrams }
    datagrams.push(datagram)
  }
}

fn register() -> List<u8> { wire.message("/dispatcher/register", ["/page"]) }

fn registered() -> List<u8> { wire.message("/dispatcher/done", ["register"]) }

fn connect_stand() -> net.Socket {
  stand = connect()
  send(stand, register())
  expect receive_all(stand) == [registered()]
  stand
}

fn page_at(time: Moment, number: Int) -> List<u8> {
  wire.bundle(wire.tag_at(time), [wire.message("/page", ["{number}"])])
}

test "traffic that never pauses doesn't hold up a waiting cue" {
  with_server(() => {
    stand = connect_stand()
    packet = page_at(Clock.now() + 1h, 1)
    send(stand, packet)
    _ = tasks.sleep(10ms)

    // From here the cue is due, and each of the server's waits finds a datagram. The replies to
    // those show how many it handled first.
    Clock.ms += 1h.ms()
    for _ in 0..50 { send(stand, register()) }
    expect receive_all(stand) == [packet] + List.filled(50, registered())
  })
}

test "a shutdown that cuts a backlog short logs how much of it wasn't sent" {
  socket = net.listen_udp("127.0.0.1", 9000)
  dispatcher = Dispatcher {
    socket: socket.id(),
    displays: displays.new(),
    schedule: schedule.new(),
  }

  backlog = List.filled(3, cues.split(packet.read(wire.message("/page")))[0])
  tasks.cancel_when(() => dispatcher.send_cues(backlog), () => {})
  expect Log.lines == ["stopping; cues that were due but weren't sent: 3"]
}
