// Runs the server's loop on a simulated network and clock, and plays its consoles and stands. Each
// helper that more than one topic's tests use is here, or in protocol.tests.
//
// A scene in main.tests pauses after each datagram. This calls `serve` itself, so that a test can
// send with no pause.
import clock { FakeClock }
import fake_net
import net
import system { FakeLog }
import tasks
import ../dispatcher
import ../wire
import ./protocol { done, headed, page_at, register, registered }

with fake_net, Clock = FakeClock.new(), Log = FakeLog.new()

// ## The server

// Runs the loop on port 9000 until `client` returns, and then shuts it down.
pub fn with_server(host: net.Host = "127.0.0.1", link: Link = :plain, client: concurrent fn()) {
  Network.set_faults(fake_net.no_faults)
  socket = net.listen_udp(host, 9000)
  tasks.cancel_when(client, () => {
    with Udp = link { _ = dispatcher.serve(socket) }
  })
}

// Sets the clock to a whole second, and gives `client` a console, a stand that has registered, and
// that time.
pub fn with_console_and_stand(client: concurrent fn(net.Socket, net.Socket, Moment)) {
  with_server(() => {
    stand = connect_stand()
    set_clock(Moment.from_seconds(1_803_891_600))  // 2027-03-01T09:00:00Z
    client(connect(), stand, Clock.now())
  })
}

pub const send_time = 2ms
pub const forger_port = 6666

// How the server's own socket behaves. The clients' sockets are always plain.
pub type Link =
  | plain
  | slow                      // Each send takes `send_time`.
  | blocked(address: Text)    // A send that holds this address takes an hour.
  | forged(source: net.Peer)  // What's sent from `forger_port` seems to come from this source.

fn Link.disguise(self, sender: net.Peer) -> net.Peer {
  if self is :forged(source) and sender.endpoint()?.port == forger_port { source } else { sender }
}

Link is Udp {
  fn reply(self, socket: net.Socket, to: net.Peer, bytes: [u8]) -> Udp.reply {
    if self is :slow { _ = tasks.sleep(send_time) }
    if self is :blocked(address) and bytes.contains(address) { _ = tasks.sleep(1h) }
    Udp.reply(socket, to, bytes)
  }

  fn receive(self, socket: net.Socket, edit into: List<u8>, max_bytes: Int) -> Udp.receive {
    received = Udp.receive(socket, edit into, max_bytes)
    if received is :ok(size, sender) { :ok(size, @disguise(sender)) } else { received }
  }

  fn receive_now(self, socket: net.Socket, edit into: List<u8>, max_bytes: Int) -> Udp.receive_now {
    received = Udp.receive_now(socket, edit into, max_bytes)
    if received is :ok(size, sender) { :ok(size, @disguise(sender)) } else { received }
  }

  forward listen, connect, connect_public, write, write_all, send, send_public, reply_all, close
}

// ## The clock

pub fn sleep_until(time: Moment) { _ = tasks.sleep(time - Clock.now()) }

// This takes no time, so no lease runs out.
pub fn set_clock(time: Moment) { Clock.ms += (time - Clock.now()).ms() }

// ## Sending

pub fn connect() -> net.Socket {
  :ok(socket) = Udp.connect("127.0.0.1", 9000) else panic("couldn't connect")
  socket
}

pub fn send(socket: net.Socket, datagram: [u8]) { expect Udp.write(socket, datagram) is :sent }

// Sends from a socket that isn't any display's.
pub fn send_as_console(datagram: [u8]) { send(connect(), datagram) }

// Returns all of the replies.
pub fn ask(socket: net.Socket, datagram: [u8]) -> List<List<u8>> {
  send(socket, datagram)
  receive_all(socket)
}

pub fn register_stand(stand: net.Socket, addresses: [Str] = ["/page"]) {
  expect ask(stand, register(addresses)) == [registered()]
}

pub fn connect_stand(addresses: [Str] = ["/page"]) -> net.Socket {
  stand = connect()
  register_stand(stand, addresses)
  stand
}

// Adds cues to a passage, and expects each of them to be counted.
pub fn add_to(name: Str, console: net.Socket, pages: [List<u8>]) {
  expect ask(console, headed("passage", name, pages)) == [done("passage", name, pages.size, 0)]
}

// Fills the schedule with cues of no passage, which are due from `time` on, and returns them.
pub fn fill_all_but_two_places(console: net.Socket, time: Moment) -> List<List<u8>> {
  pages = List.filled_by(9998, i => page_at(time + 1ms * i, 0))
  for chunk in pages.chunks(200) { expect ask(console, wire.bundle(1, chunk)).is_empty() }
  pages
}

// ## Receiving

// Returns the next datagram, or none if the time runs out.
pub fn receive_within(socket: net.Socket, limit: Duration) -> List<u8>? {
  var datagram = List<u8>()
  received = tasks.limit_waits(limit, () => Udp.receive(socket, edit datagram, 65_535))
  if received is :timed_out { return none }
  expect received is :ok(_, _)
  datagram
}

// Returns the datagrams that arrive until there's a moment of silence.
pub fn receive_all(socket: net.Socket) -> List<List<u8>> {
  var datagrams = List<List<u8>>()
  while receive_within(socket, 10ms) is some(datagram) { datagrams.push(datagram) }
  datagrams
}

// Waits until every cue in these tests is past, and returns what the stand hasn't read yet.
pub fn receive_the_rest(stand: net.Socket) -> List<List<u8>> {
  _ = tasks.sleep(10s)
  receive_all(stand)
}

// Expects nothing until `time`, and then `packets` at once.
pub fn expect_at(stand: net.Socket, time: Moment, packets: [List<u8>]) {
  for packet in packets {
    expect receive_within(stand, 10s) == packet and Clock.now() == time
  }
}

// Sets the clock to just before `time`, and expects `packet` then and nothing else.
pub fn set_clock_and_expect(stand: net.Socket, time: Moment, packet: List<u8>) {
  set_clock(time - 1s)
  expect_at(stand, time, [packet])
  expect receive_all(stand).is_empty()
}

// Expects `packet` next, whenever it comes, and then a second of silence.
pub fn expect_without_repeat(stand: net.Socket, packet: List<u8>) {
  expect receive_within(stand, 70s) == packet
  expect receive_within(stand, 1s) is none
}

// ## The log

pub fn times_logged(words: Str) -> Int { Log.lines.count(line => line.contains(words)) }

pub fn logged_only(words: Str) -> Bool { Log.lines.size == 1 and Log.lines[0].contains(words) }

// The socket's host and port, as the log shows them.
pub fn source_of(socket: net.Socket) -> Text {
  "\"127.0.0.1:{LocalPort.of_socket(socket) else panic("no port")}\""
}
