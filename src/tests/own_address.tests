// Registrations that are forged in the server's own name.
import addr
import clock { FakeClock }
import fake_net
import net
import sockets
import system { FakeLog }
import tasks
import ../wire
import ./harness {
  connect_stand, expect_without_repeat, forger_port, receive_all, receive_the_rest, register_stand,
  send_as_console, sleep_until, times_logged, with_server,
}
import ./protocol { page, page_at, refused, register, registered, unregister }

with fake_net, Clock = FakeClock.new(), Log = FakeLog.new()

fn ip(host: Str) -> addr.Addr { addr.parse(host) else panic("not an address") }

fn on_server_port(host: Str) -> net.Peer { net.fake_sender(ip(host).bytes(), 9000) }

fn interface(host: Str) -> sockets.InterfaceAddress {
  sockets.InterfaceAddress { device: 1, name: "eth0", address: ip(host), prefix_bits: 8 }
}

// The server listens on `host`, and `client` gets a stand. Each datagram takes 2 ms to arrive, so
// the clock runs on even if a cue never stops.
fn with_forger(host: net.Host, source: Str, client: concurrent fn(net.Socket)) {
  Network.set_interfaces([["127.0.0.1", "192.168.1.2", "fd00::2"].map(each => interface(each))])
  with_server(host, :forged(on_server_port(source)), () => {
    Network.set_faults(fake_net.Faults {
      ..fake_net.no_faults,
      min_datagram_delay_ms: 2,
      max_datagram_delay_ms: 2,
    })

    client(connect_stand())
  })
}

fn forge(datagram: [u8]) {
  expect Udp.send(net.listen_udp("127.0.0.1", forger_port), "127.0.0.1", 9000, datagram) is :sent
}

test "a registration from the server's own address doesn't repeat a cue, or last" {
  with_forger("127.0.0.1", "127.0.0.1", stand => {
    start = Clock.now()
    forge(register())
    send_as_console(page(2))
    expect_without_repeat(stand, wire.bundle(1, [page(2)]))
    sleep_until(start + 30s)
    register_stand(stand)
    sleep_until(start + 61s)
    send_as_console(page(3))
    expect_without_repeat(stand, wire.bundle(1, [page(3)]))
    expect Udp.reply(to: on_server_port("127.0.0.1"), bytes: wire.bundle(1, [page(3)])) never called
  })
}

test "a cue isn't repeated if the server's own registration ends while it's on its way back" {
  with_forger("127.0.0.1", "127.0.0.1", stand => {
    lease_end = Clock.now() + 2ms + 60s
    forge(register())
    sleep_until(lease_end - 1s)
    register_stand(stand)
    send_as_console(page_at(lease_end - 1ms, 2))
    expect_without_repeat(stand, page_at(lease_end - 1ms, 2))
  })
}

test "a cue isn't repeated by a server that listens on every address, and is registered by one" {
  with_forger("0.0.0.0", "127.0.0.2", stand => {
    forge(register())
    send_as_console(page(2))
    expect_without_repeat(stand, wire.bundle(1, [page(2)]))
  })
}

type Forgery = register | unregister | page | pause
type Forgeries = List<Forgery> where it.size <= 8

// Each pair is where the server listens, and an address by which it would reach itself.
test "whatever is forged in any of the server's own names, a stand gets each cue once" (
  steps: Forgeries,
) {
  (host, source): (net.Host, Str) = each(
    ("127.0.0.1", "127.0.0.1"),
    ("127.0.0.1", "0.0.0.0"),
    ("0.0.0.0", "127.0.0.1"),
    ("0.0.0.0", "127.8.9.10"),
    ("0.0.0.0", "192.168.1.2"),
    ("0.0.0.0", "0.0.0.0"),
    ("0.0.0.0", "224.0.0.1"),
    ("::", "192.168.1.2"),
    ("::", "fd00::2"),
    ("::", "::1"),
    ("::", "::"),
    ("::", "ff02::1"),
  )

  with_forger(host, source, stand => {
    var pages = List<List<u8>>()
    for number, step in [Forgery.register] + steps + [Forgery.page] {
      match step {
        :register => forge(register())
        :unregister => forge(unregister())
        :page => {
          pages.push(wire.bundle(1, [page(number)]))
          send_as_console(page(number))
        }
        :pause => _ = tasks.sleep(1ms)
      }
    }

    _ = tasks.sleep(20ms)
    for peer in [on_server_port("127.0.0.1"), on_server_port(source)] {
      for packet in pages { expect Udp.reply(to: peer, bytes: packet) never called }
    }

    expect receive_all(stand) == pages
  })
}

test "a stand at another address may use the same port number as the server" {
  (host, source): (net.Host, Str) = each(
    ("127.0.0.1", "127.0.0.2"),
    ("127.0.0.1", "192.168.1.2"),
    ("0.0.0.0", "192.168.1.3"),
    ("::", "192.168.1.3"),
    ("::", "fd00::3"),
  )

  with_forger(host, source, _ => {
    forge(register())
    _ = tasks.sleep(10ms)
    expect Udp.reply(to: on_server_port(source), bytes: registered()) called
  })
}

test "if the machine's addresses can't be listed, only a stand on another port may register" {
  with_forger("0.0.0.0", "192.168.1.3", stand => {
    Network.set_interfaces([[]])
    forge(register())
    register_stand(stand)
    expect Udp.reply(to: on_server_port("192.168.1.3"), bytes: refused(["own_address"])) called
    expect times_logged("couldn't list this machine's addresses") == 1
  })
}

test "a registration's sender is checked before its addresses are read" {
  with_forger("127.0.0.1", "127.0.0.1", stand => {
    forge(wire.message("/dispatcher/register", [], [1]))
    expect receive_the_rest(stand).is_empty()
    expect Udp.reply(to: on_server_port("127.0.0.1"), bytes: refused(["own_address"])) called
    expect Udp.reply.calls.size == 2  // The first was the reply to the stand's registration.
    expect Log.lines == [
      `refused to register "127.0.0.1:9000": its cues may come back to the server itself`,
      `refused a packet from "127.0.0.1:9000": it isn't a request that the server knows`,
    ]
  })
}
