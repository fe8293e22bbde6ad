// Cues that come from a registered display, and so may be echoes.
import clock { FakeClock }
import fake_net
import system { FakeLog }
import ../wire
import ./harness {
  add_to, ask, connect_stand, expect_at, receive_all, receive_the_rest, send, source_of,
  times_logged, with_console_and_stand,
}
import ./protocol { delay_by, delayed, page, page_at, register, unregister, unregistered }

with fake_net, Clock = FakeClock.new(), Log = FakeLog.new()

test "a stand that echoes its cues doesn't repeat them for anyone" {
  skipped = each(0, 20)  // It sends back each bundle, or just the message that's in it.
  with_console_and_stand((console, stand, start) => {
    echoing = connect_stand()
    pages = [wire.bundle(1, [page(2)]), page_at(start + 500ms, 3)]
    send(console, page(2))
    send(console, pages[1])

    var echoed = List<List<u8>>()
    while Clock.now() < start + 2s {
      for datagram in receive_all(echoing) {
        send(echoing, datagram[skipped..])
        echoed.push(datagram)
      }
    }

    expect echoed == pages and receive_all(stand) == pages
    expect Log.lines.size == 2 and times_logged("registered display") == 2
    expect times_logged(source_of(echoing)) == 2
  })
}

test "a display's own cues need a heading, and it may still send requests" {
  with_console_and_stand((_, stand, start) => {
    expect ask(stand, page_at(start + 1s, 4)).is_empty()
    add_to("A", stand, [page_at(start + 1s, 5), page_at(start + 2s, 6)])
    expect ask(stand, delay_by("A", 500)) == [delayed("A", 2)]
    expect_at(stand, start + 1.5s, [page_at(start + 1.5s, 5)])
    expect_at(stand, start + 2.5s, [page_at(start + 2.5s, 6)])
    expect receive_the_rest(stand).is_empty() and times_logged("registered display") == 1
  })
}

test "coming from a display is logged after a packet's own faults, and before being too far ahead" {
  with_console_and_stand((_, stand, start) => {
    second = connect_stand(["/bar"])
    for i, (packet, reason) in [
      (wire.bundle(wire.tag_at(start + 2s), [page_at(start + 1s, 1)]), "is timed earlier than"),
      (page_at(start + 25h, 2), "registered display"),
      (page_at(start - 1h, 3), "registered display"),
      (wire.bundle(1, [page(4), register()]), "can't be in a bundle"),
      (wire.message("/page", ["x".repeat(65_472)]), "wouldn't fit in a datagram"),
      (wire.bundle(1, []), "registered display"),
    ] {
      expect ask(second, packet).is_empty()
      expect Log.lines.size == i + 1 and Log.lines[i].contains(reason)
    }

    expect ask(second, unregister()) == [unregistered()]
    send(second, page(7))
    expect receive_the_rest(stand) == [wire.bundle(1, [page(7)])] and Log.lines.size == 6
  })
}
