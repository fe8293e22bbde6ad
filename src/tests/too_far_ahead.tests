// Cues that are more than 24 hours ahead of the server's clock.
import clock { FakeClock }
import fake_net
import system { FakeLog }
import tasks
import ../wire
import ./harness {
  logged_only, receive_all, send, set_clock, set_clock_and_expect, sleep_until,
  with_console_and_stand,
}
import ./protocol { page, page_at, register }

with fake_net, Clock = FakeClock.new(), Log = FakeLog.new()

test "one line gives the time of a packet's latest cue, and the server's own" {
  with_console_and_stand((console, stand, start) => {
    cues = [page_at(start + 24h * 365, 2), page_at(start + 48h, 3)]
    send(console, wire.bundle(1, cues))
    expect receive_all(stand).is_empty()
    expect logged_only(
      "its latest cue (2028-02-29T09:00:00.000Z) is more than 24 hours ahead of the server's clock (2027-03-01T09:00:00.000Z)"
    )
  })

  expect Log.lines[1..] == ["stopping; cues still waiting: 0"]
}

test "a cue exactly 24 hours ahead is accepted, and one that's a unit of the tag later isn't" {
  with_console_and_stand((console, stand, start) => {
    send(console, page_at(start + 24h, 2))
    send(console, wire.bundle(wire.tag_at(start + 24h) + 1, [page(3)]))
    expect receive_all(stand).is_empty()
    expect logged_only("(2027-03-02T09:00:00.000001Z) is more than 24 hours ahead")
    set_clock_and_expect(stand, start + 24h, page_at(start + 24h, 2))
  })
}

test "a cue that's too far ahead takes its packet's immediate, overdue and nearer cues with it" {
  with_console_and_stand((console, stand, start) => {
    nearer = [page(1), page_at(start - 1h, 0), page_at(start + 1s, 2)]
    send(console, wire.bundle(1, nearer + [page_at(start + 25h, 3)]))
    sleep_until(start + 2s)
    set_clock(start + 26h)
    _ = tasks.sleep(1s)
    expect receive_all(stand).is_empty() and logged_only("more than 24 hours ahead")
  })
}

test "a bundle with no message anywhere in it is never too far ahead" {
  with_console_and_stand((console, stand, start) => {
    inside: List<List<u8>> = if each(false, true) { [wire.bundle(u64.max_value(), [])] } else { [] }
    far = wire.bundle(wire.tag_at(start + 25h), inside)
    send(console, wire.bundle(1, [page(1), page_at(start + 1s, 2), far]))
    expect receive_all(stand) == [wire.bundle(1, [page(1)])]
    set_clock_and_expect(stand, start + 1s, page_at(start + 1s, 2))
    expect Log.lines.is_empty()
  })
}

test "a tag that has wrapped around in 2036 is overdue, and not too far ahead" {
  with_console_and_stand((console, stand, _) => {
    set_clock(Moment.from_seconds(2_085_978_495))  // the last second that has a tag
    packet = wire.bundle(60 << 32, [page(1)])      // a minute after the wrap
    send(console, packet)
    expect receive_all(stand) == [packet]
  })
}

test "a packet that's too far ahead is logged for a fault of its own, if it has one" {
  with_console_and_stand((console, stand, start) => {
    (bad, reason) = each(
      (page_at(start + 47h, 2), "is timed earlier than the bundle enclosing it"),
      (register(), "can't be in a bundle"),
    )

    send(console, wire.bundle(wire.tag_at(start + 48h), [page(1), bad]))
    expect receive_all(stand).is_empty() and logged_only(reason)
    expect not Log.lines[0].contains("24 hours")
  })
}

test "a waiting cue is kept when the clock is set back, though a new one for its time is refused" {
  with_console_and_stand((console, stand, start) => {
    send(console, page_at(start + 23h, 2))
    expect receive_all(stand).is_empty()
    set_clock(start - each(2h, 24h * 365))
    send(console, page_at(start + 23h, 3))
    _ = tasks.sleep(1s)
    expect logged_only("more than 24 hours ahead")
    set_clock_and_expect(stand, start + 23h, page_at(start + 23h, 2))
  })
}
