// Withdrawing a passage, or every waiting cue.
import clock { FakeClock }
import fake_net
import system { FakeLog }
import ../wire
import ./harness {
  add_to, ask, connect, connect_stand, expect_at, logged_only, receive_all, receive_the_rest,
  register_stand, send, set_clock, set_clock_and_expect, sleep_until, source_of, times_logged,
  with_console_and_stand, with_server,
}
import ./protocol { done, headed, heading, page, page_at, refused, withdraw, withdrew }

with fake_net, Clock = FakeClock.new(), Log = FakeLog.new()

test "anyone may withdraw the rest of a passage that has begun" {
  with_console_and_stand((console, stand, start) => {
    pages = [1, 2, 3].map(number => page_at(start + 1s * number, number))
    add_to("A", console, pages)
    sleep_until(start + 1.5s)
    other = connect()
    for count in [2, 0] { expect ask(other, withdraw(["A"])) == [withdrew(count)] }
    expect receive_the_rest(stand) == pages[..1] and receive_all(console).is_empty()
    expect Log.lines == [2, 0].map(
      count => "the console at {source_of(other)} withdrew {count} cues from passage A"
    )
  })
}

test "a withdrawal takes the cues with exactly its name, or all of them if it has none" {
  with_console_and_stand((console, stand, start) => {
    time = wire.tag_at(start + 2s)
    expect ask(console, wire.bundle(time, [heading("passage", "A"), page(1)]))
      == [done("passage", "A", 1, 0)]
    expect ask(console, wire.bundle(time, [page(2)])).is_empty()
    expect ask(console, wire.bundle(time, [heading("passage", "a"), page(3)]))
      == [done("passage", "a", 1, 0)]
    expect ask(connect(), wire.bundle(time, [heading("passage", "A"), page(4), page(5)]))
      == [done("passage", "A", 1, 0)]

    expect ask(console, withdraw(["*"])) == [withdrew(0)]
    if each(true, false) {
      expect ask(console, withdraw(["A"])) == [withdrew(2)]
      sleep_until(start + 1980ms)
      expect receive_all(stand).is_empty()
      sleep_until(start + 2s)
      expect receive_all(stand) == [page_at(start + 2s, 2), page_at(start + 2s, 3)]
    } else {
      expect ask(console, withdraw([])) == [withdrew(4)]
      expect times_logged("withdrew 4 cues from the whole schedule") == 1
    }

    expect receive_the_rest(stand).is_empty()
  })
}

test "a bad name or a misplaced request changes nothing" {
  with_console_and_stand((console, stand, start) => {
    name = "n".repeat(64)
    add_to(name, console, [page_at(start + 5s, 1)])

    for packet in [
      withdraw([""]),
      wire.message("/dispatcher/withdraw", [], [3]),
      withdraw([name, name]),
      withdraw([name + "n"]),
      headed("passage", name + "n", [page(7)]),
      wire.bundle(1, [wire.message("/dispatcher/passage"), page(7)]),
    ] {
      expect ask(console, packet) == [refused(["bad_name"])]
    }

    for packet in [
      wire.bundle(1, [page(7), heading("passage", name)]),
      wire.bundle(1, [withdraw([])]),
      heading("replace", name),
    ] {
      expect ask(console, packet).is_empty()
    }

    expect times_logged("refused") == 9 and times_logged("withdrew") == 0
    set_clock_and_expect(stand, start + 5s, page_at(start + 5s, 1))
    expect receive_the_rest(stand).is_empty()
  })
}

test "a cue that's due as a withdrawal is read reaches every stand, and one a unit later none" {
  with_console_and_stand((console, stand, start) => {
    second = connect_stand()
    pages = [page_at(start + 1s, 1), wire.bundle(wire.tag_at(start + 1s) + 1, [page(2)])]
    add_to("A", console, pages)
    set_clock(start + 1s)  // The withdrawal is the server's first chance to notice this.
    expect ask(console, withdraw(["A"])) == [withdrew(1)]
    expect receive_the_rest(stand) == pages[..1] and receive_all(second) == pages[..1]
  })
}

test "a name can't start a line of its own in the log" {
  with_console_and_stand((console, _, _) => {
    expect ask(console, withdraw(["A\nstopping"])) == [withdrew(0)]
    expect logged_only(`withdrew 0 cues from passage "A\x0astopping"`)
  })
}

test "whenever a withdrawal comes, each cue reaches every stand, or none and is counted" {
  delay = 1ms * each(-1..30)
  with_server(link: :slow, () => {
    (stands, console) = (List.filled_by(3, _ => connect_stand()), connect())
    start = Clock.now() + 1s
    times = List.filled_by(8, i => start + 4ms * i)
    pages = List.filled_by(8, i => page_at(times[i], i))
    add_to("A", console, pages)
    sleep_until(start + delay)
    send(console, withdraw(["A"]))

    sent = receive_the_rest(stands[0])
    expect sent == pages[..sent.size] and sent.size >= times.count(time => time <= start + delay)
    for stand in stands[1..] { expect receive_all(stand) == sent }
    expect receive_all(console) == [withdrew(8 - sent.size)]
  })
}

test "a pattern that would match a withdrawal's address is just a cue" {
  with_console_and_stand((console, stand, start) => {
    register_stand(stand, ["/page", "/violin/page"])
    second = connect_stand(["/violin/withdraw"])
    add_to("A", console, [page_at(start + 1s, 1)])
    cue = wire.message("/*/withdraw", ["A"])
    expect ask(console, cue).is_empty() and receive_all(second) == [wire.bundle(1, [cue])]
    expect_at(stand, start + 1s, [page_at(start + 1s, 1)])
    expect receive_the_rest(stand).is_empty() and Log.lines.is_empty()
  })
}
