// Delaying a passage's waiting cues.
import clock { FakeClock }
import fake_net
import system { FakeLog }
import ../wire
import ./harness {
  add_to, ask, connect, connect_stand, expect_at, fill_all_but_two_places, logged_only, receive_all,
  receive_the_rest, send, set_clock, set_clock_and_expect, sleep_until, source_of, times_logged,
  with_console_and_stand, with_server,
}
import ./protocol { delay_by, delayed, headed, page, page_at, refused, withdraw, withdrew }

with fake_net, Clock = FakeClock.new(), Log = FakeLog.new()

test "anyone may delay the rest of a passage that has begun" {
  with_console_and_stand((console, stand, start) => {
    add_to("A", console, [1, 2, 3].map(number => page_at(start + 1s * number, number)))
    expect_at(stand, start + 1s, [page_at(start + 1s, 1)])
    sleep_until(start + 1.5s)
    other = connect()
    expect ask(other, delay_by("A", 2500)) == [delayed("A", 2)]
    expect_at(stand, start + 4.5s, [page_at(start + 4.5s, 2)])
    expect_at(stand, start + 5.5s, [page_at(start + 5.5s, 3)])
    expect receive_the_rest(stand).is_empty() and receive_all(console).is_empty()
    expect Log.lines == ["the console at {source_of(other)} delayed 2 cues of passage A by 2500 ms"]
  })
}

test "delayed cues keep their order, and go after other cues with the same tag" {
  with_console_and_stand((console, stand, start) => {
    for number in [1, 2] { add_to("A", console, [page_at(start + 2s, number)]) }
    send(console, page_at(start + 3s, 9))
    add_to("B", console, [page_at(start + 2.5s, 8)])
    expect ask(console, delay_by("A", 1000)) == [delayed("A", 2)]
    expect_at(stand, start + 2.5s, [page_at(start + 2.5s, 8)])
    expect_at(stand, start + 3s, [9, 1, 2].map(number => page_at(start + 3s, number)))
    expect receive_the_rest(stand).is_empty()
  })
}

test "delays are each rounded up and add up, and don't move a cue that joins afterward" {
  with_console_and_stand((console, stand, start) => {
    add_to("A", console, [page_at(start + 2s, 1)])
    for _ in 0..2 { expect ask(console, delay_by("A", 1)) == [delayed("A", 1)] }
    add_to("A", console, [page_at(start + 2s, 2)])
    expect receive_the_rest(stand)
      == [page_at(start + 2s, 2), wire.bundle(wire.tag_at(start + 2s) + 8_589_936, [page(1)])]
    expect times_logged("delayed 1 cue of passage A by 1 ms") == 2
  })
}

test "a delay takes the cues with exactly its name, and they stay in their passage" {
  with_console_and_stand((console, stand, start) => {
    add_to("A", console, [page_at(start + 2s, 1)])
    expect ask(console, delay_by("a", 1000)) == [delayed("a", 0)]
    expect logged_only("delayed 0 cues of passage a by 1000 ms")
    expect ask(console, delay_by("A", 3000)) == [delayed("A", 1)]
    sleep_until(start + 3s)
    expect ask(console, withdraw(["A"])) == [withdrew(1)]
    expect receive_the_rest(stand).is_empty()
  })
}

test "a delay with bad arguments, or in a bundle, moves nothing" {
  with_console_and_stand((console, stand, start) => {
    add_to("A", console, [page_at(start + 2s, 1)])
    for packet in [
      wire.message("/dispatcher/delay"),
      wire.message("/dispatcher/delay", ["A"]),
      delay_by("A", 0),
      delay_by("A", -500),
      concat(["/dispatcher/delay\0\0\0,sf\0A\0\0\0", [0x43, 0xfa, 0, 0]]),  // 500.0
      delay_by("", 500),
      wire.message("/dispatcher/delay", ["A"], [500, 500]),
      delay_by("n".repeat(65), 500),
      wire.message("/dispatcher/delay", ["A", "500"]),
      concat(["/dispatcher/delay\0\0\0,is\0", [0, 0, 1, 0xf4], "A\0\0\0"]),
    ] {
      expect ask(console, packet) == [refused(["bad_delay"])]
    }

    expect ask(console, wire.bundle(1, [delay_by("A", 500)])).is_empty()
    expect ask(console, headed("passage", "A", [delay_by("A", 500)]))
      == [refused(["request_in_bundle", "A"])]
    expect times_logged("refused") == 12 and times_logged("delayed") == 0
    expect_at(stand, start + 2s, [page_at(start + 2s, 1)])
    expect receive_the_rest(stand).is_empty()
  })
}

test "a delay needs no room" {
  with_console_and_stand((console, stand, start) => {
    _ = fill_all_but_two_places(console, start + 1h)
    add_to("A", console, [page_at(start + 5s, 1), page_at(start + 6s, 2)])
    expect ask(console, delay_by("A", 1000)) == [delayed("A", 2)]
    expect_at(stand, start + 6s, [page_at(start + 6s, 1)])
    expect_at(stand, start + 7s, [page_at(start + 7s, 2)])
  })
}

test "a cue that's due as a delay is read goes out first, and one a unit later is moved" {
  with_console_and_stand((console, stand, start) => {
    turn = wire.tag_at(start + 1s)
    add_to("A", console, [wire.bundle(turn, [page(1)]), wire.bundle(turn + 1, [page(2)])])
    set_clock(start + 1s)  // The delay is the server's first chance to notice this.
    expect ask(stand, delay_by("A", 1000)) == [wire.bundle(turn, [page(1)]), delayed("A", 1)]
    expect receive_the_rest(stand) == [wire.bundle(wire.tag_at(start + 2s) + 1, [page(2)])]
  })
}

test "no delay, and no run of them, moves a cue to more than 24 hours ahead" {
  with_console_and_stand((console, stand, start) => {
    add_to("A", console, [page_at(start + 1h, 1), page_at(start + 22h, 2)])
    expect ask(console, delay_by("A", 1h.ms())) == [delayed("A", 2)]
    set_clock(start + 1h)
    expect ask(console, delay_by("A", each(2h.ms() + 1000, 2_147_483_647)))
      == [refused(["too_far_ahead"])]
    expect times_logged("more than 24 hours ahead") == 1 and times_logged("delayed") == 1
    expect ask(console, delay_by("B", 2_147_483_647)) == [delayed("B", 0)]

    // The 24 hours count from the delay, and exactly 24 hours is allowed.
    set_clock(start + 1h)
    expect ask(console, delay_by("A", 2h.ms())) == [delayed("A", 2)]
    set_clock(start + 1h)
    expect ask(console, delay_by("A", 1)) == [refused(["too_far_ahead"])]
    expect times_logged("its latest cue (2027-03-02T10:00:00.001001Z) is more than 24 hours") == 1
    set_clock_and_expect(stand, start + 4h, page_at(start + 4h, 1))
    set_clock_and_expect(stand, start + 25h, page_at(start + 25h, 2))
  })
}

test "a delay that would wrap a tag around in 2036 is refused, and no cue goes out early" {
  with_console_and_stand((console, stand, _) => {
    last = Moment.from_seconds(2_085_978_495)  // the last second that has a tag
    set_clock(last - 5s)
    add_to("A", console, [page_at(last - 2s, 1), page_at(last, 2)])
    expect ask(console, delay_by("A", 1000)) == [refused(["past_last_tag"])]
    expect logged_only("past the last time tag")
    expect_at(stand, last - 2s, [page_at(last - 2s, 1)])
    expect_at(stand, last, [page_at(last, 2)])
  })
}

test "whenever a delay comes, each cue reaches every stand once, at its old time or its new one" {
  offset = 1ms * each(-1..30)
  with_server(link: :slow, () => {
    (stands, console) = (List.filled_by(3, _ => connect_stand()), connect())
    start = Clock.now() + 1s
    times = List.filled_by(8, i => start + 4ms * i)
    pages = List.filled_by(8, i => page_at(times[i], i))
    add_to("A", console, pages)
    sleep_until(start + offset)
    send(console, delay_by("A", 5000))

    sleep_until(start + 1s)
    sent = receive_all(stands[0])
    expect sent == pages[..sent.size] and sent.size >= times.count(time => time <= start + offset)
    for stand in stands[1..] { expect receive_all(stand) == sent }
    expect receive_all(console) == [delayed("A", 8 - sent.size)]

    sleep_until(start + 6s)
    moved = List.filled_by(8, i => page_at(times[i] + 5s, i))
    for stand in stands { expect receive_all(stand) == moved[sent.size..] }
  })
}
