// Replacing a passage's waiting cues.
import clock { FakeClock }
import fake_net
import system { FakeLog }
import ../wire
import ./harness {
  add_to, ask, fill_all_but_two_places, logged_only, receive_all, receive_the_rest, register_stand,
  send, set_clock, set_clock_and_expect, sleep_until, times_logged, with_console_and_stand,
}
import ./protocol { done, headed, heading, page, page_at, refused, withdraw, withdrew }

with fake_net, Clock = FakeClock.new(), Log = FakeLog.new()

test "a replacement's cues take the place of the old ones, as new arrivals" {
  with_console_and_stand((console, stand, start) => {
    register_stand(stand, ["/page", "/all/restart"])
    stale = [page_at(start + 2s, 1), page_at(start + 3s, 2)]
    add_to("A", console, stale)
    send(console, page_at(start + 3s, 9))
    sleep_until(start + 1s)
    restart = wire.message("/all/restart", ["B"])
    expect ask(console, headed("replace", "A", [restart, page_at(start + 3s, 5)]))
      == [done("replace", "A", 2, 2)]
    expect receive_all(stand) == [wire.bundle(1, [restart])]
    sleep_until(start + 2980ms)
    expect receive_all(stand).is_empty()
    sleep_until(start + 3s)
    expect receive_all(stand) == [page_at(start + 3s, 9), page_at(start + 3s, 5)]
    expect receive_the_rest(stand).is_empty() and logged_only("withdrew 2 cues from passage A")
  })
}

test "a replacement that's refused leaves the old cues waiting" {
  with_console_and_stand((console, stand, start) => {
    add_to("A", console, [page_at(start + 5s, 1)])
    backward = wire.bundle(wire.tag_at(start + 3s), [wire.bundle(wire.tag_at(start + 2s), [])])
    for (bad, reason) in [
      (backward, "runs_backward"),
      (heading("replace", "B"), "request_in_bundle"),
      (page_at(start + 25h, 8), "too_far_ahead"),
    ] {
      expect ask(console, headed("replace", "A", [page(7), bad])) == [refused([reason, "A"])]
    }

    expect ask(console, headed("replace", "A", [page(7), wire.message("page")])).is_empty()
    expect times_logged("refused") == 4 and times_logged("withdrew") == 0
    set_clock_and_expect(stand, start + 5s, page_at(start + 5s, 1))
    expect receive_the_rest(stand).is_empty()
  })
}

test "a full schedule has room for a replacement as if the old cues had gone" {
  with_console_and_stand((console, stand, start) => {
    others = fill_all_but_two_places(console, start + 1h)
    add_to("A", console, others[..2])

    pages = [60, 61, 62].map(second => page_at(start + 1s * second, second))
    expect ask(console, headed("replace", "A", pages)) == [refused(["schedule_full", "A"])]
    expect ask(console, headed("replace", "A", [page(7)] + pages[..2]))
      == [done("replace", "A", 3, 2)]
    expect receive_all(stand) == [wire.bundle(1, [page(7)])]

    another = headed("passage", "B", pages[..1])
    expect ask(console, another) == [refused(["schedule_full", "B"])]
    expect ask(console, headed("passage", "B", [page_at(start + 25h, 8)]))
      == [refused(["too_far_ahead", "B"])]
    expect ask(console, withdraw(["A"])) == [withdrew(2)]
    expect ask(console, another) == [done("passage", "B", 1, 0)]
  })
}

test "a replacement may have no old cues, or no new ones" {
  with_console_and_stand((console, stand, start) => {
    expect ask(console, headed("replace", "A", [page_at(start + 2s, 1)]))
      == [done("replace", "A", 1, 0)]
    sleep_until(start + 1s)
    empty = wire.bundle(wire.tag_at(start + 25h), [heading("replace", "A")])
    expect ask(console, empty) == [done("replace", "A", 0, 1)]
    expect receive_the_rest(stand).is_empty() and times_logged("withdrew") == 2
  })
}

test "an old cue that's due as its replacement is read goes out first, and isn't counted" {
  with_console_and_stand((console, stand, start) => {
    stale = [page_at(start + 1s, 1), page_at(start + 2s, 2)]
    add_to("A", console, stale)
    set_clock(start + 1s)
    expect ask(console, headed("replace", "A", [page(7)])) == [done("replace", "A", 1, 1)]
    expect receive_the_rest(stand) == [stale[0], wire.bundle(1, [page(7)])]
  })
}

test "a replacement that's unwanted and overdue is logged as each, and then as a withdrawal" {
  with_console_and_stand((console, stand, start) => {
    add_to("A", console, [page_at(start + 1s, 1)])
    pedal = wire.bundle(wire.tag_at(start - 5s), [wire.message("/harp/pedal")])
    expect ask(console, headed("replace", "A", [pedal])) == [done("replace", "A", 1, 1)]
    expect receive_the_rest(stand).is_empty() and Log.lines.size == 3
    for i, words in ["no display is registered", "overdue", "withdrew 1 cue from passage A"] {
      expect Log.lines[i].contains(words)
    }
  })
}
