// Packets whose heading adds their cues to a passage, and the replies that they get.
import clock { FakeClock }
import fake_net
import system { FakeLog }
import ../wire
import ./harness {
  ask, logged_only, receive_all, receive_the_rest, times_logged, with_console_and_stand,
}
import ./protocol { done, headed, heading, page, page_at, refused, register }

with fake_net, Clock = FakeClock.new(), Log = FakeLog.new()

test "a passage's reply counts its cues, including those that go out at once" {
  with_console_and_stand((console, stand, start) => {
    later = [page_at(start + 1s, 3), page_at(start + 2s, 4)]
    expect ask(console, headed("passage", "A", [page(1), page(2)] + later))
      == [done("passage", "A", 3, 0)]
    expect receive_all(stand) == [wire.bundle(1, [page(1), page(2)])]
    expect receive_the_rest(stand) == later and Log.lines.is_empty()
  })
}

test "a heading acts at once whatever its bundle's tag, and makes no cue" {
  with_console_and_stand((console, stand, start) => {
    packet = wire.bundle(wire.tag_at(start + each(-1h, 1s, 25h)), [heading("passage", "A")])
    expect ask(console, packet) == [done("passage", "A", 0, 0)]
    expect receive_the_rest(stand).is_empty() and Log.lines.is_empty()
  })
}

test "a refusal gives the first reason that applies, and a malformed packet gets none" {
  with_console_and_stand((console, stand, start) => {
    faults = [
      page_at(start + 25h, 1),
      wire.bundle(wire.tag_at(start + 26h), [register()]),
      wire.bundle(wire.tag_at(start + 27h), [wire.bundle(1, [])]),
    ]

    for i, reason in ["too_far_ahead", "request_in_bundle", "runs_backward"] {
      expect ask(console, headed("passage", "A", faults[..=i])) == [refused([reason, "A"])]
      expect ask(console, wire.bundle(1, faults[..=i])).is_empty()
    }

    expect ask(console, headed("passage", "", faults)) == [refused(["bad_name"])]
    expect ask(console, headed("passage", "", faults + [wire.message("page")])).is_empty()
    expect times_logged("refused") == 8 and receive_the_rest(stand).is_empty()
  })
}

test "only the first element of the outermost bundle is a heading" {
  with_console_and_stand((console, stand, _) => {
    packet = each(
      heading("passage", "A"),
      wire.bundle(1, [page(1), heading("passage", "A")]),
      wire.bundle(1, [wire.bundle(1, []), heading("passage", "A"), page(1)]),
      wire.bundle(1, [headed("passage", "A", [page(1)])]),
      headed("pass*", "A", [page(1)]),
    )

    expect ask(console, packet).is_empty() and receive_all(stand).is_empty()
    expect logged_only("refused")
  })
}
