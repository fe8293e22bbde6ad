// Packets whose heading adds their cues to a passage, and the replies that they get.
import clock { FakeClock }
import fake_net
import system { FakeLog }
import ../wire
import ./harness {
  ask, expect_at, logged_only, receive_all, receive_the_rest, send, times_logged,
  with_console_and_stand,
}
import ./protocol { done, headed, heading, page, page_at, refused, register, withdrew }

with fake_net, Clock = FakeClock.new(), Log = FakeLog.new()

test "a passage's reply counts its cues, including those that go out at once" {
  with_console_and_stand((console, stand, start) => {
    later = [page_at(start + 1s, 3), page_at(start + 2s, 4)]
    expect ask(console, headed("passage", "A", [page(1), page(2)] + later))
      == [done("passage", "A", 3, 0)]
    expect receive_all(stand) == [wire.bundle(1, [page(1), page(2)])]
    expect receive_the_rest(stand) == later and Log.lines.is_empty()
  })
}

test "a heading acts at once whatever its bundle's tag, and makes no cue" {
  with_console_and_stand((console, stand, start) => {
    packet = wire.bundle(wire.tag_at(start + each(-1h, 1s, 25h)), [heading("passage", "A")])
    expect ask(console, packet) == [done("passage", "A", 0, 0)]
    expect receive_the_rest(stand).is_empty() and Log.lines.is_empty()
  })
}

test "a refusal gives the first reason that applies, and a malformed packet gets none" {
  with_console_and_stand((console, stand, start) => {
    faults = [
      page_at(start + 25h, 1),
      wire.bundle(wire.tag_at(start + 26h), [register()]),
      wire.bundle(wire.tag_at(start + 27h), [wire.bundle(1, [])]),
    ]

    for i, reason in ["too_far_ahead", "request_in_bundle", "runs_backward"] {
      expect ask(console, headed("passage", "A", faults[..=i])) == [refused([reason, "A"])]
      expect ask(console, wire.bundle(1, faults[..=i])).is_empty()
    }

    expect ask(console, headed("passage", "", faults)) == [refused(["bad_name"])]
    expect ask(console, headed("passage", "", faults + [wire.message("page")])).is_empty()
    expect times_logged("refused") == 8 and receive_the_rest(stand).is_empty()
  })
}

test "only the first element of the outermost bundle is a heading" {
  with_console_and_stand((console, stand, _) => {
    packet = each(
      heading("passage", "A"),
      wire.bundle(1, [page(1), heading("passage", "A")]),
      wire.bundle(1, [wire.bundle(1, []), heading("passage", "A"), page(1)]),
      wire.bundle(1, [headed("passage", "A", [page(1)])]),
      headed("pass*", "A", [page(1)]),
    )

    expect ask(console, packet).is_empty() and receive_all(stand).is_empty()
    expect logged_only("refused")
  })
}

test "a heading's reply follows the cues that go out at once" {
  with_console_and_stand((_, stand, start) => {
    (later, past) = (page_at(start + 1s, 3), page_at(start - 500ms, 2))
    send(stand, headed("passage", "A", [later, past, page(1)]))
    expect_at(stand, start, [wire.bundle(1, [page(1)]), past, done("passage", "A", 3, 0)])
    expect_at(stand, start + 1s, [later])
    expect receive_the_rest(stand).is_empty() and Log.lines.is_empty()
  })
}

test "names that aren't UTF-8 are told apart by their bytes, though the log shows them alike" {
  with_console_and_stand((console, stand, start) => {
    names: List<[u8; 4]> = [[0xff, 0, 0, 0], [0xfe, 0, 0, 0]]
    for i, name in names {
      named = concat(["/dispatcher/passage\0,s\0\0", name])
      expect ask(console, wire.bundle(1, [named, page_at(start + 1s, i + 1)])) == [
        concat(["/dispatcher/done\0\0\0\0,ssii\0\0\0passage\0", name, [0, 0, 0, 1, 0, 0, 0, 0]]),
      ]
    }

    expect ask(console, concat(["/dispatcher/withdraw\0\0\0\0,s\0\0", names[0]])) == [withdrew(1)]
    expect ask(console, concat(["/dispatcher/delay\0\0\0,si\0", names[1], u32(500).be_bytes()]))
      == [concat(["/dispatcher/done\0\0\0\0,ssi\0\0\0\0delay\0\0\0", names[1], [0, 0, 0, 1]])]
    expect_at(stand, start + 1.5s, [page_at(start + 1.5s, 2)])
    expect receive_the_rest(stand).is_empty()
    expect Log.lines.size == 2 and times_logged("passage \"\u{fffd}\"") == 2
  })
}
