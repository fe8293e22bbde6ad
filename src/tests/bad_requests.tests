// Requests with arguments that they don't take.
import clock { FakeClock }
import fake_net
import system { FakeLog }
import ../passages
import ../wire
import ./harness {
  add_to, ask, connect, connect_stand, receive_all, send, sleep_until, source_of, times_logged,
  with_console_and_stand,
}
import ./protocol { page, page_at, refused, register, unregister, unregistered }

with fake_net, Clock = FakeClock.new(), Log = FakeLog.new()

test "unregistering with arguments is refused, and the stand keeps all of its addresses" {
  with_console_and_stand((console, stand, _) => {
    second = connect_stand(["/page", "/bar"])
    for sender in [second.id(), console.id()] {
      for request in [
        wire.message("/dispatcher/unregister", ["/bar"]),
        wire.message("/dispatcher/unregister", [], [1]),
      ] {
        expect ask(sender, request) == [refused(["bad_arguments"])]
      }
    }

    expect Log.lines.size == 4 and times_logged(source_of(second)) == 2
    cues = [page(2), wire.message("/bar", [], [8])]
    for cue in cues { send(console, cue) }
    expect receive_all(second) == [wire.bundle(1, [cues[0]]), wire.bundle(1, [cues[1]])]

    // A message with no arguments needs no type tags.
    expect ask(second, unregister()[..each(28, 24)]) == [unregistered()]
    send(console, page(3))
    expect receive_all(second).is_empty()
    expect receive_all(stand) == [wire.bundle(1, [page(2)]), wire.bundle(1, [page(3)])]
  })
}

// Each type of argument, and the size of its value if that's all zeros.
const spare_arguments: List<(Text, Int)> = [
  ("i", 4),
  ("f", 4),
  ("s", 4),
  ("b", 4),
  ("h", 8),
  ("t", 8),
  ("d", 8),
  ("S", 4),
  ("c", 4),
  ("r", 4),
  ("m", 4),
  ("T", 0),
  ("F", 0),
  ("N", 0),
  ("I", 0),
  ("[]", 0),
]

test "every request refuses a spare argument of any type, and neither changes nor renews anything" {
  (verb, type_tags, values, reason) = each(
    ("register", "s", "/bow\0\0\0\0", "bad_addresses"),
    ("unregister", "", "", "bad_arguments"),
    ("withdraw", "", "", "bad_name"),
    ("withdraw", "s", "A\0\0\0", "bad_name"),
    ("delay", "si", "A\0\0\0\0\0\0\x01", "bad_delay"),
    ("passage", "s", "A\0\0\0", "bad_name"),
    ("replace", "s", "A\0\0\0", "bad_name"),
  )

  with_console_and_stand((console, stand, start) => {
    pages = [page_at(start + 59s, 1), page_at(start + 61s, 2)]
    add_to("A", console, pages)
    sleep_until(start + 30s)
    for (tag, size) in spare_arguments {
      fields = wire.padded("/dispatcher/{verb}") + wire.padded(",{type_tags}{tag}")
      request = concat([fields, values, "\0".repeat(size)])
      is_heading = passages.Verb.from_name(verb) is not none
      expect ask(stand, if is_heading { wire.bundle(1, [request]) } else { request })
        == [refused([reason])]
    }

    expect Log.lines.size == spare_arguments.size
    sleep_until(start + 62s)
    expect receive_all(stand) == pages[..1]
  })
}

test "a registration is refused for a bad address, then for too many, and then for a full table" {
  with_console_and_stand((_, stand, _) => {
    _others = List.filled_by(255, _ => connect_stand(["/x"]))
    newcomer = connect()
    texts = List.filled_by(17, i => "/part{i}")
    parts = texts.map(text => text[..])
    for i, (request, reason, words) in [
      (register(parts + ["/violin/*"]), "bad_addresses", "must be OSC addresses"),
      (register(parts), "too_many_addresses", "too many addresses"),
      (register(parts[..1]), "too_many_displays", "too many displays"),
    ] {
      expect ask(newcomer, request) == [refused([reason])]
      expect Log.lines.size == i + 1 and Log.lines[i].contains(words)
    }

    expect times_logged("refused to register {source_of(newcomer)}: ") == 3
    send(newcomer, page(1))
    expect receive_all(stand) == [wire.bundle(1, [page(1)])]
  })
}
