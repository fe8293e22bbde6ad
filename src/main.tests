// These tests run the real main on a simulated network and clock.
import tasks
import server/scenarios { checkpoint, move_clock, send_sigterm, udp_connect_to, wait, write_bytes }
import ./tests/protocol {
  delay_by, delayed, done, headed, heading, page, refused, registered, unregister, unregistered,
}
import ./wire { bundle, message }

with scenarios

fn with_server(scenario: fn()) {
  scenarios.run(main, settings: ["--listen", "127.0.0.1:8090"], scenario)
}

// Sends a datagram, and returns the next one that arrives within the limit, or nothing.
fn send(client: Str, datagram: [u8], limit: Duration = 10ms) -> List<u8> {
  udp_connect_to(client, 8090)
  write_bytes(client, datagram, limit).bytes()
}

fn receive(stand: Str, limit: Duration = 10ms) -> List<u8> { send(stand, [], limit) }

// Returns all that has reached a stand and hasn't been read yet.
fn receive_all(stand: Str) -> List<List<u8>> {
  var datagrams = List<List<u8>>()
  loop {
    datagram = receive(stand)
    if datagram.is_empty() { return datagrams }
    datagrams.push(datagram)
  }
}

// Expects silence until just before `moment`, and returns what arrives just after it. Reading the
// clock after a receive would be less exact, since a scene pauses once a datagram has arrived.
fn receive_at(stand: Str, moment: Moment) -> List<u8> {
  expect receive(stand, moment - now() - 1ms).is_empty()
  receive(stand, 3ms)
}

// A packet of cues with no heading never gets a reply.
fn cue(datagram: [u8]) { expect send("console", datagram, 1ms).is_empty() }

fn now() -> Moment { Moment.from_ms(checkpoint().at) }

fn tag_in(delay: Duration) -> u64 { wire.tag_at(now() + delay) }

fn register(stand: Str, addresses: [Str]) {
  expect send(stand, protocol.register(addresses)) == registered()
}

test "a display registers, or is told why it can't" {
  with_server(() => {
    register("violin", ["/violin/page", "/all/restart"])

    since = checkpoint()
    for bad in ["page", "/violin/*", "/dispatcher/done"] {
      expect send("violin", protocol.register(["/good", bad])) == refused(["bad_addresses"])
    }

    expect since.was_logged("the arguments must be OSC addresses")
  })
}

test "each of a display's 16 addresses counts, and a 17th refuses the whole registration" {
  with_server(() => {
    addresses = List.filled_by(17, i => "/part{i}")
    names = addresses.map(address => address[..])
    register("violin", names[..16])
    expect send("violin", protocol.register(names)) == refused(["too_many_addresses"])

    messages = names.map(name => message(name))
    cue(bundle(1, messages))
    expect receive_all("violin") == [bundle(1, messages[..16])]
  })
}

test "a display gets no more cues once it has unregistered, or been silent for a minute" {
  with_server(() => {
    for stand in ["violin", "horn", "harp"] { register(stand, ["/page"]) }
    expect send("harp", unregister()) == unregistered()
    move_clock(2h)  // Setting the date doesn't end a lease.
    wait(50s)
    cue(page(1))
    expect receive("harp").is_empty()
    for stand in ["violin", "horn"] { expect receive(stand) == bundle(1, [page(1)]) }

    since = checkpoint()
    register("violin", ["/page"])
    wait(10s)
    cue(page(2))
    expect receive("violin") == bundle(1, [page(2)])
    expect receive("horn").is_empty()
    expect since.was_logged("didn't register again in time")
  })
}

test "a malformed datagram or an unknown request is logged, and gets no reply" {
  with_server(() => {
    since = checkpoint()
    expect send("stranger", "hello").is_empty()
    expect since.was_logged("it ends in the middle of a field")
    expect send("stranger", message("/dispatcher/done", ["register"])).is_empty()
    expect since.was_logged("it isn't a request that the server knows")
  })
}

test "an immediate or overdue cue goes out at once, as a bundle" {
  with_server(() => {
    register("violin", ["/page"])
    cue(page(1))
    expect receive("violin") == bundle(1, [page(1)])
    for time in [0, 1, tag_in(-1h), tag_in(0s)] {
      cue(bundle(time, [page(2)]))
      expect receive("violin") == bundle(time, [page(2)])
    }
  })
}

test "each cue is held until its own time, and is sent once" {
  with_server(() => {
    register("violin", ["/page"])
    start = now()
    (first, second) = (tag_in(1234ms), tag_in(5s))
    cue(bundle(first, [bundle(second, [page(2)]), page(1)]))
    expect receive_at("violin", start + 1234ms) == bundle(first, [page(1)])
    expect receive_at("violin", start + 5s) == bundle(second, [page(2)])
    expect receive("violin", 10s).is_empty()
  })
}

test "a waiting cue follows the clock when it's set back or forward" {
  with_server(() => {
    register("violin", ["/page"])
    packet = bundle(tag_in(2s), [page(1)])
    cue(packet)
    move_clock(-1h)
    expect receive("violin", 5s).is_empty()
    move_clock(1h)
    expect receive("violin", 110ms) == packet
  })
}

test "all of a large backlog reaches every stand, once and in order" {
  with_server(() => {
    for stand in ["violin", "horn"] { register(stand, ["/page"]) }
    time = tag_in(1h)
    backlog = List.filled_by(200, i => bundle(time, [page(i)]))
    for packet in backlog { cue(packet) }
    move_clock(1h)
    wait(110ms)
    for stand in ["violin", "horn"] { expect receive_all(stand) == backlog }
  })
}

test "all of a packet's overdue cues go out, the earliest first" {
  with_server(() => {
    register("violin", ["/page"])
    overdue = List.filled_by(200, i => bundle(u64(2 + i), [page(i)]))
    cue(bundle(1, overdue.reversed()))
    expect receive_all("violin") == overdue
  })
}

test "a new cue doesn't overtake a waiting one that's due" {
  with_server(() => {
    register("violin", ["/page"])
    time = tag_in(1h)
    (waiting, new) = (bundle(time, [page(1)]), bundle(each(1, time), [page(2)]))
    cue(waiting)
    move_clock(1h)  // The new cue's arrival is the server's first chance to notice this.
    cue(new)
    expect receive_all("violin") == [waiting, new]
  })
}

test "a waiting cue doesn't go to a display whose minute ran out while the port was quiet" {
  with_server(() => {
    start = now()
    register("horn", ["/page"])
    wait(1s)
    register("violin", ["/page"])
    (last, too_late) = (start + 59_990ms, start + 60_010ms)
    packets = [last, too_late].map(moment => bundle(wire.tag_at(moment), [page(1)]))
    for packet in packets { cue(packet) }
    wait(70s)
    expect receive_all("horn") == packets[..1]
    expect receive_all("violin") == packets
  })
}

test "each display gets just its own messages, once, together and in order" {
  with_server(() => {
    register("violin", ["/page", "/bow", "/page"])
    register("horn", ["/mute", "/page"])
    register("harp", ["/pedal"])
    (bow, mute) = (message("/bow"), message("/mute"))
    cue(bundle(1, [page(2), mute, bow, page(1)]))
    expect receive("violin") == bundle(1, [page(2), bow, page(1)])
    expect receive("horn") == bundle(1, [page(2), mute, page(1)])
    for stand in ["violin", "horn", "harp"] { expect receive(stand).is_empty() }
  })
}

test "a message with wildcards reaches each display that it matches, once and unchanged" {
  with_server(() => {
    register("violin", ["/violin1/page", "/violin2/page"])
    register("viola", ["/viola/page"])
    register("horn", ["/horn/page"])
    (strings, everyone) = (message("/viol*/page"), message("/*/*"))
    cue(bundle(1, [strings, everyone]))
    expect receive("violin") == bundle(1, [strings, everyone])
    expect receive("viola") == bundle(1, [strings, everyone])
    expect receive("horn") == bundle(1, [everyone])
  })
}

test "a cue goes to the displays that are registered when it's due" {
  with_server(() => {
    register("violin", ["/page"])
    packet = bundle(tag_in(1s), [page(1)])
    cue(packet)
    register("violin", ["/bow"])
    register("horn", ["/page"])
    expect receive("horn", 2s) == packet
    expect receive("violin").is_empty()

    since = checkpoint()
    cue(message("/pedal"))
    expect since.was_logged("no display is registered for the cue that begins with /pedal")
  })
}

test "no part of a refused packet goes out, and the log says why" {
  with_server(() => {
    register("violin", ["/page"])
    for (bad, reason) in [
      (bundle(tag_in(3s), [bundle(tag_in(2s), [page(3)])]), "is timed earlier than the bundle"),
      (bundle(tag_in(3s), [bundle(1, [page(3)])]), "a nested bundle (immediately) is timed"),
      (bundle(tag_in(25h), [page(3)]), "more than 24 hours ahead"),
      (message("page"), "a message's address isn't valid"),
      (protocol.register(["/page"]), "can't be in a bundle"),
    ] {
      since = checkpoint()
      cue(bundle(1, [page(1), bundle(tag_in(1s), [page(2)]), bad]))
      expect since.was_logged(reason)
      expect receive("violin", 5s).is_empty()
    }
  })
}

test "the log shows which tag was earlier, even by less than a microsecond" {
  with_server(() => {
    since = checkpoint()
    cue(bundle(0xeee8_5d37_8000_1000, [bundle(0xeee8_5d37_8000_0800, [page(1)])]))
    expect since.was_logged("their tags are 0xeee85d3780000800 and 0xeee85d3780001000")
  })
}

test "a cue that's a year ahead is refused, and doesn't wait" {
  with_server(() => {
    register("violin", ["/page"])
    since = checkpoint()
    cue(bundle(tag_in(24h * 365), [page(2)]))
    expect since.was_logged("more than 24 hours ahead")
    send_sigterm()
    expect since.was_logged("stopping; cues still waiting: 0")
  })
}

test "consoles that send at once each get their bundle through whole" {
  with_server(() => {
    register("violin", ["/page"])
    time = tag_in(10s)
    packets = List.filled_by(3, i => bundle(time, [page(i), page(i + 10)]))
    simulate(only: [], () => tasks.each_index(3, i => { _ = send("console-{i}", packets[i]) }))
    wait(10s)
    expect List.filled_by(3, _ => receive("violin")).sorted() == packets
  })
}

test "of consoles that replace a passage at once, just one's cues are left, and all of them" {
  with_server(() => {
    register("violin", ["/page"])
    times = [tag_in(10s), tag_in(11s)]
    tempos = List.filled_by(3, i => times.map(time => bundle(time, [page(i)])))
    replies = simulate(
      only: [],
      () => tasks.map_index(3, i => send("console-{i}", headed("replace", "A", tempos[i]), 1s)),
    )
    expect replies.sorted() == [0, 2, 2].map(withdrawn => done("replace", "A", 2, withdrawn))
    wait(12s)
    expect tempos.has(receive_all("violin"))
  })
}

test "the delays of consoles that send at once all add up" {
  with_server(() => {
    register("violin", ["/page"])
    start = now()
    packet = bundle(tag_in(10s), [heading("passage", "A"), page(1)])
    expect send("console", packet) == done("passage", "A", 1, 0)
    delays = [1000, 2000, 4000].map(ms => delay_by("A", ms))
    replies = simulate(only: [], () => tasks.map_index(3, i => send("console-{i}", delays[i], 1s)))
    expect replies == List.filled(3, delayed("A", 1))
    expect receive_at("violin", start + 17s) == bundle(wire.tag_at(start + 17s), [page(1)])
    expect receive("violin", 10s).is_empty()
  })
}

test "a shutdown neither waits for a cue nor sends it early" {
  with_server(() => {
    register("violin", ["/page"])
    cue(bundle(tag_in(5s), [page(1)]))
    since = checkpoint()
    send_sigterm()
    expect since.exit_codes() == [0] and checkpoint().at - since.at < 1000
    expect since.was_logged("stopping; cues still waiting: 1")
    expect receive("violin", 10s).is_empty()
  })
}
