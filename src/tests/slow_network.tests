// A network that's slow to send, or that blocks, so that the server falls behind.
import clock { FakeClock }
import fake_net
import net
import system { FakeLog }
import tasks
import ../wire
import ./harness {
  connect, connect_stand, receive_all, receive_within, register_stand, send, send_as_console,
  send_time, sleep_until, with_server,
}
import ./protocol { page, page_at, register, registered }

with fake_net, Clock = FakeClock.new(), Log = FakeLog.new()

// Gives another stand a passage whose cues fall due twice as fast as they can be sent, and returns
// once the server is behind on it. It has no time to wait for the next 100 ms and more.
fn fall_behind(other: net.Socket) -> List<List<u8>> {
  register_stand(other, ["/beat"])
  start = Clock.now() + 1s
  passage = List.filled_by(200, i => {
    wire.bundle(wire.tag_at(start + send_time / 2 * i), [wire.message("/beat", ["{i}"])])
  })

  for packet in passage { send_as_console(packet) }
  sleep_until(start + 10ms)
  passage
}

// Has the server spend 200 ms on cues for another stand, from `time` on.
fn keep_busy(time: Moment) -> net.Socket {
  other = connect()
  send(other, register(["/beat"]))
  for _ in 0..100 {
    send_as_console(wire.bundle(wire.tag_at(time), [wire.message("/beat")]))
  }

  other
}

test "a shutdown doesn't leave a cue with only some of its stands" {
  stands = List.filled_by(3, _ => connect())
  packet = page_at(Clock.now(), 1)
  with_server(link: :slow, () => {
    for stand in stands { register_stand(stand) }
    send_as_console(packet)
    _ = tasks.sleep(send_time + 1ms)
  })

  for stand in stands { expect receive_all(stand) == [packet] }
}

test "whenever a shutdown comes, each cue reaches every stand, or none and is counted in the log" {
  (stop_after, backlog_size) = (1ms * each(1..30), each(1..=4))
  stands = List.filled_by(3, _ => connect())
  due = Clock.now() + 1s
  backlog = List.filled_by(backlog_size, i => page_at(due, i))
  with_server(link: :slow, () => {
    for stand in stands { register_stand(stand) }
    for packet in backlog { send_as_console(packet) }
    sleep_until(due + stop_after)
  })

  received = stands.map(stand => receive_all(stand))
  sent = backlog[..received[0].size]
  for datagrams in received { expect datagrams == sent }

  unsent = backlog.size - sent.size
  cut_short = "stopping; cues that were due but weren't sent: {unsent}"
  stopped: List<Text> = ["stopping; cues still waiting: 0"]
  expect Log.lines == if unsent == 0 { stopped } else { [cut_short] + stopped }
}

test "an overdue cue doesn't wait for the end of a passage that the server is behind on" {
  with_server(link: :slow, () => {
    stand = connect_stand()
    start = Clock.now() + 1s
    passage = List.filled_by(200, i => page_at(start + 1ms * i, i))
    for packet in passage { send_as_console(packet) }
    sleep_until(start + 10ms)

    urgent = page_at(Clock.now() - 1h, -1)
    send_as_console(urgent)
    expect receive_all(stand).find(urgent) is some(place) and place < 30
  })
}

test "at any pace, the port is read once the cues that were due when a datagram came have gone" {
  (gap, delay) = (500us * each(1..=5), 1ms * each(1..20))
  with_server(link: :slow, () => {
    stand = connect_stand()
    start = Clock.now() + 1s
    times = List.filled_by(100, i => start + gap * i)
    for i, time in times { send_as_console(page_at(time, i)) }
    sleep_until(start + delay)

    urgent = page_at(Clock.now() - 1h, -1)
    send_as_console(urgent)
    sent = Udp.reply.calls.size - 1  // The first was the reply to the registration.
    read_by = Clock.now() + send_time * (times.count(time => time <= Clock.now()) - sent)
    expect receive_all(stand).find(urgent) is some(place)
      and place <= times.count(time => time <= read_by)
  })
}

test "a server that's behind still reads the largest cue" {
  with_server(link: :slow, () => {
    (stand, other, console) = (connect_stand(), connect(), connect())
    passage = fall_behind(other)
    largest = wire.bundle(1, [wire.message("/page", ["x".repeat(65_471)])])
    send(console, largest)
    expect receive_all(other) == passage
    expect receive_all(stand) == [largest] and Log.lines.is_empty()

    // It was read when there was no time to wait.
    expect Udp.receive_now returned :ok(65_504, _)
  })
}

test "the network's report of an undelivered datagram doesn't stop a server that's behind" {
  with_server(link: :slow, () => {
    other = connect()
    passage = fall_behind(other)
    Udp.receive_now.answer_next(:refused)
    expect receive_all(other) == passage
    expect Udp.receive_now returned :refused
    _ = connect_stand()
  })
}

test "a stand that registers again in time keeps its cues, though the server is busy" {
  with_server(link: :slow, () => {
    lease_end = Clock.now() + 60s
    stand = connect_stand()
    sleep_until(lease_end - 1s)
    _other = keep_busy(lease_end - 100ms)
    packet = page_at(lease_end + 50ms, 1)
    send_as_console(packet)
    sleep_until(lease_end - 50ms)
    send(stand, register())
    sleep_until(lease_end + 1s)
    expect receive_all(stand) == [packet, registered()]
    expect Log.lines.is_empty()
  })
}

test "however busy the server is as a lease ends, a stand gets each cue that it's registered for" {
  busy_from = 1ms * each(-400, -150, -20, 20)
  (renews, queued_ahead) = each((false, 0), (true, 0), (true, 20))
  with_server(link: :slow, () => {
    lease_end = Clock.now() + 60s
    stand = connect_stand()
    sleep_until(lease_end - 1s)
    _other = keep_busy(lease_end + busy_from)
    pages = [-100, -1, 1, 100, 500].map(ms => page_at(lease_end + 1ms * ms, ms))
    for packet in pages { send_as_console(packet) }
    sleep_until(lease_end - 5ms)
    for _ in 0..queued_ahead { send_as_console(wire.message("/beat")) }
    if renews { send(stand, register()) }
    sleep_until(lease_end + 1s)

    // One that didn't renew may get more while the server is busy, but none once it has caught up.
    received = receive_all(stand).filter(datagram => datagram != registered())
    expect received == pages[..received.size]
    expect if renews { received.size == 5 } else { 2 <= received.size <= 4 }
    expect Log.lines.any(line => line.contains("didn't register again in time")) == not renews
  })
}

test "each blocked send holds up the other stands for at most 10 s, and is logged" {
  blocked = each(1, 2)
  with_server(link: :blocked("/off"), () => {
    for _ in 0..blocked { send(connect(), register(["/off"])) }

    stand = connect_stand()
    start = Clock.now()
    send_as_console(wire.bundle(1, [wire.message("/off"), page(1)]))
    expect receive_within(stand, 1m) == wire.bundle(1, [page(1)])
      and Clock.now() <= start + 10s * blocked
    expect Log.lines.count(line => line.starts_with("couldn't send to")) == blocked
  })
}
