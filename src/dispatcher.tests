// The loop's timing, failures of its socket, and whatever else needs the dispatcher's private
// names. Each other topic has a file in tests/.
import clock { FakeClock }
import fake_net
import system { FakeLog }
import ./tests/harness { connect_stand, expect_at, receive_all, send, send_as_console, with_server }
import ./tests/protocol { done, headed, page_at, register, registered }
import ./wire

with fake_net, Clock = FakeClock.new(), Log = FakeLog.new()

test "traffic that never pauses doesn't hold up a waiting cue" {
  with_server(() => {
    stand = connect_stand()
    packet = page_at(Clock.now() + 1h, 1)
    send_as_console(packet)
    _ = tasks.sleep(10ms)

    // From here the cue is due, and each of the server's waits finds a datagram. The replies to
    // those show how many it handled first.
    Clock.ms += 1h.ms()
    for _ in 0..50 { send(stand, register()) }
    expect receive_all(stand) == [packet] + List.filled(50, registered())
  })
}

test "cues that are a millisecond apart each go out in their own millisecond" {
  with_server(() => {
    stand = connect_stand()
    start = Clock.now() + 1s
    for i in 0..20 { send_as_console(page_at(start + 1ms * i, i)) }
    for i in 0..20 {
      expect_at(stand, start + 1ms * i, [page_at(start + 1ms * i, i)])
    }
  })
}

test "cues that are due together aren't spaced out" {
  with_server(() => {
    stand = connect_stand()
    due = Clock.now() + 1s
    for i in 0..200 { send_as_console(page_at(due, i)) }
    for i in 0..200 { expect_at(stand, due, [page_at(due, i)]) }
  })
}

test "a send that fails is logged, and the other displays and later cues still go out" {
  with_server(() => {
    (violin, horn) = (connect_stand(), connect_stand())
    (first, second) = (page_at(Clock.now(), 1), page_at(Clock.now(), 2))
    Udp.reply.answer_next(each(:refused, :timed_out))
    for packet in [first, second] { send_as_console(packet) }
    expect receive_all(violin) == [second] and receive_all(horn) == [first, second]
    expect Log.lines.size == 1 and Log.lines[0].starts_with("couldn't send to")
  })
}

test "the network's report of an undelivered datagram doesn't stop the server" {
  Udp.receive.answer_next(:refused)
  with_server(() => {
    _ = tasks.sleep(1ms)  // This lets the server take that answer, and not the stand.
    expect Udp.receive returned :refused
    _ = connect_stand()
  })
}

test "a socket that fails stops the server" {
  socket = net.listen_udp("127.0.0.1", 9000)
  Udp.receive.answer_next(each(:closed, :malformed))
  expect not tasks.cancel_when(() => serve(socket), () => { _ = tasks.sleep(1s) })
}

test "a socket that fails is noticed even when there's no time to wait" {
  socket = net.listen_udp("127.0.0.1", 9000)
  var datagram = List<u8>()
  Udp.receive_now.answer_next(:closed)
  expect listen(socket, edit datagram, 0s) is :socket_failed
}

test "a shutdown that cuts a backlog short logs how much of it wasn't sent" {
  socket = net.listen_udp("127.0.0.1", 9000)
  dispatcher = Dispatcher(socket)
  backlog = List.filled(3, cues.split(packet.read(wire.message("/page")))[0])
  tasks.cancel_when(() => dispatcher.send_cues(backlog), () => {})
  expect Log.lines == ["stopping; cues that were due but weren't sent: 3"]
}

// A reply has no reason for a cue that's too large, and needs none.
test "the largest cue that can be read with a heading can be sent" {
  socket = net.listen_udp("127.0.0.1", 9000)
  var dispatcher = Dispatcher(socket)
  largest = headed("passage", "A", [wire.message("/page", ["x".repeat(65_467)])])
  expect largest.size <= receive_limit < largest.size + 4
  dispatcher.receive(net.fake_sender([127, 0, 0, 1], 9001), largest, Clock.now())
  expect Udp.reply.calls.map(call => call.args.bytes) == [done("passage", "A", 1, 0)]
}
