import fake_net
import system { FakeLog }

with fake_net, Log = FakeLog.new()

// Returns what's logged in `time`, if the system gives these counts in turn.
fn report(counts: [Int], time: Duration) -> List<Text> {
  socket = net.listen_udp("127.0.0.1", 9000)
  for count in counts { Datagrams.get_option.answer_next(:ok(:number(count))) }
  tasks.cancel_when(() => { _ = tasks.sleep(time) }, () => report_losses(socket))
  copy Log.lines
}

fn lost(count: Int) -> Text {
  "lost {count} datagrams that came faster than they could be handled"
}

test "each loss is logged once, even one just before a shutdown" {
  expect report([0, 64, 64, 70], 3500ms) == [lost(64), lost(6)]
}

test "the system's count may wrap around" {
  expect report([0xffff_fffe, 3], 1500ms) == [lost(0xffff_fffe), lost(5)]
}

test "if the system keeps no count, that's logged once, and the server isn't stopped" {
  Datagrams.get_option.answer_next(:failed(:absent))
  socket = net.listen_udp("127.0.0.1", 9000)
  expect tasks.cancel_when(() => tasks.sleep(5s), () => report_losses(socket)) is :woke
  expect Log.lines.size == 1
}

test "a buffer that's smaller than was asked for is logged" {
  socket = net.listen_udp("127.0.0.1", 9000)
  enlarge(socket)
  expect Log.lines.is_empty()

  Datagrams.get_option.answer_next(:ok(:number(212_992)))
  enlarge(socket)
  expect Log.lines.size == 1 and Log.lines[0].contains("only 212992 bytes")
}
