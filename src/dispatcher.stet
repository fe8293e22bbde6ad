// The server's loop. One task owns all of the state, and handles one datagram at a time. The parts
// say what it does with each one.
part dispatcher/receiving, dispatcher/answering, dispatcher/accepting, dispatcher/sending

import net
import tasks
import ./cues { Cue, RunsBackward }
import ./displays { Displays, OutsideLimits }
import ./logging { host_and_port, log_delay, log_overdue, log_withdrawal }
import ./osc/message { Malformed, Message }
import ./osc/packet { Packet }
import ./overdue { earliest_overdue, is_overdue }
import ./own_address
import ./passages { BadDelay, BadName, Delay, Heading, Withdrawal }
import ./refusals
import ./replies { Reply }
import ./requests { BadAddresses, SpareArguments, UnknownRequest }
import ./schedule { DelayTooLong, Full, Schedule, TooFarAhead }

// No UDP datagram is larger, so none is dropped without a line in the log.
const receive_limit = 65_535

// A wait doesn't notice when the clock is set, so the clock is read this often while a cue waits.
const clock_check_interval = 100ms

// `none_unread` means that the port was seen to be empty. A wait that ends with `nothing` may not
// have looked.
type Heard = datagram(net.Peer) | none_unread | nothing | socket_failed

type Dispatcher { socket: net.SocketId, displays: Displays, schedule: Schedule }

fn Dispatcher.new(socket: net.Socket) -> Dispatcher {
  Dispatcher { socket: socket.id(), displays: displays.new(), schedule: schedule.new() }
}

// Returns true once it's canceled, or false if the socket fails.
pub fn serve(socket: net.Socket) -> Bool {
  // No cue goes out before its time, and nothing else goes out but replies.
  claim before Dispatcher.send_cue(_, cue) {
    last Clock.now() returned now and cue.time.has_come(now)
  }

  claim never uses Udp.reply except [Dispatcher.send_cue, Dispatcher.reply]

  // However a wait ends, the cues that are due go out before a datagram is handled, and before the
  // next wait.
  claim before Dispatcher.receive { has_sent_due_cues() }
  claim before listen { has_sent_due_cues() }
  claim before Schedule.take_due(_, now) {
    last Clock.now() returned now and after listen returned _ { Clock.now called }
  }

  // What the schedule hands over is only sent once.
  claim before Dispatcher.send_cues {
    (after Dispatcher.send_cues returned _ {
      Schedule.take_due called or Schedule.admit returned _
    })
  }

  // A new cue can't overtake a waiting one.
  claim before Dispatcher.receive(dispatcher, _, _, now) {
    last Clock.now() returned now
      and every cue in dispatcher.schedule.waiting { not cue.time.has_come(now) }
  }

  // A cue that was due as the request was read isn't there to be withdrawn.
  claim before Schedule.withdraw(held) {
    last Clock.now() returned now and every cue in held.waiting { not cue.time.has_come(now) }
  }

  // Nor is it there to be delayed.
  claim before Schedule.delay(held, _, now) {
    last Clock.now() returned now and every cue in held.waiting { not cue.time.has_come(now) }
  }

  // Each datagram is handled as it arrived, before the next is read.
  claim never uses Udp.receive except [listen]
  claim before listen(_, into) {
    into.is_empty() and after listen(_, bytes) returned :datagram(sender) {
      Dispatcher.receive(_, sender, bytes) called
    }
  }

  // A display isn't dropped while its renewal may be unread, or a cue from its lease is unsent.
  claim before Displays.remove_expired(now: time) { last Clock.monotonic() returned time }
  claim before Displays.remove_expired { last listen() returned :none_unread }
  claim before Displays.remove_expired { has_sent_due_cues() }
  claim before Displays.remove_expired {
    after Clock.monotonic returned _ { listen called }
  }

  // But no wait runs past the end of a lease, and an empty port ends those that have run out.
  claim before listen(_, _, limit) { last Dispatcher.time_to_wait() returned limit }
  claim before listen {
    after listen returned :none_unread { Displays.remove_expired called }
  }

  // A lease begins by the clock's own reading, so none is cut short.
  claim before Displays.register(now: time) { last Clock.monotonic() returned time }

  // The server is never its own display.
  claim before Displays.register(_, peer) { last own_address.leads_back(_, peer) returned false }

  // Nothing ends the loop but a shutdown or a failed socket.
  claim if result {
    last is_stopping() returned true
  } else {
    last listen() returned :socket_failed
  }

  var dispatcher = Dispatcher(socket)
  var datagram = List<u8>()
  while not is_stopping() {
    datagram.clear()
    began = Clock.monotonic()
    heard = listen(socket, edit datagram, dispatcher.time_to_wait(Clock.now(), began))

    // Both steps use one reading of the clock, so that a new cue can't overtake a waiting one.
    now = Clock.now()
    dispatcher.send_cues(dispatcher.schedule.take_due(now))
    match heard {
      :datagram(sender) => dispatcher.receive(sender, datagram, now)
      :none_unread => dispatcher.drop_silent_displays(began)
      :nothing => {}
      :socket_failed => return false
    }
  }

  Log.line("stopping; cues still waiting: {dispatcher.schedule.waiting.size}")
  true
}

// Since each wait, the schedule has been asked for its due cues, and its answer has been sent.
spec fn has_sent_due_cues() -> Bool {
  (after listen returned _ { Schedule.take_due called })
    and after Schedule.take_due returned due { Dispatcher.send_cues(_, due) returned _ }
}

// Reads the next datagram, and waits up to `limit` for one.
fn listen(socket: net.Socket, edit datagram: List<u8>, limit: Duration) -> Heard {
  // The port is read even if there's no time to wait, and whatever is read is passed on.
  claim if limit == 0s { Udp.receive_now called }
  claim Udp.receive.calls.size + Udp.receive_now.calls.size == 1
  claim every Udp.receive(_, bytes) returned received {
    if received is :ok(_, sender) { result == :datagram(sender) and datagram == bytes }
  }

  claim every Udp.receive_now(_, bytes) returned received {
    if received is :ok(_, sender) { result == :datagram(sender) and datagram == bytes }
  }

  claim (result is :none_unread) == (Udp.receive_now returned :empty)

  // Only a broken socket counts as failed, and not anything that the network delivers or reports.
  claim (result is :socket_failed)
    == (Udp.receive_now returned :closed
      or Udp.receive returned :closed
      or Udp.receive returned :malformed)

  // A read silently drops a datagram that it has no room for, so each has room for any.
  claim before Udp.receive(_, _, max_bytes) { max_bytes >= 65_535 }
  claim before Udp.receive_now(_, _, max_bytes) { max_bytes >= 65_535 }

  // A wait of 0s would be canceled before it had looked at the port.
  if limit == 0s {
    return match Udp.receive_now(socket, edit datagram, receive_limit) {
      :ok(_, sender) => :datagram(sender)
      :empty => :none_unread
      :refused => :nothing
      :closed => :socket_failed
    }
  }

  match tasks.limit_waits(limit, () => Udp.receive(socket, edit datagram, receive_limit)) {
    :ok(_, sender) => :datagram(sender)
    :refused | :timed_out | :canceled => :nothing
    :closed | :malformed => :socket_failed
  }
}

// Gives the other tasks a turn, and returns whether one of them has canceled this one.
fn is_stopping() -> Bool { not tasks.yield_now() }

fn Dispatcher.time_to_wait(self, now: Moment, monotonic: MonotonicTime) -> Duration {
  // A wait never runs past a cue's time, or for long enough to miss that the clock was set.
  claim every cue in @schedule.waiting {
    result <= 100ms and (result == 0s or now + result <= cue.time.moment())
  }

  // Nor does it run past the end of a lease.
  claim every _, display in @displays.by_peer {
    result == 0s or result <= display.expires - monotonic
  }

  var limit = forever
  if @schedule.next_moment() is some(next) { limit = min(next - now, clock_check_interval) }
  for _, display in @displays.by_peer { limit = min(limit, display.expires - monotonic) }
  max(limit, 0s)
}

// All that had arrived by `heard_until` has been handled, including any renewals.
fn Dispatcher.drop_silent_displays(edit self, heard_until: MonotonicTime) {
  claim every _, display in @displays.by_peer { heard_until < display.expires }
  claim identical(@schedule, old @schedule)

  for peer in @displays.remove_expired(heard_until) {
    Log.line("dropped the display at {host_and_port(peer)}, which didn't register again in time")
  }
}
