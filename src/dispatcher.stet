// The server's loop. One task owns all of the state, and handles one datagram at a time.
part dispatcher/sending

import net
import tasks
import ./cues { Cue, RunsBackward }
import ./displays { Displays }
import ./logging { host_and_port, log_delay, log_overdue, log_withdrawal }
import ./osc/message { Malformed, Message }
import ./osc/packet { Packet }
import ./overdue { earliest_overdue, is_overdue }
import ./own_address
import ./passages { BadDelay, BadName, Delay, Heading, Reply, Withdrawal }
import ./requests { UnknownRequest }
import ./schedule { DelayTooLong, Full, Schedule, TooFarAhead }

// No UDP datagram is larger, so none is dropped without a line in the log.
const receive_limit = 65_535

// The most that a datagram can carry over IPv4.
const send_limit = 65_507

// A wait doesn't notice when the clock is set, so the clock is read this often while a cue waits.
const clock_check_interval = 100ms

type Unsendable = too_large | request_in_bundle

data FromDisplay {}

// `none_unread` means that the port was seen to be empty. A wait that ends with `nothing` may not
// have looked.
type Heard = datagram(net.Peer) | none_unread | nothing | socket_failed

type Dispatcher { socket: net.SocketId, displays: Displays, schedule: Schedule }

// Returns true once it's canceled, or false if the socket fails.
pub fn serve(socket: net.Socket) -> Bool {
  // No cue goes out before its time, and nothing else goes out but replies.
  claim before Dispatcher.send_cue(_, cue) {
    last Clock.now() returned now and cue.time.has_come(now)
  }

  claim never uses Udp.reply except [Dispatcher.send_cue, Dispatcher.answer, Dispatcher.reply]

  // However a wait ends, the cues that are due go out before a datagram is handled, and before the
  // next wait.
  claim before Dispatcher.receive { has_sent_due_cues() }
  claim before listen { has_sent_due_cues() }
  claim before Schedule.take_due(_, now) {
    last Clock.now() returned now and after listen returned _ { Clock.now called }
  }

  // What the schedule hands over is only sent once.
  claim before Dispatcher.send_cues {
    (after Dispatcher.send_cues returned _ {
      Schedule.take_due called or Schedule.admit returned _
    })
  }

  // A new cue can't overtake a waiting one.
  claim before Dispatcher.receive(dispatcher, _, _, now) {
    last Clock.now() returned now
      and every cue in dispatcher.schedule.waiting { not cue.time.has_come(now) }
  }

  // A cue that was due as the request was read isn't there to be withdrawn.
  claim before Schedule.withdraw(held) {
    last Clock.now() returned now and every cue in held.waiting { not cue.time.has_come(now) }
  }

  // Nor is it there to be delayed.
  claim before Schedule.delay(held, _, now) {
    last Clock.now() returned now and every cue in held.waiting { not cue.time.has_come(now) }
  }

  // Each datagram is handled as it arrived, before the next is read.
  claim never uses Udp.receive except [listen]
  claim before listen(_, into) {
    into.is_empty() and after listen(_, bytes) returned :datagram(sender) {
      Dispatcher.receive(_, sender, bytes) called
    }
  }

  // A display isn't dropped while its renewal may be unread, or a cue from its lease is unsent.
  claim before Displays.remove_expired(now: time) { last Clock.monotonic() returned time }
  claim before Displays.remove_expired { last listen() returned :none_unread }
  claim before Displays.remove_expired { has_sent_due_cues() }
  claim before Displays.remove_expired {
    after Clock.monotonic returned _ { listen called }
  }

  // But no wait runs past the end of a lease, and an empty port ends those that have run out.
  claim before listen(_, _, limit) {
    last Dispatcher.time_to_wait() returned limit
      and after listen returned :none_unread { Displays.remove_expired called }
  }

  // A lease begins by the clock's own reading, so none is cut short.
  claim before Displays.register(now: time) { last Clock.monotonic() returned time }

  // The server is never its own display.
  claim before Displays.register(_, peer) { last own_address.leads_back(_, peer) returned false }

  // Nothing ends the loop but a shutdown or a failed socket.
  claim if result {
    last is_stopping() returned true
  } else {
    last listen() returned :socket_failed
  }

  var dispatcher = Dispatcher {
    socket: socket.id(),
    displays: displays.new(),
    schedule: schedule.new(),
  }

  var datagram = List<u8>()
  while not is_stopping() {
    datagram.clear()
    began = Clock.monotonic()
    heard = listen(socket, edit datagram, dispatcher.time_to_wait(Clock.now(), began))

    // Both steps use one reading of the clock, so that a new cue can't overtake a waiting one.
    now = Clock.now()
    dispatcher.send_cues(dispatcher.schedule.take_due(now))
    match heard {
      :datagram(sender) => dispatcher.receive(sender, datagram, now)
      :none_unread => dispatcher.drop_silent_displays(began)
      :nothing => {}
      :socket_failed => return false
    }
  }

  Log.line("stopping; cues still waiting: {dispatcher.schedule.waiting.size}")
  true
}

// Since each wait, the schedule has been asked for its due cues, and its answer has been sent.
spec fn has_sent_due_cues() -> Bool {
  (after listen returned _ { Schedule.take_due called })
    and after Schedule.take_due returned due { Dispatcher.send_cues(_, due) returned _ }
}

// Reads the next datagram, and waits up to `limit` for one.
fn listen(socket: net.Socket, edit datagram: List<u8>, limit: Duration) -> Heard {
  // The port is read even if there's no time to wait, and whatever is read is passed on.
  claim if limit == 0s { Udp.receive_now called }
  claim Udp.receive.calls.size + Udp.receive_now.calls.size == 1
  claim every Udp.receive(_, bytes) returned received {
    if received is :ok(_, sender) { result == :datagram(sender) and datagram == bytes }
  }

  claim every Udp.receive_now(_, bytes) returned received {
    if received is :ok(_, sender) { result == :datagram(sender) and datagram == bytes }
  }

  claim (result is :none_unread) == (Udp.receive_now returned :empty)

  // Only a broken socket counts as failed, and not anything that the network delivers or reports.
  claim (result is :socket_failed)
    == (Udp.receive_now returned :closed
      or Udp.receive returned :closed
      or Udp.receive returned :malformed)

  // A read silently drops a datagram that it has no room for, so each has room for any.
  claim before Udp.receive(_, _, max_bytes) { max_bytes >= 65_535 }
  claim before Udp.receive_now(_, _, max_bytes) { max_bytes >= 65_535 }

  // A wait of 0s would be canceled before it had looked at the port.
  if limit == 0s {
    return match Udp.receive_now(socket, edit datagram, receive_limit) {
      :ok(_, sender) => :datagram(sender)
      :empty => :none_unread
      :refused => :nothing
      :closed => :socket_failed
    }
  }

  match tasks.limit_waits(limit, () => Udp.receive(socket, edit datagram, receive_limit)) {
    :ok(_, sender) => :datagram(sender)
    :refused | :timed_out | :canceled => :nothing
    :closed | :malformed => :socket_failed
  }
}

// Gives the other tasks a turn, and returns whether one of them has canceled this one.
fn is_stopping() -> Bool { not tasks.yield_now() }

fn Dispatcher.time_to_wait(self, now: Moment, monotonic: MonotonicTime) -> Duration {
  // A wait never runs past a cue's time, or for long enough to miss that the clock was set.
  claim every cue in @schedule.waiting {
    result <= 100ms and (result == 0s or now + result <= cue.time.moment())
  }

  // Nor does it run past the end of a lease.
  claim every _, display in @displays.by_peer {
    result == 0s or result <= display.expires - monotonic
  }

  var limit = forever
  if @schedule.next_moment() is some(next) { limit = min(next - now, clock_check_interval) }
  for _, display in @displays.by_peer { limit = min(limit, display.expires - monotonic) }
  max(limit, 0s)
}

// All that had arrived by `heard_until` has been handled, including any renewals.
fn Dispatcher.drop_silent_displays(edit self, heard_until: MonotonicTime) {
  claim every _, display in @displays.by_peer { heard_until < display.expires }
  claim identical(@schedule, old @schedule)

  for peer in @displays.remove_expired(heard_until) {
    Log.line("dropped the display at {host_and_port(peer)}, which didn't register again in time")
  }
}

fn Dispatcher.receive(edit self, sender: net.Peer, datagram: [u8], now: Moment) {
  // If the bytes that arrived nest a bundle that's timed backward, no stand gets any of them.
  claim every sent: Packet {
    if packet.encodes(datagram, sent) and cues.runs_backward(sent) { was_refused(self, old self) }
  }

  // So it is with a registered display's cues, unless they have a heading.
  spec is_from_display = (old @displays).by_peer.has(sender)
  claim if is_from_display and packet.read(datagram) returns sent {
    is_request(sent) or passages.has_heading(sent) or was_refused(self, old self)
  }

  // No cue that a display sends back does anything, however it's been wrapped or unwrapped.
  claim every sent: Packet {
    if is_from_display and packet.encodes(datagram, sent) and could_be_relayed(sent) {
      was_refused(self, old self)
    }
  }

  // Any other datagram is refused in the same way, or else it's accepted just as it was sent.
  claim Dispatcher.accept returned _ or was_refused(self, old self)
  claim before Dispatcher.accept(_, _, heading, body, at) {
    packet.read(datagram) returns sent
      and passages.is_made_of(sent, heading, body)
      and at == now
      and Dispatcher.accept never called
  }

  claim every sent: Packet {
    if packet.encodes(datagram, sent) {
      Dispatcher.accept called or packet.read failed :too_deep or passages.remove_heading failed _
    }
  }

  // A heading, a withdrawal or a delay gets one reply, to its sender alone. Other cues get none.
  claim before Dispatcher.reply(_, peer) { peer == sender and Dispatcher.reply never called }
  claim before Dispatcher.reply { packet.read(datagram) returns sent and wants_reply(sent) }
  claim if packet.read(datagram) returns sent and wants_reply(sent) {
    Dispatcher.reply called or check_sendable failed :too_large
  }

  // Whatever arrives, no room in the schedule goes to a cue that's more than a day ahead.
  claim every cue in @schedule.waiting {
    (old @schedule.waiting).has(cue) or cue.time.has_come(now + 24h)
  }

  var heading: Heading? = none
  {
    var body = packet.read(datagram)
    heading = passages.remove_heading(edit body)
    @accept(sender, heading, body, now)
  } catch e {
    reason: LogLine = match e {
      Malformed(malformed) => malformed.reason
      UnknownRequest(_) => "it isn't a request that the server knows"
      BadName(_) => "a passage's name must be the only argument, and a string of 1 to 64 bytes"
      BadDelay(_) => "a delay takes just a name of 1 to 64 bytes, and an integer of 1 or more"
      RunsBackward(backward) => backward.reason()
      Unsendable(:too_large) => "as a bundle it wouldn't fit in a datagram"
      Unsendable(:request_in_bundle) => "a request to the server can't be in a bundle"
      FromDisplay(_) => "cues from a registered display need a heading, since they may be an echo"
      TooFarAhead(too_far) => too_far.reason()
      DelayTooLong(:past_last_tag) => "the passage would run past the last time tag, in 2036"
      DelayTooLong(:too_far_ahead(too_far)) => "once the passage is moved, {too_far.reason()}"
      Full(_) => "too many cues are waiting"
    }

    Log.line("refused a packet from {host_and_port(sender)}: {reason}")

    reply: Reply? = match e {
      Malformed(_) | UnknownRequest(_) | FromDisplay(_) => none
      BadName(_) => :bad_name
      BadDelay(_) => :refused_delay(:bad_delay)
      RunsBackward(_) => passages.refusal(heading, :runs_backward)
      Unsendable(:too_large) => none  // No datagram has room for both such a cue and a heading.
      Unsendable(:request_in_bundle) => passages.refusal(heading, :request_in_bundle)
      TooFarAhead(_) => passages.refusal(heading, :too_far_ahead)
      DelayTooLong(:past_last_tag) => :refused_delay(:past_last_tag)
      DelayTooLong(:too_far_ahead(_)) => :refused_delay(:too_far_ahead)
      Full(_) => passages.refusal(heading, :schedule_full)
    }

    if reply is some(refusal) { @reply(sender, refusal) }
  }
}

// Nothing was sent but a refusal, nothing has changed, and something was logged.
spec fn was_refused(dispatcher: Dispatcher, earlier: Dispatcher) -> Bool {
  Dispatcher.send_cue never called
    and Udp.reply.calls.size == Dispatcher.reply.calls.size
    and (every Dispatcher.reply(_, _, reply) returned _ {
      reply is :refused(_, _) | :refused_delay(_) | :bad_name
    })
    and identical(dispatcher, earlier)
    and Log.line called
}

// Every check comes before the first send, so that no stand acts on part of a refused packet.
fn Dispatcher.accept(edit self, sender: net.Peer, heading: Heading?, packet: Packet, now: Moment) {
  claim if cues.runs_backward(packet) { fails }
  claim if fails {
    Udp.reply never called and Dispatcher.reply never called and identical(self, old self)
  }

  // Cues are only refused if one of them can't be sent, they may be an echo, or the schedule won't
  // admit them. Otherwise none is more than a day ahead, those that are due go out now, and the
  // others wait.
  spec may_be_echo = heading is none and (old @displays).by_peer.has(sender)
  claim if may_be_echo and not is_request(packet) { fails }
  claim if not is_request(packet) and cues.split(packet, heading?.name) returns new_cues {
    due = new_cues.filter(cue => cue.time.is_due(now))
    later = new_cues.filter(cue => not cue.time.is_due(now))
    kept = schedule.without(old @schedule.waiting, passages.replaced_by(heading))
    if fails {
      may_be_echo
        or Schedule.admit(_, new_cues, now) failed _
        or any cue in new_cues { not is_sendable(cue) }
    } else {
      (every cue in new_cues { is_sendable(cue) and cue.time.has_come(now + 24h) })
        and Dispatcher.send_cues(_, due) returned _
        and Dispatcher.send_cues.calls.size == 1
        and is_permutation(@schedule.waiting, kept + later)
    }
  }

  // A packet is logged as overdue just if it's accepted with an overdue cue, and then once.
  claim if not is_request(packet) and cues.split(packet, heading?.name) returns new_cues {
    log_overdue.calls.size
      == if succeeds and any cue in new_cues { is_overdue(cue, now) } { 1 } else { 0 }
  }

  // A withdrawal is carried out as it was asked for.
  claim if packet is :message(request)
      and passages.withdrawal_in(request) returns some(withdrawal) {
    succeeds and @schedule.waiting == schedule.left_after(old @schedule.waiting, withdrawal)
  }

  // So is a delay, unless one of its cues couldn't wait that long.
  claim if packet is :message(request) and passages.delay_in(request) returns some(delay) {
    fails == schedule.is_too_long(delay, old @schedule.waiting, now)
      and (fails or schedule.is_delayed(@schedule.waiting, old @schedule.waiting, delay))
  }

  // The reply to a heading counts all of the packet's cues, and just those that it displaced.
  claim if succeeds and heading is not none and not is_request(packet) { Dispatcher.reply called }
  claim before Dispatcher.reply(_, _, reply) {
    kept = schedule.without(old @schedule.waiting, passages.replaced_by(heading))
    is_withdrawal(packet)
      or is_delay(packet)
      or (reply is :done(named, accepted, withdrawn)
        and heading == named
        and cues.split(packet, named.name) returns new_cues
        and accepted == new_cues.size
        and withdrawn == (old @schedule.waiting).size - kept.size)
  }

  // A display's request leaves the waiting cues alone, and anything else leaves the displays alone.
  claim if is_request(packet) and not is_withdrawal(packet) and not is_delay(packet) {
    identical(@schedule, old @schedule)
  } else {
    identical(@displays, old @displays)
  }

  if packet is :message(request) and requests.is_request(request.address.text) {
    if passages.withdrawal_in(request) is some(withdrawal) { return @withdraw(sender, withdrawal) }
    if passages.delay_in(request) is some(delay) { return @delay(sender, delay, now) }
    return @answer(sender, request)
  }

  new_cues = cues.split(packet, heading?.name)
  for cue in new_cues { check_sendable(cue) }

  // An echo looks just like a new cue, but never has a heading, since no display is sent one.
  if heading is none and @displays.by_peer.has(sender) { fail FromDisplay {} }
  replaced = passages.replaced_by(heading)
  admitted = @schedule.admit(new_cues, now, replaced)
  @send_cues(admitted.due)
  if earliest_overdue(new_cues, now) is some(earliest) { log_overdue(sender, earliest, now) }
  if replaced is some(name) { log_withdrawal(sender, :passage(name), admitted.withdrawn) }
  if heading is some(named) {
    @reply(sender, :done(named, new_cues.size, admitted.withdrawn))
  }
}

fn Dispatcher.withdraw(edit self, sender: net.Peer, withdrawal: Withdrawal) {
  claim @schedule.waiting == schedule.left_after(old @schedule.waiting, withdrawal)

  // All that's sent is one reply, which counts exactly the cues that no longer wait.
  claim Udp.reply.calls.size == 1 and Dispatcher.reply called and Log.line called
  claim every Dispatcher.reply(_, _, reply) returned _ {
    reply is :withdrew(withdrawn)
      and withdrawn == (old @schedule.waiting).size - @schedule.waiting.size
  }

  count = @schedule.withdraw(withdrawal)
  log_withdrawal(sender, withdrawal, count)
  @reply(sender, :withdrew(count))
}

fn Dispatcher.delay(edit self, sender: net.Peer, delay: Delay, now: Moment) {
  // All that's sent is one reply, which counts exactly the passage's cues.
  claim if succeeds {
    Udp.reply.calls.size == 1 and Dispatcher.reply called and Log.line called
  }

  claim every Dispatcher.reply(_, _, reply) returned _ {
    reply is :delayed(name, counted)
      and name == delay.name
      and counted == schedule.within(old @schedule.waiting, name).size
  }

  count = @schedule.delay(delay, now)
  log_delay(sender, delay, count)
  @reply(sender, :delayed(delay.name, count))
}

fn Dispatcher.answer(edit self, sender: net.Peer, request: Message) {
  // A request can't change another display's registration, or send anything to one.
  claim displays.leaves_others_alone(@displays, old @displays, sender)
  claim before Udp.reply(_, peer, _) { peer == sender and Udp.reply never called }

  reply = requests.answer(edit @displays, @socket, sender, request, Clock.monotonic())
  @send(sender, reply)
}

fn check_sendable(cue: Cue) fails Unsendable {
  if cue.size() > send_limit { fail :too_large }
  if cue.messages.any(each => requests.is_request(each.address.text)) { fail :request_in_bundle }
}

spec fn is_request(packet: Packet) -> Bool {
  packet is :message(message) and message.address.text.starts_with("/dispatcher/")
}

spec fn is_withdrawal(packet: Packet) -> Bool {
  packet is :message(message) and message.address.text == "/dispatcher/withdraw"
}

spec fn is_delay(packet: Packet) -> Bool {
  packet is :message(message) and message.address.text == "/dispatcher/delay"
}

spec fn wants_reply(packet: Packet) -> Bool {
  passages.has_heading(packet) or is_withdrawal(packet) or is_delay(packet)
}

// The packet has only such messages as the server sends on to displays.
spec fn could_be_relayed(packet: Packet) -> Bool {
  :bundle(_, elements) = packet else return not is_request(packet)
  every element in elements { could_be_relayed(element) }
}

// The cue fits in a UDP datagram as one bundle, and holds no request.
spec fn is_sendable(cue: Cue) -> Bool {
  packet.bundle_bytes(cue.time, cue.messages).size <= 65_507
    and every message in cue.messages { not message.address.text.starts_with("/dispatcher/") }
}
