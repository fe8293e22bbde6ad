// The loop, on a simulated network.
import clock { FakeClock }
import fake_net
import system { FakeLog }
import ./tests/harness {
  connect, connect_stand, expect_at, receive_all, receive_within, register_stand, send,
  send_as_console, send_time, sleep_until, with_server,
}
import ./tests/protocol {
  delay_by, delayed, done, headed, heading, page, page_at, refused, register, registered,
  unregister, unregistered, withdraw, withdrew,
}
import ./wire

with fake_net, Clock = FakeClock.new(), Log = FakeLog.new()

test "traffic that never pauses doesn't hold up a waiting cue" {
  with_server(() => {
    stand = connect_stand()
    packet = page_at(Clock.now() + 1h, 1)
    send_as_console(packet)
    _ = tasks.sleep(10ms)

    // From here the cue is due, and each of the server's waits finds a datagram. The replies to
    // those show how many it handled first.
    Clock.ms += 1h.ms()
    for _ in 0..50 { send(stand, register()) }
    expect receive_all(stand) == [packet] + List.filled(50, registered())
  })
}

test "cues that are a millisecond apart each go out in their own millisecond" {
  with_server(() => {
    stand = connect_stand()
    start = Clock.now() + 1s
    for i in 0..20 { send_as_console(page_at(start + 1ms * i, i)) }
    for i in 0..20 {
      expect_at(stand, start + 1ms * i, [page_at(start + 1ms * i, i)])
    }
  })
}

test "cues that are due together aren't spaced out" {
  with_server(() => {
    stand = connect_stand()
    due = Clock.now() + 1s
    for i in 0..200 { send_as_console(page_at(due, i)) }
    for i in 0..200 { expect_at(stand, due, [page_at(due, i)]) }
  })
}

test "a send that fails is logged, and the other displays and later cues still go out" {
  with_server(() => {
    (violin, horn) = (connect_stand(), connect_stand())
    (first, second) = (page_at(Clock.now(), 1), page_at(Clock.now(), 2))
    Udp.reply.answer_next(each(:refused, :timed_out))
    for packet in [first, second] { send_as_console(packet) }
    expect receive_all(violin) == [second] and receive_all(horn) == [first, second]
    expect Log.lines.size == 1 and Log.lines[0].starts_with("couldn't send to")
  })
}

test "the network's report of an undelivered datagram doesn't stop the server" {
  Udp.receive.answer_next(:refused)
  with_server(() => {
    _ = tasks.sleep(1ms)  // This lets the server take that answer, and not the stand.
    expect Udp.receive returned :refused
    _ = connect_stand()
  })
}

test "a socket that fails stops the server" {
  socket = net.listen_udp("127.0.0.1", 9000)
  Udp.receive.answer_next(each(:closed, :malformed))
  expect not tasks.cancel_when(() => serve(socket), () => { _ = tasks.sleep(1s) })
}

test "a socket that fails is noticed even when there's no time to wait" {
  socket = net.listen_udp("127.0.0.1", 9000)
  var datagram = List<u8>()
  Udp.receive_now.answer_next(:closed)
  expect listen(socket, edit datagram, 0s) is :socket_failed
}

test "a shutdown that cuts a backlog short logs how much of it wasn't sent" {
  socket = net.listen_udp("127.0.0.1", 9000)
  dispatcher = Dispatcher {
    socket: socket.id(),
    displays: displays.new(),
    schedule: schedule.new(),
  }

  backlog = List.filled(3, cues.split(packet.read(wire.message("/page")))[0])
  tasks.cancel_when(() => dispatcher.send_cues(backlog), () => {})
  expect Log.lines == ["stopping; cues that were due but weren't sent: 3"]
}

// A reply has no reason for a cue that's too large, and needs none.
test "the largest cue that can be read with a heading can be sent" {
  socket = net.listen_udp("127.0.0.1", 9000)
  var dispatcher = Dispatcher {
    socket: socket.id(),
    displays: displays.new(),
    schedule: schedule.new(),
  }

  largest = headed("passage", "A", [wire.message("/page", ["x".repeat(65_467)])])
  expect largest.size <= receive_limit < largest.size + 4
  dispatcher.receive(net.fake_sender([127, 0, 0, 1], 9001), largest, Clock.now())
  expect Udp.reply.calls.map(call => call.args.bytes) == [done("passage", "A", 1, 0)]
}

// ## A network that takes time to send

test "a shutdown doesn't leave a cue with only some of its stands" {
  stands = List.filled_by(3, _ => connect())
  packet = page_at(Clock.now(), 1)
  with_server(link: :slow, () => {
    for stand in stands { register_stand(stand) }
    send_as_console(packet)
    _ = tasks.sleep(send_time + 1ms)
  })

  for stand in stands { expect receive_all(stand) == [packet] }
}

test "whenever a shutdown comes, each cue reaches every stand, or none and is counted in the log" {
  (stop_after, backlog_size) = (1ms * each(1..30), each(1..=4))
  stands = List.filled_by(3, _ => connect())
  due = Clock.now() + 1s
  backlog = List.filled_by(backlog_size, i => page_at(due, i))
  with_server(link: :slow, () => {
    for stand in stands { register_stand(stand) }
    for packet in backlog { send_as_console(packet) }
    sleep_until(due + stop_after)
  })

  received = stands.map(stand => receive_all(stand))
  sent = backlog[..received[0].size]
  for datagrams in received { expect datagrams == sent }

  unsent = backlog.size - sent.size
  cut_short = "stopping; cues that were due but weren't sent: {unsent}"
  stopped: List<Text> = ["stopping; cues still waiting: 0"]
  expect Log.lines == if unsent == 0 { stopped } else { [cut_short] + stopped }
}

test "an overdue cue doesn't wait for the end of a passage that the server is behind on" {
  with_server(link: :slow, () => {
    stand = connect_stand()
    start = Clock.now() + 1s
    passage = List.filled_by(200, i => page_at(start + 1ms * i, i))
    for packet in passage { send_as_console(packet) }
    sleep_until(start + 10ms)

    urgent = page_at(Clock.now() - 1h, -1)
    send_as_console(urgent)
    expect receive_all(stand).find(urgent) is some(place) and place < 30
  })
}

test "at any pace, the port is read once the cues that were due when a datagram came have gone" {
  (gap, delay) = (500us * each(1..=5), 1ms * each(1..20))
  with_server(link: :slow, () => {
    stand = connect_stand()
    start = Clock.now() + 1s
    times = List.filled_by(100, i => start + gap * i)
    for i, time in times { send_as_console(page_at(time, i)) }
    sleep_until(start + delay)

    urgent = page_at(Clock.now() - 1h, -1)
    send_as_console(urgent)
    sent = Udp.reply.calls.size - 1  // The first was the reply to the registration.
    read_by = Clock.now() + send_time * (times.count(time => time <= Clock.now()) - sent)
    expect receive_all(stand).find(urgent) is some(place)
      and place <= times.count(time => time <= read_by)
  })
}

// Gives another stand a passage whose cues fall due twice as fast as they can be sent, and returns
// once the server is behind on it. It has no time to wait for the next 100 ms and more.
fn fall_behind(other: net.Socket) -> List<List<u8>> {
  register_stand(other, ["/beat"])
  start = Clock.now() + 1s
  passage = List.filled_by(200, i => {
    wire.bundle(wire.tag_at(start + send_time / 2 * i), [wire.message("/beat", ["{i}"])])
  })

  for packet in passage { send_as_console(packet) }
  sleep_until(start + 10ms)
  passage
}

test "a server that's behind still reads the largest cue" {
  with_server(link: :slow, () => {
    (stand, other, console) = (connect_stand(), connect(), connect())
    passage = fall_behind(other)
    largest = wire.bundle(1, [wire.message("/page", ["x".repeat(65_471)])])
    send(console, largest)
    expect receive_all(other) == passage
    expect receive_all(stand) == [largest] and Log.lines.is_empty()

    // It was read when there was no time to wait.
    expect Udp.receive_now returned :ok(65_504, _)
  })
}

test "the network's report of an undelivered datagram doesn't stop a server that's behind" {
  with_server(link: :slow, () => {
    other = connect()
    passage = fall_behind(other)
    Udp.receive_now.answer_next(:refused)
    expect receive_all(other) == passage
    expect Udp.receive_now returned :refused
    _ = connect_stand()
  })
}

// Has the server spend 200 ms on cues for another stand, from `time` on.
fn keep_busy(time: Moment) -> net.Socket {
  other = connect()
  send(other, register(["/beat"]))
  for _ in 0..100 {
    send_as_console(wire.bundle(wire.tag_at(time), [wire.message("/beat")]))
  }

  other
}

test "a stand that registers again in time keeps its cues, though the server is busy" {
  with_server(link: :slow, () => {
    lease_end = Clock.now() + 60s
    stand = connect_stand()
    sleep_until(lease_end - 1s)
    _other = keep_busy(lease_end - 100ms)
    packet = page_at(lease_end + 50ms, 1)
    send_as_console(packet)
    sleep_until(lease_end - 50ms)
    send(stand, register())
    sleep_until(lease_end + 1s)
    expect receive_all(stand) == [packet, registered()]
    expect Log.lines.is_empty()
  })
}

test "however busy the server is as a lease ends, a stand gets each cue that it's registered for" {
  busy_from = 1ms * each(-400, -150, -20, 20)
  (renews, queued_ahead) = each((false, 0), (true, 0), (true, 20))
  with_server(link: :slow, () => {
    lease_end = Clock.now() + 60s
    stand = connect_stand()
    sleep_until(lease_end - 1s)
    _other = keep_busy(lease_end + busy_from)
    pages = [-100, -1, 1, 100, 500].map(ms => page_at(lease_end + 1ms * ms, ms))
    for packet in pages { send_as_console(packet) }
    sleep_until(lease_end - 5ms)
    for _ in 0..queued_ahead { send_as_console(wire.message("/beat")) }
    if renews { send(stand, register()) }
    sleep_until(lease_end + 1s)

    // One that didn't renew may get more while the server is busy, but none once it has caught up.
    received = receive_all(stand).filter(datagram => datagram != registered())
    expect received == pages[..received.size]
    expect if renews { received.size == 5 } else { 2 <= received.size <= 4 }
    expect Log.lines.any(line => line.contains("didn't register again in time")) == not renews
  })
}

// ## A network that blocks

test "each blocked send holds up the other stands for at most 10 s, and is logged" {
  blocked = each(1, 2)
  with_server(link: :blocked("/off"), () => {
    for _ in 0..blocked { send(connect(), register(["/off"])) }

    stand = connect_stand()
    start = Clock.now()
    send_as_console(wire.bundle(1, [wire.message("/off"), page(1)]))
    expect receive_within(stand, 1m) == wire.bundle(1, [page(1)])
      and Clock.now() <= start + 10s * blocked
    expect Log.lines.count(line => line.starts_with("couldn't send to")) == blocked
  })
}

// ## The server against a plain model of the rules

// Time passes in ticks. A lease of 60 s lasts for the tick that it begins in, and two more.
const tick = 25s

type Stand = Int where 0 <= it <= 1
type Ticks = Int where -1 <= it <= 3  // from now, so some are overdue
type Topic = page | bow
type Element = note(Topic) | nested(Ticks, List<Element>)
type Passage = intro | coda
type Pause = Int where 0 <= it <= 2  // in ticks, and a delay by none is refused

type Step =
  | register(Stand, List<Topic>)
  | unregister(Stand)
  | cue(Ticks, List<Element>)
  | cue_from(Stand, Ticks, List<Element>)
  | headed(is_replacement: Bool, passage: Passage, ticks: Ticks, elements: List<Element>)
  | withdraw(Passage?)
  | delay(Passage, Pause)
  | wait

type Steps = List<Step> where it.size <= 24

data Note { due: Int, topic: Topic, bytes: List<u8>, passage: Passage? = none }

fn count_cues(one_packet: [Note]) -> Int { Set.of(one_packet.map(note => note.due)).size }

type Model {
  start: Moment,
  now: Int = 0,
  notes_written: Int = 0,
  topics: [List<Topic>; 2] = [[], []],
  registered_at: [Int; 2] = [0, 0],
  waiting: List<List<Note>> = [],  // each packet's notes, in the order that they arrived
  owed: [List<List<u8>>; 2] = [[], []],
  owed_to_console: List<List<u8>> = [],
}

fn Model.tag(self, due: Int) -> u64 { wire.tag_at(@start + tick * due) }

// Returns a bundle's bytes, and adds its notes to `notes`. Each note has a number of its own.
fn Model.write(
  edit self,
  ticks: Ticks,
  elements: [Element],
  edit notes: List<Note>,
  first: [List<u8>] = [],
) -> List<u8> {
  var written = copy first
  for element in elements {
    match element {
      :nested(inner_ticks, inner) => written.push(@write(inner_ticks, inner, edit notes))
      :note(topic) => {
        @notes_written += 1
        bytes = wire.message("/{topic.name}", ["{@notes_written}"])
        notes.push(Note { due: @now + ticks, topic, bytes })
        written.push(bytes)
      }
    }
  }

  wire.bundle(@tag(@now + ticks), written)
}

fn runs_forward(ticks: Ticks, elements: [Element]) -> Bool {
  elements.all(element => match element {
    :note(_) => true
    :nested(inner_ticks, inner) => inner_ticks >= ticks and runs_forward(inner_ticks, inner)
  })
}

fn Model.is_registered(self, stand: Stand) -> Bool {
  not @topics[stand].is_empty() and @now - @registered_at[stand] <= 2
}

fn Model.send_what_is_due(edit self) {
  for due in @now - 1..=@now {
    for notes in @waiting {
      for stand in 0..2 {
        wanted = notes.filter(note => note.due == due and @topics[stand].has(note.topic))
        if not wanted.is_empty() and @is_registered(stand) {
          @owed[stand].push(wire.bundle(@tag(due), wanted.map(note => note.bytes)))
        }
      }
    }
  }

  @waiting = @waiting.map(notes => notes.filter(note => note.due > @now))
}

// Removes a passage's notes, or all of them, and returns how many cues they made.
fn Model.withdraw(edit self, passage: Passage?) -> Int {
  count = @waiting.sum(notes => count_cues(notes))
  @waiting =
    @waiting.map(notes => notes.filter(note => passage is not none and note.passage != passage))
  count - @waiting.sum(notes => count_cues(notes))
}

// Moves a passage's notes later, as if they had just arrived, and returns how many cues they make.
fn Model.delay(edit self, passage: Passage, pause: Pause) -> Int {
  moved = @waiting.map(notes => {
    notes
      .filter(note => note.passage == passage)
      .map(note => Note { ..note, due: note.due + pause })
  })

  count = @withdraw(passage)
  @waiting.extend(moved.filter(notes => not notes.is_empty()))
  count
}

// Takes a step in both the server and the model.
fn Model.act(edit self, step: Step, console: net.Socket, stands: [net.Socket]) {
  match step {
    :register(stand, listed) => {
      topics = Topic.all.filter(topic => listed.has(topic))
      addresses = topics.map(topic => "/{topic.name}")
      send(stands[stand], register(addresses.map(each => each[..])))
      if topics.is_empty() {
        @owed[stand].push(refused(["bad_addresses"]))
      } else {
        @owed[stand].push(registered())
        @topics[stand] = topics
        @registered_at[stand] = @now
      }
    }
    :unregister(stand) => {
      send(stands[stand], unregister())
      @owed[stand].push(unregistered())
      @topics[stand] = []
    }
    :cue(ticks, elements) => {
      var notes = List<Note>()
      send(console, @write(ticks, elements, edit notes))
      if runs_forward(ticks, elements) { @waiting.push(notes) }
    }
    :cue_from(stand, ticks, elements) => {
      var notes = List<Note>()
      send(stands[stand], @write(ticks, elements, edit notes))
      if runs_forward(ticks, elements) and not @is_registered(stand) { @waiting.push(notes) }
    }
    :headed(is_replacement, passage, ticks, elements) => {
      verb = if is_replacement { "replace" } else { "passage" }
      var notes = List<Note>()
      send(console, @write(ticks, elements, edit notes, [heading(verb, passage.name)]))
      if runs_forward(ticks, elements) {
        withdrawn = if is_replacement { @withdraw(passage) } else { 0 }
        @waiting.push(notes.map(note => Note { ..note, passage }))
        @owed_to_console.push(done(verb, passage.name, count_cues(notes), withdrawn))
      } else {
        @owed_to_console.push(refused(["runs_backward", passage.name]))
      }
    }
    :withdraw(passage) => {
      send(console, if passage is some(named) { withdraw([named.name]) } else { withdraw([]) })
      count = @withdraw(passage)
      @owed_to_console.push(withdrew(count))
    }
    :delay(passage, pause) => {
      send(console, delay_by(passage.name, (tick * pause).ms()))
      reply = if pause == 0 {
        refused(["bad_delay"])
      } else {
        delayed(passage.name, @delay(passage, pause))
      }

      @owed_to_console.push(reply)
    }
    :wait => {
      @now += 1
      sleep_until(@start + tick * @now)
    }
  }

  @send_what_is_due()
}

fn Model.check(edit self, step: Step, console: net.Socket, stands: [net.Socket]) {
  @act(step, console, stands)
  for stand in 0..2 {
    expect receive_all(stands[stand]) == replace(edit @owed[stand], [])
  }

  expect receive_all(console) == replace(edit @owed_to_console, [])
}

fn compare_with_model(steps: [Step]) {
  with_server(() => {
    stands = List.filled_by(2, _ => connect())
    console = connect()
    var model = Model { start: Clock.now() }
    opening: List<Step> = [:register(0, [:page, :bow]), :register(1, [:bow])]
    for step in opening + steps + List.filled(3, Step.wait) { model.check(step, console, stands) }

    // Delayed cues can outlast that, and the stands' leases.
    while model.waiting.any(notes => not notes.is_empty()) {
      for step in opening + [Step.wait] { model.check(step, console, stands) }
    }
  })
}

test "the stands get just what a plain model says, at each step" (steps: Steps) {
  compare_with_model(steps)
}

test "a stand's refused cues neither end its lease nor renew it, and count once it has run out" {
  notes: List<Element> = [:note(:page), :nested(1, [:note(:bow)])]
  each_tick: List<Step> = [
    :register(1, [:page, :bow]),
    :cue_from(0, 0, notes),
    :cue(0, notes),
    :wait,
  ]
  compare_with_model(List.filled(5, each_tick).join([]))
}

// Generated packets often run backward or hold no cue, so this makes sure that passages overlap.
test "any three steps on two passages agree with the model" {
  notes: List<Element> = [:note(:page), :nested(1, [:note(:bow)]), :nested(2, [:note(:page)])]
  choices: List<Step> = [
    :cue(0, notes),
    :headed(false, :intro, 0, notes),
    :headed(true, :intro, 1, notes),
    :headed(true, :intro, 2, notes),  // This one runs backward.
    :withdraw(:intro),
    :withdraw(none),
    :delay(:intro, 1),
    :wait,
  ]

  opening = Passage.all.map(passage => Step.headed(false, passage, 1, notes))
  chosen = [each(0..choices.size), each(0..choices.size), each(0..choices.size)]
  compare_with_model(opening + chosen.map(i => choices[i]))
}
