// Compares the server with a plain model of the rules, which shares none of its code.
import clock { FakeClock }
import fake_net
import net
import system { FakeLog }
import ../wire
import ./harness { connect, receive_all, send, sleep_until, with_server }
import ./protocol {
  delay_by, delayed, done, heading, refused, register, registered, unregister, unregistered,
  withdraw, withdrew,
}

with fake_net, Clock = FakeClock.new(), Log = FakeLog.new()

// Time passes in ticks. A lease of 60 s lasts for the tick that it begins in, and two more.
const tick = 25s

type Stand = Int where 0 <= it <= 1
type Ticks = Int where -1 <= it <= 3  // from now, so some are overdue
type Topic = page | bow
type Element = note(Topic) | nested(Ticks, List<Element>)
type Passage = intro | coda
type Pause = Int where 0 <= it <= 2  // in ticks, and a delay by none is refused

type Step =
  | register(Stand, List<Topic>)
  | unregister(Stand)
  | cue(Ticks, List<Element>)
  | cue_from(Stand, Ticks, List<Element>)
  | headed(is_replacement: Bool, passage: Passage, ticks: Ticks, elements: List<Element>)
  | withdraw(Passage?)
  | delay(Passage, Pause)
  | wait

type Steps = List<Step> where it.size <= 24

data Note { due: Int, topic: Topic, bytes: List<u8>, passage: Passage? = none }

fn count_cues(one_packet: [Note]) -> Int { Set.of(one_packet.map(note => note.due)).size }

type Model {
  start: Moment,
  now: Int = 0,
  notes_written: Int = 0,
  topics: [List<Topic>; 2] = [[], []],
  registered_at: [Int; 2] = [0, 0],
  waiting: List<List<Note>> = [],  // each packet's notes, in the order that they arrived
  owed: [List<List<u8>>; 2] = [[], []],
  owed_to_console: List<List<u8>> = [],
}

fn Model.tag(self, due: Int) -> u64 { wire.tag_at(@start + tick * due) }

// Returns a bundle's bytes, and adds its notes to `notes`. Each note has a number of its own.
fn Model.write(
  edit self,
  ticks: Ticks,
  elements: [Element],
  edit notes: List<Note>,
  first: [List<u8>] = [],
) -> List<u8> {
  var written = copy first
  for element in elements {
    match element {
      :nested(inner_ticks, inner) => written.push(@write(inner_ticks, inner, edit notes))
      :note(topic) => {
        @notes_written += 1
        bytes = wire.message("/{topic.name}", ["{@notes_written}"])
        notes.push(Note { due: @now + ticks, topic, bytes })
        written.push(bytes)
      }
    }
  }

  wire.bundle(@tag(@now + ticks), written)
}

fn runs_forward(ticks: Ticks, elements: [Element]) -> Bool {
  elements.all(element => match element {
    :note(_) => true
    :nested(inner_ticks, inner) => inner_ticks >= ticks and runs_forward(inner_ticks, inner)
  })
}

fn Model.is_registered(self, stand: Stand) -> Bool {
  not @topics[stand].is_empty() and @now - @registered_at[stand] <= 2
}

fn Model.send_what_is_due(edit self) {
  for due in @now - 1..=@now {
    for notes in @waiting {
      for stand in 0..2 {
        wanted = notes.filter(note => note.due == due and @topics[stand].has(note.topic))
        if not wanted.is_empty() and @is_registered(stand) {
          @owed[stand].push(wire.bundle(@tag(due), wanted.map(note => note.bytes)))
        }
      }
    }
  }

  @waiting = @waiting.map(notes => notes.filter(note => note.due > @now))
}

// Removes a passage's notes, or all of them, and returns how many cues they made.
fn Model.withdraw(edit self, passage: Passage?) -> Int {
  count = @waiting.sum(notes => count_cues(notes))
  @waiting =
    @waiting.map(notes => notes.filter(note => passage is not none and note.passage != passage))
  count - @waiting.sum(notes => count_cues(notes))
}

// Moves a passage's notes later, as if they had just arrived, and returns how many cues they make.
fn Model.delay(edit self, passage: Passage, pause: Pause) -> Int {
  moved = @waiting.map(notes => {
    notes
      .filter(note => note.passage == passage)
      .map(note => Note { ..note, due: note.due + pause })
  })

  count = @withdraw(passage)
  @waiting.extend(moved.filter(notes => not notes.is_empty()))
  count
}

// Takes a step in both the server and the model.
fn Model.act(edit self, step: Step, console: net.Socket, stands: [net.Socket]) {
  match step {
    :register(stand, listed) => {
      topics = Topic.all.filter(topic => listed.has(topic))
      addresses = topics.map(topic => "/{topic.name}")
      send(stands[stand], register(addresses.map(each => each[..])))
      if topics.is_empty() {
        @owed[stand].push(refused(["bad_addresses"]))
      } else {
        @owed[stand].push(registered())
        @topics[stand] = topics
        @registered_at[stand] = @now
      }
    }
    :unregister(stand) => {
      send(stands[stand], unregister())
      @owed[stand].push(unregistered())
      @topics[stand] = []
    }
    :cue(ticks, elements) => {
      var notes = List<Note>()
      send(console, @write(ticks, elements, edit notes))
      if runs_forward(ticks, elements) { @waiting.push(notes) }
    }
    :cue_from(stand, ticks, elements) => {
      var notes = List<Note>()
      send(stands[stand], @write(ticks, elements, edit notes))
      if runs_forward(ticks, elements) and not @is_registered(stand) { @waiting.push(notes) }
    }
    :headed(is_replacement, passage, ticks, elements) => {
      verb = if is_replacement { "replace" } else { "passage" }
      var notes = List<Note>()
      send(console, @write(ticks, elements, edit notes, [heading(verb, passage.name)]))
      if runs_forward(ticks, elements) {
        withdrawn = if is_replacement { @withdraw(passage) } else { 0 }
        @waiting.push(notes.map(note => Note { ..note, passage }))
        @owed_to_console.push(done(verb, passage.name, count_cues(notes), withdrawn))
      } else {
        @owed_to_console.push(refused(["runs_backward", passage.name]))
      }
    }
    :withdraw(passage) => {
      send(console, if passage is some(named) { withdraw([named.name]) } else { withdraw([]) })
      count = @withdraw(passage)
      @owed_to_console.push(withdrew(count))
    }
    :delay(passage, pause) => {
      send(console, delay_by(passage.name, (tick * pause).ms()))
      reply = if pause == 0 {
        refused(["bad_delay"])
      } else {
        delayed(passage.name, @delay(passage, pause))
      }

      @owed_to_console.push(reply)
    }
    :wait => {
      @now += 1
      sleep_until(@start + tick * @now)
    }
  }

  @send_what_is_due()
}

fn Model.check(edit self, step: Step, console: net.Socket, stands: [net.Socket]) {
  @act(step, console, stands)
  for stand in 0..2 {
    expect receive_all(stands[stand]) == replace(edit @owed[stand], [])
  }

  expect receive_all(console) == replace(edit @owed_to_console, [])
}

fn compare_with_model(steps: [Step]) {
  with_server(() => {
    stands = List.filled_by(2, _ => connect())
    console = connect()
    var model = Model { start: Clock.now() }
    opening: List<Step> = [:register(0, [:page, :bow]), :register(1, [:bow])]
    for step in opening + steps + List.filled(3, Step.wait) { model.check(step, console, stands) }

    // Delayed cues can outlast that, and the stands' leases.
    while model.waiting.any(notes => not notes.is_empty()) {
      for step in opening + [Step.wait] { model.check(step, console, stands) }
    }
  })
}

test "the stands get just what a plain model says, at each step" (steps: Steps) {
  compare_with_model(steps)
}

test "a stand's refused cues neither end its lease nor renew it, and count once it has run out" {
  notes: List<Element> = [:note(:page), :nested(1, [:note(:bow)])]
  each_tick: List<Step> = [
    :register(1, [:page, :bow]),
    :cue_from(0, 0, notes),
    :cue(0, notes),
    :wait,
  ]
  compare_with_model(List.filled(5, each_tick).join([]))
}

// Generated packets often run backward or hold no cue, so this makes sure that passages overlap.
test "any three steps on two passages agree with the model" {
  notes: List<Element> = [:note(:page), :nested(1, [:note(:bow)]), :nested(2, [:note(:page)])]
  choices: List<Step> = [
    :cue(0, notes),
    :headed(false, :intro, 0, notes),
    :headed(true, :intro, 1, notes),
    :headed(true, :intro, 2, notes),  // This one runs backward.
    :withdraw(:intro),
    :withdraw(none),
    :delay(:intro, 1),
    :wait,
  ]

  opening = Passage.all.map(passage => Step.headed(false, passage, 1, notes))
  chosen = [each(0..choices.size), each(0..choices.size), each(0..choices.size)]
  compare_with_model(opening + chosen.map(i => choices[i]))
}
