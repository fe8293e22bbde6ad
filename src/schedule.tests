import ./osc/message
import ./osc/time_tag { Milliseconds, immediately }
import ./wire

fn at(second: Int) -> Moment { Moment.from_seconds(second) }

// With a name of up to two letters, a cue takes 28 bytes.
fn cue_at(second: Int, name: Str) -> Cue {
  time = TimeTag(wire.tag_at(at(second)))
  Cue { time, messages: Frozen.of([message.read(wire.message("/{name}"))]) }
}

test "cues come out by time, and then in the order that they arrived" {
  var schedule = new()
  (a, b, c, d) = (cue_at(20, "a"), cue_at(10, "b"), cue_at(20, "c"), cue_at(30, "d"))
  for cue in [a, d, b, c] { expect schedule.admit([cue], at(0)).due.is_empty() }
  expect schedule.next_moment() == at(10)
  expect schedule.take_due(at(10) - 1us).is_empty()
  expect schedule.take_due(at(20)) == [b, a, c]
  expect schedule.take_due(at(99)) == [d]
  expect schedule.next_moment() is none
}

test "a packet that doesn't all fit is refused whole, but a due cue needs no room" {
  var schedule = new(each(Limits { cues: 2 }, Limits { bytes: 2 * 28 }))
  _ = schedule.admit([cue_at(10, "a")], at(5))
  expect schedule.admit([cue_at(1, "b"), cue_at(11, "c"), cue_at(12, "d")], at(5)) fails Full {}
  expect schedule.admit([cue_at(1, "b"), cue_at(11, "c")], at(5)).due == [cue_at(1, "b")]

  now = Cue { ..cue_at(0, "e"), time: immediately }
  expect schedule.admit([now], at(5)).due == [now]

  expect schedule.take_due(at(10)) == [cue_at(10, "a")]
  expect schedule.admit([cue_at(12, "d")], at(10)).due.is_empty()
}

test "a packet is refused for its latest cue, wherever that is, even if the schedule is full too" {
  var schedule = new(Limits { cues: each(1, 10) })
  _ = schedule.admit([cue_at(10, "a")], at(5))
  latest = cue_at(90_001, "b")
  var cues: List<Cue> = [cue_at(1, "c"), cue_at(11, "d"), cue_at(90_000, "e")]
  cues.insert(each(0..=3), latest)
  expect schedule.admit(cues, at(5)) fails TooFarAhead { latest: latest.time, now: at(5) }
  expect schedule.waiting == [cue_at(10, "a")]
}

fn Cue.in_passage(self, name: Str) -> Cue {
  Cue { ..self, passage: Frozen.of(passages.NameBytes(copy name.bytes)) }
}

test "a withdrawal frees just its cues' room, in cues and in bytes" {
  var schedule = new(each(Limits { cues: 3 }, Limits { bytes: 3 * 28 }))
  (named, plain) = (cue_at(10, "a").in_passage("A"), cue_at(10, "b"))
  _ = schedule.admit([named, plain, named], at(5))
  (withdrawal, count) =
    each((Withdrawal.passage(named.passage else panic("no name")), 2), (Withdrawal.everything, 3))
  expect schedule.withdraw(withdrawal) == count
  expect schedule.admit(List.filled(count + 1, named), at(5)) fails Full {}
  expect schedule.admit(List.filled(count, named), at(5)) succeeds
}

test "a replacement has just the room of the cues that it replaces, in cues and in bytes" {
  var schedule = new(each(Limits { cues: 3 }, Limits { bytes: 3 * 28 }))
  (stale, fresh) = (cue_at(10, "a").in_passage("A"), cue_at(10, "c").in_passage("A"))
  other = cue_at(10, "b").in_passage("B")
  _ = schedule.admit([stale, other, stale], at(5))
  expect schedule.admit([fresh, fresh, fresh], at(5), stale.passage) fails Full {}
  expect schedule.waiting == [stale, other, stale]
  expect schedule.admit([fresh, fresh], at(5), stale.passage) == Admitted { due: [], withdrawn: 2 }
  expect schedule.waiting == [other, fresh, fresh]
}

fn delay_of(name: Str, ms: Milliseconds) -> Delay {
  Delay { name: Frozen.of(passages.NameBytes(copy name.bytes)), ms }
}

test "delayed cues keep their order and their room, and go after the others with their time" {
  var schedule = new(each(Limits { cues: 5 }, Limits { bytes: 5 * 28 }))
  passage_from = [10, 20].map(first => {
    [(first, "b"), (first, "a"), (first + 5, "c")].map(
      ((second, name)) => cue_at(second, name).in_passage("A")
    )
  })

  (plain, other) = (cue_at(20, "d"), cue_at(22, "e").in_passage("B"))
  _ = schedule.admit(passage_from[0] + [plain, other], at(5))
  expect schedule.delay(delay_of("A", 10_000), at(5)) == 3
  moved = passage_from[1]
  expect schedule.waiting == [plain, moved[0], moved[1], other, moved[2]]
  expect schedule.admit([plain], at(5)) fails Full {}
}

test "a delay moves nothing if its last cue would be more than 24 hours ahead" {
  var schedule = new()
  cues: List<Cue> = [cue_at(10, "a").in_passage("A"), cue_at(20, "b").in_passage("A")]
  _ = schedule.admit(cues, at(5))
  too_far = TooFarAhead { latest: cue_at(86_406, "b").time, now: at(5) }
  expect schedule.delay(delay_of("A", 86_386_000), at(5)) fails :too_far_ahead(too_far)
  expect schedule.waiting == cues
  expect schedule.delay(delay_of("A", 86_386_000), at(6)) == 2
}

test "a delay moves nothing if its last cue's tag would wrap around" {
  last_second = 2_085_978_495
  var schedule = new()
  cues = [last_second - 5, last_second].map(second => cue_at(second, "a").in_passage("A"))
  _ = schedule.admit(cues, at(last_second - 10))
  expect schedule.delay(
    delay_of("A", each(1000, 2_147_483_647)),
    at(last_second - 10),
  ) fails :past_last_tag
  expect schedule.waiting == cues
  expect schedule.delay(delay_of("A", 999), at(last_second - 10)) == 2
}

type Second = Int where 0 <= it <= 5
type Step = arrive(time: Second, now: Second) | tick(now: Second)

// The clock may go backward here, as a real one can.
test "a schedule agrees with a plain list" (steps: List<Step>) {
  var schedule = new(Limits { cues: 4 }), model = List<(Int, Text)>()
  for number, step in steps {
    match step {
      :arrive(time, now) => {
        cue = cue_at(time, "{number}")
        if time <= now {
          expect schedule.admit([cue], at(now)).due == [cue]
        } else if model.size == 4 {
          expect schedule.admit([cue], at(now)) fails Full {}
        } else {
          expect schedule.admit([cue], at(now)).due.is_empty()
          model.push((time, "{number}"))
        }
      }
      :tick(now) => {
        due = model.filter(((time, _)) => time <= now).sorted_by(((time, _)) => time)
        expect schedule.take_due(at(now)) == due.map(((time, name)) => cue_at(time, name))
        model.retain(((time, _)) => time > now)
      }
    }
  }
}
