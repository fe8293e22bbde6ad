// The cues that are waiting for their time.
import ./cues { Cue }
import ./osc/time_tag { TimeTag }
import ./passages { Delay, Name, Withdrawal }

// No rehearsal needs a cue held for longer, so one that's further ahead comes from a wrong clock.
const max_wait = 24h

pub data Limits { cues: Size = 10_000, bytes: Size = 16 << 20 }

pub data Full {}

pub data TooFarAhead { latest: TimeTag, now: Moment }

pub fn TooFarAhead.reason(self) -> LogLine {
  "its latest cue ({@latest}) is more than 24 hours ahead of the server's clock ({@now})"
}

pub type DelayTooLong = past_last_tag | too_far_ahead(TooFarAhead)

pub type Schedule { limits: Limits, pub readonly waiting: List<Cue> = [], bytes: Size = 0 }
  claim every i in 0..@waiting.size, j in 0..i { @waiting[j].time <= @waiting[i].time }
  claim @bytes == @waiting.sum(cue => cue.size())
  claim @waiting.size <= @limits.cues and @bytes <= @limits.bytes

pub fn new(limits: Limits = Limits {}) -> Schedule { Schedule { limits } }

pub data Admitted { due: List<Cue>, withdrawn: Int }

// Takes all of a packet's cues, in place of those of the `replaced` passage, or else changes
// nothing. Returns those that are due already, which need no room, and holds the rest.
pub fn Schedule.admit(edit self, cues: [Cue], now: Moment, replaced: Name? = none) -> Admitted
    fails TooFarAhead | Full {
  spec to_hold = cues.filter(cue => not cue.time.is_due(now))
  spec kept = without(old @waiting, replaced)
  spec wanted = kept + to_hold
  spec is_too_far = any cue in cues { not cue.time.has_come(now + 24h) }
  claim (fails TooFarAhead) == is_too_far
  claim fails
    == (is_too_far or wanted.size > @limits.cues or wanted.sum(cue => cue.size()) > @limits.bytes)
  claim if fails { identical(self, old self) }
  claim if succeeds {
    result.due == cues.filter(cue => cue.time.is_due(now)) and is_permutation(@waiting, wanted)
  }

  claim if succeeds { result.withdrawn == (old @waiting).size - kept.size }

  // The old passage is never mixed with the new one.
  claim if succeeds and replaced is some(name) {
    every cue in @waiting { cue.passage != name or cues.has(cue) }
  }

  // Cues with the same time stay in the order that they arrived.
  claim if succeeds { keeps_ties_in_order(@waiting, wanted) }

  if cues.map(cue => cue.time).max() is some(latest) and not latest.is_due(now + max_wait) {
    fail TooFarAhead { latest, now }
  }

  later = cues.filter(cue => not cue.time.is_due(now))
  var count = @waiting.size + later.size, bytes = i128(@bytes) + later.sum(cue => cue.size())
  if replaced is some(name) {
    count -= @waiting.count(cue => cue.passage == name)
    bytes -= @bytes_in(name)
  }

  if count > @limits.cues or bytes > @limits.bytes { fail Full {} }

  withdrawn = if replaced is some(name) { @withdraw(:passage(name)) } else { 0 }
  for done, cue in later {
    invariant is_permutation(@waiting, kept + later[..done])
    invariant keeps_ties_in_order(@waiting, kept + later[..done])

    place = @waiting.partition_point(other => other.time <= cue.time)
    proof goes_after_its_ties(@waiting, place, cue)
    @waiting.insert(place, cue)
  }

  @bytes = Size(bytes)
  Admitted { due: cues.filter(cue => cue.time.is_due(now)), withdrawn }
}

// Removes and returns the cues whose time has come, earliest first.
pub fn Schedule.take_due(edit self, now: Moment) -> List<Cue> {
  claim result + @waiting == old @waiting
  claim every cue in result { cue.time.has_come(now) }
  claim every cue in @waiting { not cue.time.has_come(now) }

  count = @waiting.partition_point(cue => cue.time.is_due(now))
  if count == 0 { return [] }
  later = @waiting.split_off(count)
  due = replace(edit @waiting, later)
  @bytes = Size(@bytes - due.sum(cue => cue.size()))
  due
}

// Returns how many cues it removed.
pub fn Schedule.withdraw(edit self, withdrawal: Withdrawal) -> Int {
  claim @waiting == left_after(old @waiting, withdrawal)
  claim result == (old @waiting).size - @waiting.size

  // No cue of the passage can still go out, and no other is lost.
  claim if withdrawal is :passage(name) {
    (every cue in @waiting { cue.passage != name })
      and every cue in old @waiting { cue.passage == name or @waiting.has(cue) }
  }

  count = @waiting.size
  match withdrawal {
    :everything => {
      @waiting.clear()
      @bytes = 0
    }
    :passage(name) => {
      @bytes = Size(@bytes - @bytes_in(name))
      @waiting.retain(cue => cue.passage != name)
    }
  }

  count - @waiting.size
}

// Moves all of a passage's cues, or else changes nothing. Returns how many it moved.
pub fn Schedule.delay(edit self, delay: Delay, now: Moment) -> Int fails DelayTooLong {
  spec passage = within(old @waiting, delay.name)
  claim fails == is_too_long(delay, old @waiting, now)
  claim if fails { identical(self, old self) }
  claim if succeeds {
    result == passage.size and is_delayed(@waiting, old @waiting, delay)
  }

  // No cue is lost or doubled, none comes due early, and none is put over a day ahead.
  claim @waiting.size == (old @waiting).size
  claim if every cue in old @waiting { not cue.time.has_come(now) } {
    every cue in @waiting { not cue.time.has_come(now) }
  }

  claim every cue in @waiting { (old @waiting).has(cue) or cue.time.has_come(now + 24h) }

  moved = @waiting.filter(cue => cue.passage == delay.name).map(cue => Cue {
    ..cue,
    time: cue.time.later_by(delay.ms) else fail DelayTooLong.past_last_tag,
  })

  latest = moved.last()?.time else return 0
  if not latest.is_due(now + max_wait) { fail :too_far_ahead(TooFarAhead { latest, now }) }

  kept = @waiting.filter(cue => cue.passage != delay.name)
  prove moved == passage.map(cue => postponed(cue, delay))
  prove moved.sum(cue => cue.size()) == passage.sum(cue => cue.size())
  prove @bytes == (kept + moved).sum(cue => cue.size())
  @waiting = merge(kept, moved)
  moved.size
}

// Joins two lists that are in order of time. A moved cue goes after the kept ones with its time.
fn merge(kept: [Cue], moved: [Cue]) -> List<Cue> {
  proved require is_in_order(kept), is_in_order(moved)
  claim is_in_order(result) and is_permutation(result, kept + moved)
  claim keeps_ties_in_order(result, kept + moved)
  claim every name: Name {
    if are_apart(kept, moved, name) {
      without(result, name) == kept and within(result, name) == moved
    }
  }

  var merged = List<Cue>(), k = 0, m = 0
  while k < kept.size or m < moved.size {
    invariant 0 <= k <= kept.size and 0 <= m <= moved.size
    invariant is_in_order(merged) and is_permutation(merged, kept[..k] + moved[..m])
    invariant if k < kept.size {
      every cue in merged { cue.time <= kept[k].time }
    }

    invariant if m < moved.size {
      every cue in merged { cue.time <= moved[m].time }
    }

    invariant if k < kept.size {
      every cue in moved[..m] { cue.time < kept[k].time }
    }

    invariant keeps_ties_in_order(merged, kept[..k] + moved[..m])
    invariant every name: Name {
      if are_apart(kept, moved, name) {
        without(merged, name) == kept[..k] and within(merged, name) == moved[..m]
      }
    }

    if m == moved.size or (k < kept.size and kept[k].time <= moved[m].time) {
      proof overtakes_no_tie(merged, kept[..k], moved[..m], kept[k])
      merged.push(kept[k])
      k += 1
    } else {
      merged.push(moved[m])
      m += 1
    }
  }

  merged
}

fn Schedule.bytes_in(self, name: Name) -> i128 {
  claim 0 <= result <= @bytes
  claim @bytes - result == without(@waiting, name).sum(cue => cue.size())

  @waiting.sum(cue => if cue.passage == name { cue.size() } else { 0 })
}

pub fn Schedule.next_moment(self) -> Moment? {
  if @waiting.is_empty() { none } else { @waiting[0].time.moment() }
}

// The cues that aren't in the passage, in their order. With no passage, that's all of them.
pub spec fn without(cues: [Cue], passage: Name?) -> [Cue] {
  name = passage else return cues
  cues.filter(cue => cue.passage != name)
}

pub spec fn left_after(cues: [Cue], withdrawal: Withdrawal) -> [Cue] {
  :passage(name) = withdrawal else return []
  without(cues, name)
}

pub spec fn within(cues: [Cue], passage: Name) -> [Cue] {
  cues.filter(cue => cue.passage == passage)
}

// Some cue's new time would have no tag, or would be more than a day ahead.
pub spec fn is_too_long(delay: Delay, cues: [Cue], now: Moment) -> Bool {
  any cue in within(cues, delay.name) {
    not (cue.time.later_by(delay.ms) is some(time) and time.has_come(now + 24h))
  }
}

// Only the passage's times have changed, each by the delay. Its cues follow others with their time.
pub spec fn is_delayed(cues: [Cue], earlier: [Cue], delay: Delay) -> Bool {
  kept = without(earlier, delay.name)
  moved = within(earlier, delay.name).map(cue => postponed(cue, delay))
  (every cue in within(earlier, delay.name) { cue.time.later_by(delay.ms) is not none })
    and without(cues, delay.name) == kept
    and within(cues, delay.name) == moved
    and keeps_ties_in_order(cues, kept + moved)
}

spec fn postponed(cue: Cue, delay: Delay) -> Cue {
  time = cue.time.later_by(delay.ms) else return cue
  Cue { ..cue, time }
}

spec fn is_in_order(cues: [Cue]) -> Bool {
  every i in 0..cues.size, j in 0..i { cues[j].time <= cues[i].time }
}

spec fn are_apart(others: [Cue], passage: [Cue], name: Name) -> Bool {
  (every cue in others { cue.passage != name }) and every cue in passage { cue.passage == name }
}

spec fn keeps_ties_in_order(cues: [Cue], as_they_arrived: [Cue]) -> Bool {
  every time: TimeTag {
    cues.filter(cue => cue.time == time) == as_they_arrived.filter(cue => cue.time == time)
  }
}

proof fn goes_after_its_ties(cues: [Cue], place: Int, added: Cue) {
  require 0 <= place <= cues.size, every i in place..cues.size { cues[i].time > added.time }
  claim keeps_ties_in_order(cues[..place] + [added] + cues[place..], cues + [added])

  prove cues == cues[..place] + cues[place..]
  prove cues[place..].filter(cue => cue.time == added.time) == []
}

proof fn overtakes_no_tie(merged: [Cue], kept: [Cue], moved: [Cue], added: Cue) {
  require keeps_ties_in_order(merged, kept + moved), every cue in moved { cue.time < added.time }
  claim keeps_ties_in_order(merged + [added], kept + [added] + moved)

  prove moved.filter(cue => cue.time == added.time) == []
}
