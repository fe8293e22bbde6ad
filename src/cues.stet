// Turns a packet into cues, or refuses it if its timing runs backward.
import ./osc/message { Message }
import ./osc/packet { Packet }
import ./osc/time_tag { TimeTag, immediately }
import ./passages { Name }

// The messages of one packet that take effect at the same time, in the packet's order. A passage
// is just the cues that have its name, so nothing of it is left once they have gone.
//
// The schedule moves thousands of cues to make a place for one, so the lists are behind pointers.
pub data Cue { time: TimeTag, messages: Frozen<List<Message>>, passage: Name? = none }

pub fn Cue.size(self) -> i128 { packet.bundle_size(@messages) }

pub data RunsBackward { enclosing: TimeTag, nested: TimeTag }

// Times are only shown to the microsecond, so it takes the tags to tell two close ones apart.
pub fn RunsBackward.reason(self) -> LogLine {
  tags: LogLine = "their tags are 0x{u64(@nested).hex(16)} and 0x{u64(@enclosing).hex(16)}"
  "a nested bundle ({@nested}) is timed earlier than the bundle enclosing it ({@enclosing}); {tags}"
}

data TimedMessage { time: TimeTag, message: Message }

// Returns the packet's cues, earliest first. A message outside any bundle is immediate.
pub fn split(packet: Packet, passage: Name? = none) -> List<Cue> fails RunsBackward {
  claim fails == runs_backward(packet)
  claim if succeeds { are_cues_of(result, timed_messages(packet, immediately)) }
  claim if succeeds {
    every cue in result { cue.passage == passage }
  }

  var timed = List<TimedMessage>()
  collect(packet, immediately, edit timed)
  group_by_time(timed, passage)
}

// Appends the messages in `packet`, which is in a bundle whose tag is `enclosing`.
fn collect(packet: Packet, enclosing: TimeTag, edit timed: List<TimedMessage>) fails RunsBackward {
  claim fails == runs_backward(packet)
  claim if succeeds { timed == old timed + timed_messages(packet, enclosing) }

  match packet {
    :message(message) => timed.push(TimedMessage { time: enclosing, message })
    :bundle(time, elements) => for element in elements {
      if element is :bundle(nested, _) and nested < time {
        fail RunsBackward { enclosing: time, nested }
      }

      collect(element, time, edit timed)
    }
  }
}

fn group_by_time(timed: [TimedMessage], passage: Name?) -> List<Cue> {
  claim are_cues_of(result, timed)
  claim every cue in result { cue.passage == passage }

  var times = timed.map(each => each.time).sorted()
  times.dedup()
  times.map(time => Cue {
    time,
    messages: Frozen.of(timed.filter(each => each.time == time).map(each => each.message)),
    passage,
  })
}

// ## What the claims mean

// Whether some bundle, at any depth, is timed earlier than the bundle that encloses it.
pub spec fn runs_backward(packet: Packet) -> Bool {
  :bundle(time, elements) = packet else return false
  any element in elements {
    (element is :bundle(nested, _) and nested < time) or runs_backward(element)
  }
}

// Every message in the packet, in order, with the tag of the innermost bundle around it.
spec fn timed_messages(packet: Packet, enclosing: TimeTag) -> [TimedMessage] {
  match packet {
    :message(message) => [TimedMessage { time: enclosing, message }]
    :bundle(time, elements) => elements.flat_map(element => timed_messages(element, time))
  }
}

// There's one cue for each time that has a message, and no other. They're in rising order, and each
// has all of its time's messages in order.
spec fn are_cues_of(cues: [Cue], timed: [TimedMessage]) -> Bool {
  (every i in 1..cues.size { cues[i - 1].time < cues[i].time })
    and (every each in timed {
      any cue in cues { cue.time == each.time }
    })
    and every cue in cues {
      not cue.messages.is_empty()
        and cue.messages == timed.filter(each => each.time == cue.time).map(each => each.message)
    }
}
