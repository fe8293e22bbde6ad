// The messages by which a console names a passage of cues, takes one back or delays one.
import ./osc/message { Argument, Message }
import ./osc/packet { Packet }
import ./osc/time_tag { Milliseconds }

// An OSC string, which needn't be UTF-8.
pub type NameBytes = List<u8> where 1 <= it.size <= 64

// A packet's cues share their name.
pub type Name = Frozen<NameBytes>

pub data BadName {}

pub type Verb = passage | replace

pub data Heading { verb: Verb, name: Name }

// The passage whose waiting cues make way for those of a packet with this heading.
pub fn replaced_by(heading: Heading?) -> Name? {
  claim result == if heading?.verb == Verb.replace { heading?.name } else { none }

  if heading is some(named) and named.verb is :replace { named.name } else { none }
}

// Takes the packet's heading out of it, if it has one. The rest of the packet is cues.
pub fn remove_heading(edit packet: Packet) -> Heading? fails BadName {
  claim (fails or result is not none) == has_heading(old packet)
  claim if succeeds { is_made_of(old packet, result, packet) }
  claim if old packet is :bundle(_, elements)
      and elements.first() is some(:message(first))
      and first.arguments() returns some([only])
      and is_good_name(only) {
    succeeds
  }

  if edit packet is :bundle(_, elements) and elements.first() is some(:message(first)) {
    verb = try Verb.from_name(try first.address.text.strip_prefix("/dispatcher/"))
    name = name_in(first) else fail BadName {}
    elements.remove(0)
    return Heading { verb, name }
  }

  none
}

pub type Withdrawal = everything | passage(Name)

pub fn withdrawal_in(request: Message) -> Withdrawal fails BadName {
  claim if request.arguments() returns some([only]) and is_good_name(only) { succeeds }
  claim if request.arguments() returns some([]) { succeeds }

  // Arguments that aren't a name are never taken to mean everything.
  claim if succeeds and result is :everything { request.arguments() returns some([]) }
  claim if succeeds and result is :passage(name) {
    request.arguments() returns some([only]) and spells(only, name)
  }

  if name_in(request) is some(name) { :passage(name) } else { :everything }
}

// Returns the name that's the message's only argument, or none if it has no arguments.
fn name_in(request: Message) -> Name? fails BadName {
  match request.arguments() catch _ { fail BadName {} } {
    some([]) => none
    some([only]) => read_name(only) else fail BadName {}
    else => fail BadName {}
  }
}

fn read_name(argument: Argument) -> Name? {
  :string(bytes) = argument else return none
  Frozen.of(try NameBytes.of(bytes))
}

pub data Delay { name: Name, ms: Milliseconds }

pub data BadDelay {}

pub fn delay_in(request: Message) -> Delay fails BadDelay {
  claim if request.arguments() returns some([name, :int(ms)]) and is_good_name(name) and ms >= 1 {
    succeeds
  }

  claim if succeeds {
    request.arguments() returns some([name, :int(ms)])
      and spells(name, result.name)
      and ms == result.ms
  }

  arguments = request.arguments() catch _ { fail BadDelay {} }
  some([name, :int(ms)]) = arguments else fail BadDelay {}
  Delay {
    name: read_name(name) else fail BadDelay {},
    ms: Milliseconds.of(ms) else fail BadDelay {},
  }
}

// ## What the claims mean

pub spec fn has_heading(packet: Packet) -> Bool {
  packet is :bundle(_, elements)
    and elements.first() is some(:message(first))
    and (first.address.text == "/dispatcher/passage" or first.address.text == "/dispatcher/replace")
}

spec fn is_good_name(argument: Argument) -> Bool {
  argument is :string(bytes) and 1 <= bytes.size <= 64
}

spec fn spells(argument: Argument, name: Name) -> Bool {
  argument is :string(bytes) and bytes == name.value
}

// The body is all of the packet that was sent, except for its first element if that's a heading.
pub spec fn is_made_of(sent: Packet, heading: Heading?, body: Packet) -> Bool {
  named = heading else return body == sent
  sent is :bundle(time, elements)
    and elements.first() is some(:message(first))
    and first.address.text.strip_prefix("/dispatcher/") == named.verb.name
    and first.arguments() returns some([only])
    and spells(only, named.name)
    and body is :bundle(body_time, rest)
    and body_time == time
    and rest == elements[1..]
}
