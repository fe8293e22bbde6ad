// Every reply that the server sends, to a display or to a console.
import ./osc/message { Argument }
import ./passages { Heading, Name }

pub type Reply =
  | registered
  | unregistered
  | accepted(heading: Heading, count: Int, withdrawn: Int)
  | withdrew(count: Int)
  | delayed(name: Name, count: Int)
  | refused(reason: Reason, passage: Name?)

// A reply gives its reason by the case's name.
pub type Reason =
  | own_address
  | bad_addresses
  | too_many_addresses
  | too_many_displays
  | bad_arguments
  | bad_name
  | bad_delay
  | past_last_tag
  | too_far_ahead
  | runs_backward
  | request_in_bundle
  | schedule_full

pub fn Reply.bytes(self) -> List<u8> {
  claim self is :refused(_, _) or result.starts_with("/dispatcher/done")

  match self {
    :registered => done([:string("register")])
    :unregistered => done([:string("unregister")])
    :accepted(heading, accepted, withdrawn) =>
      done([:string(heading.verb.name), :string(heading.name), count(accepted), count(withdrawn)])
    :withdrew(withdrawn) => done([:string("withdraw"), count(withdrawn)])
    :delayed(name, moved) => done([:string("delay"), :string(name), count(moved)])
    :refused(reason, some(name)) => refused([:string(reason.name), :string(name)])
    :refused(reason, none) => refused([:string(reason.name)])
  }
}

fn done(arguments: [Argument]) -> List<u8> { message.write("/dispatcher/done", arguments) }

fn refused(arguments: [Argument]) -> List<u8> { message.write("/dispatcher/refused", arguments) }

fn count(cues: Int) -> Argument {
  :int(i32.of(cues) else panic("neither a datagram nor the schedule can hold so many cues"))
}
