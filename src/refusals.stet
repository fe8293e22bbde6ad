// What the log and the sender are told about a packet that's refused. `Dispatcher.receive` makes
// one of these from each kind of failure.
import net
import ./logging { host_and_port }
import ./passages { Heading }
import ./replies { Reason, Reply }

// The log's line is "refused WHAT SENDER: WHY".
pub type Refusal { what: LogLine = "a packet from", why: LogLine, pub readonly reply: Reply? }

pub fn Refusal.log(self, sender: net.Peer) {
  Log.line("refused {@what} {host_and_port(sender)}: {@why}")
}

pub fn unanswered(take why: LogLine) -> Refusal { Refusal { why, reply: none } }

pub fn of_register(reason: Reason, take why: LogLine) -> Refusal {
  Refusal { what: "to register", why, reply: :refused(reason, none) }
}

pub fn of_unregister(reason: Reason, take why: LogLine) -> Refusal {
  Refusal { what: "to unregister", why, reply: :refused(reason, none) }
}

// This is for a withdrawal, a delay or a bad heading, whose reply names no passage.
pub fn of_console(reason: Reason, take why: LogLine) -> Refusal {
  Refusal { why, reply: :refused(reason, none) }
}

// The reply names the heading's passage. A packet of cues with no heading gets no reply.
pub fn of_cues(heading: Heading?, reason: Reason, take why: LogLine) -> Refusal {
  named = heading else return unanswered(why)
  Refusal { why, reply: :refused(reason, named.name) }
}
