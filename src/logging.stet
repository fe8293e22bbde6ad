// How the log shows a sender, and its lines for what a console has done.
import net
import ./osc/time_tag { TimeTag }
import ./passages { Delay, Withdrawal }

pub fn host_and_port(peer: net.Peer) -> LogLine {
  if peer.endpoint() is some(endpoint) { "{endpoint}" } else { "a local socket" }
}

pub fn log_overdue(sender: net.Peer, earliest: TimeTag, now: Moment) {
  times: LogLine =
    "its earliest timed cue ({earliest}) is more than 1 second behind the server's clock ({now})"
  Log.line("accepted an overdue packet from {host_and_port(sender)}: {times}")
}

pub fn log_withdrawal(sender: net.Peer, withdrawal: Withdrawal, count: Int) {
  source: LogLine = match withdrawal {
    :everything => "the whole schedule"
    :passage(name) => "passage {name.utf8_lossy()}"
  }

  Log.line("the console at {host_and_port(sender)} withdrew {count_of_cues(count)} from {source}")
}

pub fn log_delay(sender: net.Peer, delay: Delay, count: Int) {
  moved: LogLine = "{count_of_cues(count)} of passage {delay.name.utf8_lossy()}"
  Log.line("the console at {host_and_port(sender)} delayed {moved} by {delay.ms} ms")
}

fn count_of_cues(count: Int) -> LogLine {
  if count == 1 { "1 cue" } else { "{count} cues" }
}
