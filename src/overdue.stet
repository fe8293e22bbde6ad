// Decides which packets the log calls overdue, since they suggest that the console's clock is slow.
// It has no say in when their cues go out.
import ./cues { Cue }
import ./osc/time_tag { TimeTag, immediately }

// A cue may be this far past its time without being logged.
const tolerance = 1s

// Returns the time of the earliest cue that isn't immediate, if that's more than a second overdue.
pub fn earliest_overdue(cues: [Cue], now: Moment) -> TimeTag? {
  claim (result is not none) == any cue in cues { is_overdue(cue, now) }
  claim if result is some(earliest) {
    (any cue in cues { cue.time == earliest and is_overdue(cue, now) })
      and every cue in cues { cue.time == immediately or earliest <= cue.time }
  }

  cues
    .filter(cue => cue.time != immediately and cue.time.is_before(now - tolerance))
    .map(cue => cue.time)
    .min()
}

pub spec fn is_overdue(cue: Cue, now: Moment) -> Bool {
  u64(cue.time) != 1 and cue.time.is_before(now - 1s)
}
