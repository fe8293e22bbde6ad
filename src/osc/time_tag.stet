// An OSC time tag counts from the start of 1900 (UTC), in units of 2^-32 seconds.

pub type TimeTag = distinct u64

// This tag means "immediately". Read as a time it's in 1900, so the schedule needs no case for it:
// it's always due, and earlier than any real time.
pub const immediately: TimeTag = TimeTag(1)

const seconds_from_1900_to_1970 = 2_208_988_800
const units_per_second = 1 << 32

// Returns the first reading of the clock that isn't before the tag. The clock counts whole
// microseconds, so this has to round up, or a cue could be early.
pub fn TimeTag.moment(self) -> Moment {
  seconds = Int(u64(self) >> 32) - seconds_from_1900_to_1970
  fraction = Int(u64(self) & 0xffff_ffff)
  Moment.from_seconds(seconds) + (fraction * 1_000_000).ceil_div(units_per_second) * 1us
}

pub fn TimeTag.is_due(self, now: Moment) -> Bool {
  claim result == @has_come(now)

  @moment() <= now
}

// Whether the tag is strictly earlier than `time`, with no rounding. A tie is false.
pub fn TimeTag.is_before(self, time: Moment) -> Bool {
  // It agrees with when a tag is due, to the clock's microsecond.
  claim if result { @has_come(time) }
  claim if @has_come(time - 1us) { result }

  micros_since_1900 = i128(time.micros()) + seconds_from_1900_to_1970 * 1_000_000
  i128(u64(self)) * 1_000_000 < micros_since_1900 * units_per_second
}

pub type Milliseconds = Int where 1 <= it < 1 << 31  // any positive OSC integer

// Rounds up to a whole unit, so that a cue can't be early. Returns none if the tags end before
// then.
pub fn TimeTag.later_by(self, ms: Milliseconds) -> TimeTag? {
  spec thousandths = Int(u64(self)) * 1000 + ms * 4_294_967_296  // the exact time, in units
  claim (result is none) == (thousandths > 0xffff_ffff_ffff_ffff * 1000)
  claim if result is some(later) { thousandths <= Int(u64(later)) * 1000 < thousandths + 1000 }

  TimeTag(try u64(self).checked_add(u64((ms * units_per_second).ceil_div(1000))))
}

// What the claims mean by due: the tag is no later than `now`, with no rounding. A tie is true,
// unlike in `is_before`.
pub spec fn TimeTag.has_come(self, now: Moment) -> Bool {
  micros_since_1900 = now.micros() + (70 * 365 + 17) * 86_400 * 1_000_000  // with 17 leap days
  Int(u64(self)) * 1_000_000 <= micros_since_1900 * 4_294_967_296
}

pub proof fn immediately_never_waits(now: Moment) {
  claim if now >= Moment.epoch() { immediately.is_due(now) }
}

pub TimeTag is Shown {
  fn text(self) -> LogLine {
    if self == immediately { "immediately" } else { "{@moment()}" }
  }
}
