// Cues that are overdue as they arrive, and the line that the log gives them.
import clock { FakeClock }
import fake_net
import system { FakeLog }
import tasks
import ../osc/time_tag
import ../wire
import ./harness { expect_at, logged_only, receive_all, send, source_of, with_console_and_stand }
import ./protocol { done, headed, heading, page, page_at }

with fake_net, Clock = FakeClock.new(), Log = FakeLog.new()

test "a slow console's passage goes out at once, and one line says how late it was" {
  with_console_and_stand((console, stand, start) => {
    pages = List.filled_by(10, i => page_at(start - 3590s + 10s * i, i + 1))
    send(console, headed("passage", "A", pages))
    expect_at(stand, start, pages)
    expect receive_all(console) == [done("passage", "A", 10, 0)]
    expect logged_only("overdue") and logged_only(source_of(console))
    expect logged_only("(2027-03-01T08:00:10.000Z)") and logged_only("(2027-03-01T09:00:00.000Z)")
  })
}

test "only a cue that's over a second late is logged as overdue, and never an immediate one" {
  with_console_and_stand((console, stand, start) => {
    (soon, late) = (page_at(start + 1s, 4), page_at(start - 1100ms, 6))
    prompt: List<List<u8>> = [wire.bundle(1, [page(2)]), page_at(start - 900ms, 3)]
    for packet in [page(1)] + prompt + [wire.bundle(wire.tag_at(start - 1h), [soon])] {
      send(console, packet)
    }

    expect_at(stand, start, [wire.bundle(1, [page(1)])] + prompt)
    send(console, wire.bundle(1, [page(5), late]))
    expect_at(stand, start, [wire.bundle(1, [page(5)]), late])
    expect_at(stand, start + 1s, [soon])
    expect logged_only("overdue") and logged_only("(2027-03-01T08:59:58.900Z)")
  })
}

// A time in seconds from the server's clock and then in units of a tag, or one of the first tags.
type Seconds = Int where -3 <= it <= 1
type Units = Int where -1 <= it <= 1
type Timing = near(Seconds, Units) | zero | immediate | first_after_immediate
type Timings = List<Timing> where it.size <= 6

fn Timing.tag(self, now: Moment) -> u64 {
  match self {
    :near(seconds, units) => u64(i128(wire.tag_at(now + 1s * seconds)) + units)
    :zero => 0
    :immediate => 1
    :first_after_immediate => 2
  }
}

fn check_overdue_packet(timings: [Timing], has_heading: Bool, is_refused: Bool) {
  with_console_and_stand((console, stand, start) => {
    tags = timings.map(timing => timing.tag(start))
    var elements = tags.map(tag => wire.bundle(tag, [page(1)]))
    if has_heading { elements.insert(0, heading("replace", "A")) }
    if is_refused { elements.push(page_at(start + 25h, 2)) }
    send(console, wire.bundle(0, elements))

    due = Set.of(tags.filter(tag => tag <= wire.tag_at(start) and not is_refused)).keys().sorted()
    expect_at(stand, start, due.map(tag => {
      wire.bundle(tag, List.filled(tags.count(other => other == tag), page(1)))
    }))

    _ = tasks.sleep(3s)
    late = due.filter(tag => tag != 1 and tag < wire.tag_at(start - 1s))
    lines = Log.lines.filter(line => line.contains("overdue"))
    expect lines.size == min(late.size, 1)
    for line in lines {
      expect line.contains("({time_tag.TimeTag(late[0])})") and line.contains("({start})")
    }
  })
}

test "any packet's due cues go out at once, and it's logged just if it's accepted and late" (
  timings: Timings,
  has_heading: Bool,
  is_refused: Bool,
) {
  check_overdue_packet(timings, has_heading, is_refused)
}

test "a cue exactly a second late isn't logged, and one that's a unit of the tag earlier is" {
  check_overdue_packet(
    [:immediate, :near(-1, each(-1, 0, 1))],
    has_heading: false,
    is_refused: false,
  )
}
