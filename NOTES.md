# Notes

## Open questions about the spec
None.

## Rules that must always hold
1. No cue reaches my stand before its time.
2. Unless it's withdrawn first, a cue goes out as soon as it's due, and at once if it's overdue or
   immediate. None is lost in the server, or sent twice. A server that's behind still reads the
   largest packets.
3. If a nested bundle is timed before the one around it, no stand gets any of that packet, and the
   log says why. The same goes for a packet that's refused for any other reason.
4. The messages of one bundle reach my stand together, unchanged and in their original order.
5. My stand gets the messages for the addresses that it registered, and no others.
6. Nothing that arrives on the port stops the server, or makes it grow without limit. Nor does the
   network's report of an undelivered datagram, even while the server is behind.
7. No cue is accepted more than 24 hours before its time, and no other cue is refused for being too
   far ahead. No stand gets any part of a packet that's refused for that, and the waiting cues stay
   as they were.
8. A withdrawn cue never reaches any stand, a cue that has reached one is never withdrawn from the
   others, and the reply counts exactly the cues that were withdrawn.
9. Withdrawing or replacing a passage leaves none of its old cues waiting, and leaves every other
   cue with its time and its order.
10. A replacement happens whole or not at all.
11. A delay moves all of a passage's waiting cues by the same amount, or none of them, and leaves
    every other cue with its time and its order.
12. A delayed cue reaches my stand once, and never before its new time.
13. A cue that a registered display sends back never reaches any stand again.
14. An accepted cue that's overdue goes out at once, however late it is.
15. A refused request neither changes nor renews my stand's registration.

## Other rules
- An immediate bundle inside a timed one is earlier, so its packet is refused, even if the timed one
  is overdue. Only the tags are compared.
- A packet's messages with the same tag go out as one bundle, in the packet's order, however they're
  nested. Those with different tags go out separately, the earliest tag first.
- There's no sign-in. Anyone who can reach the port may send cues and register.
- A cue goes to the displays that are registered when it's due. If none wants any of it, that's
  logged, and it isn't kept for a display that registers later.
- Cues with the same time go out in the order that they arrived, each packet's as its own bundle. A
  delayed cue counts as arriving with its latest delay.
- A new cue that's immediate or overdue doesn't overtake the waiting cues that are due, however many
  there are.
- Cues that are due together aren't spaced out, so a stand can lose some if its buffer is too small.
- If the system won't keep other programs off the port, the server says so and exits with 1.
- A blocked send may hold up the other stands.
- Time tags end on 7 February 2036. One that has wrapped around is read as a time since 1900, so
  it's overdue. A delay that would wrap a tag is refused, since its cue would go out early. That
  reason comes before being too far ahead.
- A waiting cue follows the server's wall clock, and notices within 100 ms if that's set. A
  registration's 60 seconds don't depend on it.
- A busy server doesn't drop a display until it has caught up, since a renewal may be among the
  datagrams that it hasn't read. So a silent display may get cues for longer than its 60 seconds.
- A waiting cue is kept however far the clock is set back, unless it's withdrawn.
- A cue that falls due after the server has taken a withdrawal or a replacement from the port, while
  it's still sending a backlog, is withdrawn. After a delay, such a cue is moved.
- The 24 hours count from the clock's reading as the server takes the packet from the port, before
  it sends any cues that are due. A bundle with no message anywhere in it is never too far ahead.
- A packet's lateness is judged by that same reading, and exactly 1 second isn't logged. Only the
  tag 1 is immediate, so the tag 0 is logged as overdue. The line follows the cues that go at once.
- A delay accepts its cues anew, so their 24 hours count from the delay, and not from when they
  first arrived. A delay with no cue to move is never too far ahead.
- A packet that's too far ahead gets one line in the log, with the words "more than 24 hours ahead",
  the time of its latest cue, and that reading of the clock. So does a delay, with the time that its
  latest cue would have had.
- The log gives one reason for a refusal. Being malformed comes first, then a bad name, then another
  fault in the packet itself, such as backward timing or a `/dispatcher/` address in a bundle, then
  coming from a registered display, then being too far ahead, then a full schedule.
- A display counts as registered for as long as it's sent cues, even past its 60 seconds. A bundle
  from it that has no heading is refused even if it holds no message.
- Datagrams that the system drops because the server can't keep up are counted in the log, once a
  second and at shutdown. Which ones they were isn't known.
- A shutdown may cut a backlog short, between two cues. The log says how many due cues weren't sent,
  as well as how many were still waiting. Datagrams that hadn't been read yet aren't counted.
- The reply to a packet with a heading follows those of its cues that go out at once. It counts them
  as accepted even if no display wants them, or a shutdown cuts them short.
- A passage's name needn't be UTF-8. A reply has its very bytes. The log quotes and escapes a name
  that isn't a plain word, and shows bytes that aren't UTF-8 as U+FFFD.
- One malformed message refuses its whole packet. A message with no arguments needs no type tags.
- Addresses that begin with `/dispatcher/` are the server's. No display can register one, a bundle
  that holds one other than as its packet's heading is refused, and an unknown one is logged and
  gets no reply.
- A registration is refused as `"own_address"` before its arguments are looked at. So is one from
  the server's port number at a multicast address or at no address, which can only be forged.
- If the server listens on every address and the system won't list them, that's logged, and a
  registration from the server's port number is refused, whatever its host.
- In a pattern, a range may be written either way round, so `[z-a]` is `[a-z]`.
