# Notes

## Open questions about the spec
None.

## Rules that must always hold
1. No cue reaches my stand before its time, which for a delayed cue is its new time.
2. Unless it's withdrawn first, an accepted cue goes out as soon as it's due, and at once if it's
   immediate or overdue, however late it is. None is lost in the server or sent twice, even if it's
   delayed. A server that's behind still reads the largest packets.
3. A packet is refused if a nested bundle is timed before the one around it. Whatever its reason, a
   refusal does nothing: no stand gets any of the packet, no waiting cue is removed or moved, and no
   registration is changed or renewed. The log says why.
4. The messages of one bundle reach my stand together, unchanged and in their original order.
5. My stand gets the messages for the addresses that it registered, and no others.
6. Nothing that arrives on the port stops the server, or makes it grow without limit. Nor does the
   network's report of an undelivered datagram, even while the server is behind.
7. No cue is accepted more than 24 hours before its time, and no other cue is refused for being too
   far ahead.
8. A withdrawn cue never reaches any stand, a cue that has reached one is never withdrawn from the
   others, and the reply counts exactly the cues that were withdrawn.
9. Withdrawing or replacing a passage leaves none of its old cues waiting, and leaves every other
   cue with its time and its order. A replacement accepts all of its new cues.
10. A delay moves all of a passage's waiting cues by the same amount, and leaves every other cue
    with its time and its order.
11. A cue that a registered display sends back never reaches any stand again.

## Other rules

### Packets
- An immediate bundle inside a timed one is earlier, so its packet is refused, even if the timed one
  is overdue. Only the tags are compared.
- One malformed message refuses its whole packet. A message with no arguments needs no type tags.
- Addresses that begin with `/dispatcher/` are the server's. No display can register one, a bundle
  that holds one other than as its packet's heading is refused, and an unknown one is logged and
  gets no reply.
- In a pattern, a range may be written either way round, so `[z-a]` is `[a-z]`.

### Sending cues
- A packet's cues go out the earliest tag first, even if they're all overdue.
- Cues with the same time go out in the order that they arrived, each packet's as its own bundle.
- A cue goes to the displays that are registered when it's due. If none wants any of it, that's
  logged, and it isn't kept for a display that registers later.
- The reply to a packet with a heading follows those of its cues that go out at once. It counts them
  as accepted even if no display wants them, or a shutdown cuts them short.
- A cue that falls due after the server has taken a withdrawal or a replacement from the port, while
  it's still sending a backlog, is withdrawn. After a delay, such a cue is moved.

### The clock
- A waiting cue follows the server's wall clock, however far back that's set, and notices within
  100 ms. A registration's 60 seconds don't depend on it.
- The 24 hours and a packet's lateness are judged by the clock's reading as the server takes the
  packet from the port, before it sends any cues that are due.
- A bundle with no message anywhere in it is never too far ahead. Nor is a delay with no cue to
  move.
- Only the tag 1 is immediate. The tag 0, or one that has wrapped around in 2036, is read as a time
  since 1900, so it's overdue.

### Displays
- While the server is busy, a silent display may get cues for longer than its 60 seconds, and counts
  as registered for as long as it does.
- A registered display's bundle with no heading is refused even if it holds no message.
- A registration is refused as `"own_address"` before its arguments are looked at. So is one from
  the server's port number at a multicast address or at no address, which can only be forged.
- If the server listens on every address and the system won't list them, that's logged, and a
  registration from the server's port number is refused, whatever its host.

### The log
- The log gives one reason for a refusal. Being malformed comes first, then a bad name, then another
  fault in the packet itself, such as backward timing or a `/dispatcher/` address in a bundle, then
  coming from a registered display, then being too far ahead, then a full schedule.
- The line for being too far ahead has the words "more than 24 hours ahead". For a delay, it gives
  the time that its latest cue would have had, and the server's own.
- The line for an overdue packet follows the cues that go at once.
- A passage's name needn't be UTF-8. A reply has its very bytes. The log quotes and escapes a name
  that isn't a plain word, and shows bytes that aren't UTF-8 as U+FFFD.
- Datagrams that the system drops are counted once a second and at shutdown. Which ones they were
  isn't known.
- A shutdown may cut a backlog short, between two cues. The log says how many due cues weren't sent.
  Datagrams that hadn't been read yet aren't counted.
