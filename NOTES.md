# Notes

## Open questions about the spec
- **Is an immediate bundle "earlier" than a timed bundle that encloses it?** We say yes, and refuse
  the packet, even if the enclosing bundle is overdue. Only the tags are compared, so the answer
  never depends on when the packet arrives.
- **Does "together" cover a nested bundle?** OSC 1.0 doesn't ask for that. We send all of a packet's
  messages that have the same time tag as one bundle, in the packet's order, however they were
  nested. Those with different tags go out separately, the earliest tag first.
- **Who may send cues or register?** The spec doesn't say, and OSC has no sign-in. Anyone who can
  reach the port may do both.
- **Should there be a limit on how far ahead a cue is timed?** There's none. So five packets from a
  stranger, or a console whose clock is a year fast, can fill the schedule, and then every cue that
  has to wait is refused until a restart. A limit of a day would catch the wrong clock.
- **Should an immediate cue overtake a backlog?** We say no, so that a stand gets its cues in order.
  But then a "stop" waits for every cue that's due, which took 2 s with 5,000 cues for 256 stands.
- **May one slow send hold up the other stands?** It does, for up to 10 s, since they share a socket
  and are sent to in turn. On a real network, cues for stands that were just switched off might
  fill that socket's buffer. Loopback can't show this, so try it in the hall.
- **What about dates from 7 February 2036?** OSC 1.0's time tags end there. A tag is always read as
  a time since 1900, so one that has wrapped around counts as overdue.
- **Should cues that are due together be spaced out for a stand?** We say no, since the spec wants
  an overdue cue to go out at once. So a stand can lose some if more arrive than its buffer holds.

## Rules that must always hold
1. No cue reaches my stand before its time.
2. A cue goes out as soon as it's due, and at once if it's overdue or immediate. None is lost in the
   server, or sent twice.
3. If a nested bundle is timed before the one around it, no stand gets any of that packet, and the
   log says why. The same goes for a packet that's refused for any other reason.
4. The messages of one bundle reach my stand together, unchanged and in their original order.
5. My stand gets the messages for the addresses that it registered, and no others.
6. Nothing that arrives on the port stops the server, or makes it grow without limit.

## Other rules
- A cue goes to the displays that are registered when it's due. If none wants any of it, that's
  logged, and it isn't kept for a display that registers later.
- Cues with the same time go out in the order that they arrived, each packet's as its own bundle.
- A new cue that's due already goes out after any waiting cues that are due.
- A waiting cue follows the server's wall clock, and notices within 100 ms if that's set. A
  registration's 60 seconds don't depend on it.
- A busy server doesn't drop a display until it has caught up, since a renewal may be among the
  datagrams that it hasn't read. So a silent display may get cues for longer than its 60 seconds.
- A cue may be timed any distance ahead, and can't be withdrawn except by a restart.
- Datagrams that the system drops because the server can't keep up are counted in the log, once a
  second and at shutdown. Which ones they were isn't known.
- A shutdown may cut a backlog short, between two cues. The log says how many due cues weren't sent,
  as well as how many were still waiting. Datagrams that hadn't been read yet aren't counted.
- The console gets no reply, even when its packet is refused.
- One malformed message refuses its whole packet. A message with no arguments needs no type tags.
- Addresses that begin with `/dispatcher/` are the server's. No display can register one, a bundle
  that holds one is refused, and an unknown one is logged and gets no reply.
- A refused registration leaves the display's earlier one as it was, and doesn't renew it.
- In a pattern, a range may be written either way round, so `[z-a]` is `[a-z]`.
