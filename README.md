# Rehearsal Cue Dispatcher

A UDP server that takes Open Sound Control 1.0 cues from a conductor's console, holds each until its
time tag is due, and sends it as a bundle to the music stand displays that registered for its
addresses. If a nested bundle is timed earlier than the one around it, the whole packet is refused,
and the reason is logged to standard error.

    stet build
    tmp/main --listen 127.0.0.1:9000

To serve real stands, listen on `0.0.0.0:9000`, and keep the console's clock in step with the
server's. Use a closed network: OSC has no sign-in, so anyone who can reach the port can send cues,
or have them sent to a forged address. SIGTERM stops the server. It saves nothing, so waiting cues
are lost then.

This Python registers a display, cues a page turn for a second later, and prints what it gets:

```python
import socket, struct, time

server = ("127.0.0.1", 9000)
stand, console = (socket.socket(type=socket.SOCK_DGRAM) for _ in range(2))
stand.sendto(b"/dispatcher/register\0\0\0\0,s\0\0/violin/page\0\0\0\0", server)
print(stand.recv(65536))

tag = struct.pack(">Q", int((time.time() + 2208988800 + 1) * 2**32))
turn = b"/*/page\0,i\0\0" + struct.pack(">i", 12)
console.sendto(b"#bundle\0" + tag + struct.pack(">i", len(turn)) + turn, server)
print(stand.recv(65536))
```

## Displays

A display sends one of these messages, outside any bundle, from the socket where it wants its cues.

| Message | Arguments | Reply |
|-|-|-|
| `/dispatcher/register` | Strings, each an address with no wildcards. They replace any that it had | `/dispatcher/done "register"`, or `/dispatcher/refused` with `"bad_addresses"`, `"too_many_addresses"` or `"too_many_displays"` |
| `/dispatcher/unregister` | None | `/dispatcher/done "unregister"` |

**A registration lasts 60 seconds,** so send it again every 15 or so. That also restores it after
the server restarts.

For each cue, a display gets one bundle, with the cue's own time tag and the messages that match any
of its addresses. A message that was sent outside a bundle is immediate.

## Limits

| What | At most |
|-|-|
| Waiting cues (a packet has one for each time that its messages are due) | 10,000, and 16 MiB in all |
| Displays | 256, each with 16 addresses of 120 bytes |
| A cue, as a bundle | 65,507 bytes |
| Levels in a packet, counting its messages | 64 |

A packet whose cues can't all wait is refused whole. Cues that are due already need no room.

On loopback, cues arrived 0.2 to 1.3 ms after their time. With every limit on displays reached, the
slowest packet that we could devise took 0.4 to 0.7 s, and cues that fall due meanwhile wait for it.
A schedule full of the smallest messages took 135 MB.

## How fast a console may send

**Keep to 500 small cues a second, and to 200 that are due at the same moment for one stand.** UDP
can't slow a sender down, so whatever doesn't fit in a receiver's buffer is lost. These figures are
from Linux on loopback, and a real network may carry less.

- **Steadily,** the server sent about 400,000 small bundles a second to many stands. That's 1,500 cues
  a second if all 256 stands want each one, and it relayed over 100,000 to a single stand.
- **In a burst,** the server's buffer holds about 10,000 small packets, or 120 of the largest, even
  if it reads none meanwhile. That needs `net.core.rmem_max` to be 4194304 or more, and the server
  says so as it starts if it isn't. At the common setting of 212992, expect room for about 500.
  Anything more is lost, and the log says how many: `lost 64 datagrams that came faster than …`.
- **A stand has a buffer too,** which by default holds 256 small bundles. Cues that are due together
  are sent with no pause, so a stand that expects more should raise its `SO_RCVBUF`. The server can't
  see what a stand drops, so that isn't logged.

## How much of OSC 1.0

It has messages, nested bundles, time tags, and the wildcards `?`, `*`, `[a-z]`, `[!a-z]` and
`{a,b}`. It has the argument types `i f s b`, and the optional `h t d S c r m T F N I [ ]`.

These are left out:
- Other argument types, and arguments with no type tags. A packet that has either is refused.
- Wildcards inside brackets or braces, which are refused too.
- OSC 1.1's `//` wildcard, which here matches nothing.
- TCP and serial framing, discovery, and setting clocks.
- Time tags after February 2036, when they wrap around.
- Resending. A datagram that the network loses stays lost.

## What's proved, and what's tested

Proved:
- The server only starts to send a cue if its latest reading of the clock had reached the cue's time
  tag. The comparison is exact, with no rounding.
- Once a packet has been parsed, it's refused if a nested bundle at any depth is earlier than the one
  around it, and the timing check refuses no other. A refused packet sends nothing, and leaves the
  waiting cues as they were.
- A parsed packet's messages are grouped into one cue for each time, in their original order, with
  none lost or repeated.
- The bundle that's built for a display holds the cue's tag and exactly the messages that the
  display wants, in order. Which messages it wants is only tested.
- The schedule loses and repeats no cue, hands over all that are due whenever it's asked, and only
  refuses cues that would take it past its limits.
- The waiting cues, the displays and their addresses stay within their limits, though measuring a
  cue's bytes is only tested.
- No index or arithmetic in the server's own code can fail, apart from the sum that adds to the
  schedule's bytes. That and the stack's depth are checked at run time.

Only tested: parsing, pattern matching, registering and leases, the log, the order of cues that have
the same time, and that the loop wakes on time and sends each bundle to its display. The tests run
the real `main` on a simulated network and clock, and test/largest.py runs the built server at each
limit, with real sockets and damaged packets.
