# Rehearsal Cue Dispatcher

During an orchestra rehearsal, the conductor's console sends cues, such as a page turn or a place to
restart, for the displays on the players' music stands. This UDP server takes those cues in Open
Sound Control (OSC) 1.0, holds each until it's due, and sends it to the displays that registered for
its addresses. The console can withdraw, replace or delay cues that are waiting.

An OSC message has an address, such as `/violin/page`, and some arguments. A bundle holds messages
or further bundles, and has a time tag that says when they take effect. A cue is all of one packet's
messages that have the same tag, in the packet's order, however they're nested. If a nested bundle
is timed earlier than the one around it, the whole packet is refused, and the reason is logged.

## Running it

    stet build
    tmp/main --listen 127.0.0.1:9000

The server prints `listening on 127.0.0.1:9000`, and writes its log to standard error. Leave it
running, and run this Python 3 program. It registers a stand, and cues a turn to page 12 for a
second later.

```python
import socket, struct, time

def osc(address, *arguments):
    """Returns a message whose arguments are strings and integers."""
    def field(value):
        if isinstance(value, int):
            return struct.pack(">i", value)
        return value.encode() + b"\0" * (4 - len(value.encode()) % 4)
    types = "," + "".join("i" if isinstance(each, int) else "s" for each in arguments)
    return b"".join(map(field, [address, types, *arguments]))

def bundle(seconds, *elements):
    """Returns a bundle that's due in so many seconds, or is immediate if that's 0."""
    tag = int((time.time() + 2208988800 + seconds) * 2**32) if seconds else 1
    sized = [struct.pack(">i", len(each)) + each for each in elements]
    return b"".join([b"#bundle\0", struct.pack(">Q", tag), *sized])

server = ("127.0.0.1", 9000)
stand = socket.socket(type=socket.SOCK_DGRAM)
console = socket.socket(type=socket.SOCK_DGRAM)

stand.sendto(osc("/dispatcher/register", "/violin/page"), server)
assert stand.recv(65536) == osc("/dispatcher/done", "register")
print("The stand is registered.")

start = time.time()
turn = bundle(1, osc("/violin/page", 12))
console.sendto(turn, server)
assert stand.recv(65536) == turn
print(f"The stand got page 12 after {time.time() - start:.1f} s.")
```

It prints the first of these lines at once, and the other a second later.

    The stand is registered.
    The stand got page 12 after 1.0 s.

To serve real stands, listen on `0.0.0.0:9000`, and keep the console's clock in step with the
server's. Use a closed network: OSC has no sign-in, so anyone who can reach the port can send cues,
withdraw or delay them, have them sent to a forged address, or take all 256 places for displays. The
console isn't told. Once the server says that it's listening, no other program can bind its host and
port, even with `SO_REUSEPORT`.

SIGTERM stops the server. It saves nothing, so waiting cues are lost then. Its log counts them, but
the console isn't told: after a restart, a delay counts 0 cues, as if the passage had been played.

| Exit code | When |
|-|-|
| 0 | SIGTERM or Ctrl-C stopped the server, or it was asked for `--help`. |
| 1 | It couldn't listen, as when the port is in use, or couldn't keep other programs off the port, or its socket failed. |
| 2 | An option is missing or bad. |

## Displays

A display sends one of these messages, outside any bundle, from the socket where it wants its cues.

| Message | Arguments | Reply |
|-|-|-|
| `/dispatcher/register` | Strings, each an address with no wildcards. They replace any that it had | `/dispatcher/done "register"`, or `/dispatcher/refused` with `"own_address"`, `"bad_addresses"`, `"too_many_addresses"` or `"too_many_displays"` |
| `/dispatcher/unregister` | None, since it drops all of the display's addresses | `/dispatcher/done "unregister"`, or with any arguments `/dispatcher/refused "bad_arguments"`, whether or not the sender is registered |

**A registration lasts 60 seconds,** so send it again every 15 or so. That also restores it after
the server restarts. To give up just one address, register again without it. A request that's
refused is logged, and neither changes nor renews the registration.

A registration from the server's own host and port is refused as `"own_address"`, since its cues
would come back to the server. If that listens on `0.0.0.0` or `::`, its host is any address that
the machine has as the registration is read, so one that it gains or that's forwarded to it isn't
caught. A stand on another machine may use the same port number.

For each cue, a display gets one bundle, with the cue's own time tag and the messages that match any
of its addresses. A message that was sent outside a bundle is immediate.

The server can't tell an echo from a new cue. So a packet of cues with no heading (see below) is
refused whole if it comes from the host and port of a registered display. It gets no reply, and one
line in the log with the words "registered display". It neither ends nor renews the registration.

- **A console that's also a display needs a heading, or a second socket,** for its cues. A display
  may still send any request.
- **An echo from a socket that isn't registered isn't caught,** and repeats the cue for every stand.
  That includes an echo that arrives after its display has unregistered or been dropped.

## Stopping and restarting

A packet may have a heading, as the first element of its outermost bundle. All of its cues then
belong to the passage that the heading names. Any number of packets, from any senders, may add to a
passage, and anyone may take one back.

| Message | Where | What it does | Reply |
|-|-|-|-|
| `/dispatcher/passage NAME` | As a heading | Adds the packet's cues to the passage | `/dispatcher/done "passage" NAME ACCEPTED 0` |
| `/dispatcher/replace NAME` | As a heading | Swaps the passage's waiting cues for the packet's. Either set may be empty | `/dispatcher/done "replace" NAME ACCEPTED WITHDRAWN` |
| `/dispatcher/withdraw NAME` | Outside any bundle | Removes the passage's waiting cues | `/dispatcher/done "withdraw" WITHDRAWN` |
| `/dispatcher/withdraw` | Outside any bundle | Removes every waiting cue, named or not | The same |

- NAME is a string (`s`) of 1 to 64 bytes, compared byte for byte. Any other arguments change
  nothing, and get `/dispatcher/refused "bad_name"`.
- The counts are of cues, with type `i`. ACCEPTED includes those that go out at once.
- A heading acts when its packet is handled, whatever its bundle's tag, and reaches no stand.
- Cues that are due as the server reads a request go out first, and aren't withdrawn or counted.
  Stands aren't told of a withdrawal.
- A replacement has the old cues' room. Its cues go after other waiting cues with the same tag.
- If a packet with a heading is refused, the old cues stay. The reply is
  `/dispatcher/refused REASON NAME`, with the first that applies of `"runs_backward"`,
  `"request_in_bundle"`, `"too_far_ahead"` and `"schedule_full"`.
- A malformed packet gets no reply, and nor does a packet of cues with no heading.
- Each withdrawal or replacement is logged, as in
  `the console at "127.0.0.1:40003" withdrew 7 cues from passage A`.

This goes on from the Python above. The conductor stops after three page turns of ten, starts again,
and changes the tempo. The call for the break stays all along.

```python
def osc(address, *arguments):
    def field(value):
        if isinstance(value, int):
            return struct.pack(">i", value)
        return value.encode() + b"\0" * (4 - len(value.encode()) % 4)
    types = "," + "".join("i" if isinstance(each, int) else "s" for each in arguments)
    return b"".join(map(field, [address, types, *arguments]))

def bundle(delay, *elements):
    tag = int((time.time() + 2208988800 + delay) * 2**32) if delay else 1
    sized = [struct.pack(">i", len(each)) + each for each in elements]
    return b"".join([b"#bundle\0", struct.pack(">Q", tag), *sized])

def turns(first, gap):
    return [bundle(gap * (i + 1), osc("/violin/page", first + i)) for i in range(11 - first)]

def ask(packet):
    console.sendto(packet, server)
    print(console.recv(65536))

console.sendto(bundle(1800, osc("/all/break")), server)
ask(bundle(0, osc("/dispatcher/passage", "A"), *turns(1, 1)))  # done "passage" "A" 10 0
time.sleep(3.5)
ask(osc("/dispatcher/withdraw", "A"))                          # done "withdraw" 7

restart = osc("/all/restart", "B")
ask(bundle(0, osc("/dispatcher/passage", "A"), restart, *turns(4, 1)))  # done "passage" "A" 8 0
ask(bundle(0, osc("/dispatcher/replace", "A"), *turns(4, 2)))           # done "replace" "A" 7 7
```

## Holding a pause

`/dispatcher/delay NAME MS`, outside any bundle, moves a passage's waiting cues MS milliseconds
later. Anyone may send it. NAME is as above, and MS has type `i` and is 1 or more. The reply is
`/dispatcher/done "delay" NAME MOVED`, where MOVED counts cues, and is 0 for an unknown name.

```python
ask(osc("/dispatcher/delay", "A", 2500))  # done "delay" "A" 7
```

- Each cue's time tag grows by MS, rounded up to a whole unit of the tag, and stands get the new
  tag. The cue stays in its passage. Cues that join the passage afterward aren't delayed.
- Delays add up, so one that's sent again after a lost reply moves the cues twice.
- Cues that are due as the server reads the request go out first, and aren't moved or counted.
- The moved cues keep their order, and go after other waiting cues with the same tag.
- A delay needs no room, so it works when the schedule is full.
- Each delay is logged, as in
  `the console at "127.0.0.1:40003" delayed 7 cues of passage A by 2500 ms`.

A delay that's refused moves nothing, is logged, and gets `/dispatcher/refused REASON`, with the
first of these that applies.

| REASON | When |
|-|-|
| `"bad_delay"` | It has any arguments but those above |
| `"past_last_tag"` | A cue would move past 7 February 2036, when time tags end |
| `"too_far_ahead"` | A cue would be more than 24 hours ahead of the server's clock |

## Limits

| What | At most |
|-|-|
| Waiting cues (a packet has one for each time that its messages are due) | 10,000, and 16 MiB in all |
| How far a cue is timed ahead of the server's clock, as it's accepted or delayed | 24 hours |
| A passage's name, which takes no room in the schedule | 64 bytes |
| Displays | 256, each with 16 addresses of 120 bytes |
| A cue, as a bundle | 65,507 bytes |
| Levels in a packet, counting its messages | 64 |

A packet whose cues can't all wait is refused whole. Cues that are due already need no room.

A packet with any cue that's more than 24 hours ahead is refused whole too. The log gives the time
of its latest cue and the server's own, to show which clock is wrong. **A console's clock that's
fast by less isn't caught:** its cues are held until the server's clock reaches them, and can still
fill the schedule meanwhile.

**A console's clock that's slow plays cues early, and can play a whole passage at once,** since
overdue cues go straight out. An accepted packet with any cue that's more than 1 second overdue gets
one line in the log, with the word "overdue", the sender, the time of its earliest cue that isn't
immediate, and the server's own. An immediate cue is never overdue. A clock that's slow by less than
the console sends ahead isn't caught. **Nor is setting the server's clock forward,** which sends all
the waiting cues that it passes at once, with nothing in the log.

**Sending a request again repeats it,** and a console can't tell a lost request from a lost reply. A
passage's pages then turn twice, a replacement's immediate cues go out twice, and a delay moves its
cues twice.

**A delay or a withdrawal can miss a cue, though it reached the port in time.** The server sends the
cues that are due before it reads on, and more can fall due meanwhile. Behind 200 cues for 255
stands, a request waited about 160 ms.

**A blocked send holds up every stand, for up to 10 seconds each time,** since they share a socket
and are sent to in turn. That adds up with each cue, and a SIGTERM during one can leave its cue with
only some stands. Each failed send is logged. Cues for stands that were just switched off might
cause it, by filling the socket's buffer. Loopback can't show it, and it's untried on a real
network.

On loopback, cues arrived 0.2 to 1.3 ms after their time. With every limit on displays reached, the
slowest packet that we could devise took 0.9 to 2 s, and cues that fall due meanwhile wait for it.
It held 2,338 overdue cues for every display. **Slow packets add up:** 50 hostile cues of 65,000
wildcards each, all due together, made a page turn 31 s late. A schedule full of the smallest
messages took 200 MB.

## How fast a console may send

**Keep to 500 small cues a second, and to 200 that are due at the same moment for one stand.** UDP
can't slow a sender down, so whatever doesn't fit in a receiver's buffer is lost. These figures are
from Linux on loopback, and a real network may carry less.

- **Steadily,** the server sent about 400,000 small bundles a second to many stands. That's 1,500
  cues a second if all 256 stands want each one, and it relayed over 100,000 to a single stand.
- **In a burst,** the server's buffer holds about 10,000 small packets, or 120 of the largest, even
  if it reads none meanwhile. That needs `net.core.rmem_max` to be 4194304 or more, and the server
  says so as it starts if it isn't. At the common setting of 212992, expect room for about 500.
  Anything more is lost, and the log says how many: `lost 64 datagrams that came faster than …`.
  A flood can lose a stand's renewal too, and so cost it its registration.
- **A stand has a buffer too,** which by default holds 256 small bundles. Cues that are due together
  are sent with no pause, so a stand that expects more should raise its `SO_RCVBUF`. The server
  can't see what a stand drops, so that isn't logged.

## How much of OSC 1.0

It has messages, nested bundles, time tags, and the wildcards `?`, `*`, `[a-z]`, `[!a-z]` and
`{a,b}`. It has the argument types `i f s b`, and the optional `h t d S c r m T F N I [ ]`.

These are left out:
- Other argument types, and arguments with no type tags. A packet that has either is refused.
- Wildcards inside brackets or braces, which are refused too.
- OSC 1.1's `//` wildcard, which here matches nothing.
- TCP and serial framing, discovery, and setting clocks.
- Time tags after February 2036, when they wrap around.
- Resending. A datagram that the network loses stays lost.

## What's proved, and what's tested

The numbers are those of the rules in NOTES.md. No proof reaches the network, the system's buffers
or a stand. So the proofs begin when the server reads a datagram, and to "send" is to ask the system
to send one.

### Cues go out on time (1, 2, 7)

It's proved that the server only starts to send a cue once it has seen the clock reach the cue's
time tag, and never plans to sleep past a waiting cue's time. Whenever it wakes, it sends all the
waiting cues that are due, earliest first. Only then does it handle a datagram, so nothing
overtakes, withdraws or delays a cue that was due as the datagram was read. An accepted packet's due
cues are sent at once, however late they are, and the others wait.

The two checks on a console's clock are proved too. A packet is refused if any of its cues is more
than 24 hours ahead as the server reads it, and no other packet of cues is refused as too far ahead.
A packet is reported to the log as overdue once if it's accepted with a cue that's more than
1 second late and isn't immediate, and otherwise never. That's to the clock's microsecond.

It's only tested that the server wakes on time, and still reads datagrams while it's behind.

### A stand gets its own cues, whole and once (2, 4, 5, 11)

It's proved that every read has room for the largest datagram, and each one that's read is handled.
Parsing keeps its tags, nesting, messages, addresses and order. Its messages make one cue for each
time, with none lost or repeated. Adding cues to the schedule, or taking out the due ones, loses and
repeats none, and those with the same time keep their order.

It's also proved that each due cue is sent once to every registered display that wants it, and to
nobody else, even if another send fails. Only a shutdown cuts that short. The display is sent one
bundle, with the cue's tag and exactly the messages that it wants, unchanged and in their original
order. It can't echo a cue to the others, since a packet of cues with no heading is refused if its
sender is registered as it's read. So is any packet from it of such messages as displays are sent,
however they're bundled.

These are only tested:
- A display wants the messages whose addresses and wildcards match its own.
- Nothing else loses a waiting cue or a registration. The steps are each proved, but not that the
  loop leaves the schedule and the displays alone between them.
- The server knows which addresses are its own, and so never sends itself a cue. Listening on every
  address is only tried on a simulated network.
- A shutdown leaves no cue with just some of its displays, unless a send is blocked.

### A refusal does nothing (3)

It's proved that a packet is refused if any bundle in it is earlier than the one around it. A packet
or a request that's refused for any reason is logged, changes neither the waiting cues nor the
displays, and sends nothing but a refusal to its sender.

It's also proved that good cues aren't refused. A well-formed packet only fails to parse if it's
nested too deeply. A parsed packet of cues is only refused for a bad name, backward timing, a cue
that's too large for a datagram, a `/dispatcher/` address other than its heading, coming from a
registered display with no heading, a cue that's too far ahead, or a full schedule.

Only tests check which messages are well formed, how a request's arguments are read, and that a
withdrawal or a delay with bad ones is refused. The same goes for which reason a refusal gives, and
for what the log's lines say, including their times and their order.

### The console changes just the passage that it names (3, 7, 8, 9, 10)

These are proved:
- A withdrawal with a good name removes every waiting cue of that passage, and the others keep their
  times and their order. One with no argument removes them all. A cue stops waiting before any
  display is sent it, so none is both sent and withdrawn.
- A replacement either changes nothing, or withdraws all of the old cues and accepts all of the new.
  Its room is judged as if the old ones had gone.
- A delay with good arguments moves every waiting cue of its passage by its milliseconds, rounded up
  to a unit of the tag. They keep their order, and follow others with the same tag. Other cues keep
  their times and their order. It's refused instead, and moves nothing, exactly when a cue would
  pass the last tag in 2036 or be more than 24 hours ahead.
- A parsed heading, withdrawal or delay gets one reply, which goes to its sender. If it's carried
  out, the counts are exactly the cues accepted, withdrawn or moved.

Writing a reply as bytes is only tested. So is the fact that no datagram has room for both a heading
and a cue that's too large to send. Such a packet would get no reply.

### A stand keeps its registration (3, 5)

It's proved that no request changes another display's registration. A request to register or
unregister gets one reply, and only changes or renews a registration if that reply is `done`. That
takes an accepted registration, or unregistering with no arguments. No registration is accepted
until its sender has passed the check for the server's own address.

It's also proved that a display only times out once its 60 seconds have passed, and the server has
caught up with the cues and datagrams from that time. So a renewal counts even if it's read late,
though not if a full buffer dropped it.

It's only tested that a good request registers the addresses that it lists, and that a silent
display is dropped promptly.

### The server keeps running (6)

It's proved that the loop only ends for a shutdown or a broken socket. No datagram ends it, and nor
does the network's report of an undelivered one. The waiting cues, their bytes as bundles, the
displays and their addresses stay within their limits. No index or arithmetic in the server's own
code can fail, apart from the sum that adds to the schedule's bytes. That, the stack's depth, and
that a reply's counts fit in 32 bits are checked at run time.

These are only tested:
- The limits on waiting cues, their bytes, an address's length and a packet's levels have the
  figures that are given above.
- Parsing and matching always finish.
- Bursts fit, and their losses are counted.
- The server starts and stops as described, and no other program can share its port.

Speed and memory were measured by hand.

### Running the checks

`stet prove --thorough` checks the proofs, and `stet test --thorough --scripts` runs the tests.
These are the main ones:
- src/main.tests runs the real `main` on a simulated network and clock.
- src/dispatcher.tests runs the loop under unbroken traffic and socket failures.
- src/tests/ has a file for each other topic, such as delays, echoes, forged senders and slow or
  blocked sends. Its model.tests compares the loop with a plain model on generated registrations,
  packets, withdrawals, replacements, delays and waits.
- src/osc/pattern.tests compares pattern matching with a slow matcher.
- test/largest.py runs the built server at each limit, with real sockets, bursts and damaged
  packets. It also starts it with bad options, and tries to share its port.
