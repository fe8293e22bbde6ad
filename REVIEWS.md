# Reviews

## 2027-01-06, at b4f9561 (after delays were added)

**No bug found.** These were tried on the built server, over loopback:
- The edges of names, delays, addresses, depth and size, with the largest packets over IPv6 too. An
  empty datagram, a sender on port 0, requests inside bundles or spelled with wildcards, and 200,000
  packets, most of them damaged.
- 12,000 random steps of adding, replacing, withdrawing and delaying, with many ties, against a
  separate model. 20,000 patterns on 32 addresses, against regular expressions. All agreed.
- Four consoles sending 1,200 delays while 10,000 cues fell due, among 10,000 immediate ones. Each
  came once and in order, with the tag that the replies implied, never early and under 2 ms late.
- A schedule that's full by count or by bytes (188 MB, and no more when refilled), 257 displays, and
  slow patterns. The slowest packet was README.md's, which took 2 s in one run, not its 0.9 to 1.3.
- A delay across the end of a registration, a stand that has gone, a log that nobody reads, a paused
  process, SIGTERM during a backlog, a restart, and README.md's examples.

Not tried: a real network, a blocked send, or setting the clock.

### For the owner to decide
README.md or NOTES.md allows each of these, but each was seen and could hurt in a rehearsal.
1. **Sending a request again repeats it,** and a console can't tell a lost request from a lost
   reply. A delay moves the cues twice, a passage's pages turn twice, and a replacement's immediate
   cues go out twice.
2. **A restart loses every waiting cue, and the console isn't told.** The old server's log counts
   them. A delay then gets `done "delay" "B" 0`, just as if the passage had been played.
3. **A delay or a withdrawal can miss a cue, though it reached the port in time.** 200 cues for 255
   stands were due at T, and page 2 of passage A at T + 50 ms. A delay of A, sent at T + 10 ms, was
   answered at T + 167 ms with a count of 0, and the page turned. So it went for a withdrawal.
4. **A flood can cost a stand its registration.** A burst of 30,000 cues for 255 stands, far over
   README.md's rate, overflowed the server's buffer. Another stand's only renewal, 40 s in, was lost
   with it. That stand was dropped at 60 s and missed its next cue. All three events were logged.
5. **Anyone who can reach the port can withdraw or delay anyone's cues,** or take all 256 places for
   displays. The console that sent the cues isn't told.

## 2027-01-06, at 84e5457 (a second look, where the first didn't)

**One bug found,** which takes an unusual sender. These were tried on the built server, over loopback:
- The server as its own display, a stand that echoes, and two servers started on one port.
- The clock set back, forward, to 1970, and across the last tag in 2036. Sends that fail or block,
  and reads that fail. A tracer gave the process those times and errors, so they weren't real ones.
- A log that's a full disk, a closed pipe, a paused terminal or missing. 50,000 refusals, each
  logged. Control characters in names, misplaced headings, cut requests, SIGINT and SIGHUP.
- 6,000 cues over 72 s for 100 stands, ten of which never renewed. The other 90 got each cue once
  and in order, never early and at most 12 ms late. Memory under 3,000 large replacements.

Not tried: a real network, or listening on `0.0.0.0`.

### Bug: once the server's own address is registered, a cue repeats without end
**Input.** Start the server on `127.0.0.1:9001`, and register a stand for `/violin/page` that renews
every 15 s. Then send one `/dispatcher/register "/violin/page"` from the server's own host and port:

```python
other = socket.socket(type=socket.SOCK_DGRAM)
other.setsockopt(socket.SOL_SOCKET, socket.SO_REUSEPORT, 1)
other.bind(server)
other.sendto(osc("/dispatcher/register", "/violin/page"), server)  # osc() is in README.md
other.close()
```

Then send `/violin/page 2` from the console, once.

The code above stands for a display on the server's machine, run by the same user, that's set to
the server's port by mistake. Linux gave its datagram to the server on six of the ports from 9000 to
9009, and back to the sender on the others, including 9000. So try several: it has worked if the log
has "it isn't a request that the server knows". A forged source, from a raw socket, did the same.
Whether another machine could forge it wasn't tried.

**Right answer.** The stand gets page 2 once, since no cue is sent twice (rule 2 in NOTES.md). The
registration that's never renewed ends after about 60 s. README.md warns that cues can be sent to a
forged address, but not that the real stands could then get them again.

**What it did.** The stand got page 2 over 10 million times in 90 s, and the server used a whole
core. It was still going then, though the sender had long gone. Withdrawing everything got a count
of 0, and didn't stop it. Neither that registration nor another silent stand's was dropped. The log
had only the line above, and nothing about the repeats.

### For the owner to decide
These were seen too, and are numbered on from the first review's.

6. **A clock that's wrong the other way plays a whole passage at once, and nothing is logged.** With
   the console an hour slow, ten page turns that were 10 s apart went out together, and the reply
   was the usual `done "passage" "A" 10 0`. Setting the server's clock forward an hour sent all
   the waiting cues too. The spec asks for this, but README.md only warns of a fast console.
7. **`/dispatcher/unregister` ignores its arguments.** A stand with two addresses that sent it with
   one of them got `done "unregister"`, and lost both.
8. **A stand that echoes its cues to the server repeats them for every stand.** One page turn
   reached another stand 10,000 times in a second, and nothing was logged.
9. **Slow patterns add up.** With every limit on displays reached, 50 cues of 65,000 wildcards each,
   all due together, made another stand's page turn 31 s late. It would take a hostile sender.
10. **Another program of the same user can share the server's port,** with `SO_REUSEPORT`. One that
    did took 16 of 40 cues, each sent from a new socket, and nothing was logged. A second copy of
    the server is refused.
11. **A blocked send costs 10 s for each cue,** so a healthy stand got two pages 10 and 20 s late.
    A SIGTERM during one left its cue with the first stand of three. Each failed send was logged.
