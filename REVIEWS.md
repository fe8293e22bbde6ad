# Reviews

## 2027-01-06, at b4f9561 (after delays were added)

**No bug found.** These were tried on the built server, over loopback:
- The edges of names, delays, addresses, depth and size, with the largest packets over IPv6 too. An
  empty datagram, a sender on port 0, requests inside bundles or spelled with wildcards, and 200,000
  packets, most of them damaged.
- 12,000 random steps of adding, replacing, withdrawing and delaying, with many ties, against a
  separate model. 20,000 patterns on 32 addresses, against regular expressions. All agreed.
- Four consoles sending 1,200 delays while 10,000 cues fell due, among 10,000 immediate ones. Each
  came once and in order, with the tag that the replies implied, never early and under 2 ms late.
- A schedule that's full by count or by bytes (188 MB, and no more when refilled), 257 displays, and
  slow patterns. The slowest packet was README.md's, which took 2 s in one run, not its 0.9 to 1.3.
- A delay across the end of a registration, a stand that has gone, a log that nobody reads, a paused
  process, SIGTERM during a backlog, a restart, and README.md's examples.

Not tried: a real network, a blocked send, or setting the clock.

### For the owner to decide
README.md or NOTES.md allows each of these, but each was seen and could hurt in a rehearsal.
1. **Sending a request again repeats it,** and a console can't tell a lost request from a lost
   reply. A delay moves the cues twice, a passage's pages turn twice, and a replacement's immediate
   cues go out twice.
2. **A restart loses every waiting cue, and the console isn't told.** The old server's log counts
   them. A delay then gets `done "delay" "B" 0`, just as if the passage had been played.
3. **A delay or a withdrawal can miss a cue, though it reached the port in time.** 200 cues for 255
   stands were due at T, and page 2 of passage A at T + 50 ms. A delay of A, sent at T + 10 ms, was
   answered at T + 167 ms with a count of 0, and the page turned. So it went for a withdrawal.
4. **A flood can cost a stand its registration.** A burst of 30,000 cues for 255 stands, far over
   README.md's rate, overflowed the server's buffer. Another stand's only renewal, 40 s in, was lost
   with it. That stand was dropped at 60 s and missed its next cue. All three events were logged.
5. **Anyone who can reach the port can withdraw or delay anyone's cues,** or take all 256 places for
   displays. The console that sent the cues isn't told.
