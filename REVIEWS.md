# Reviews

What these reviews found about slow commands, echo callers, half closes, short comparisons, the limit of two chains and open files has since been mended.

## 2027-01-08, after `pin` and `unpin`

One bug was found, which delays data and loses none.

### Bug: a caller that's receiving a steady stream takes minutes to send a few lines, or to hang up

**Input.** On the default switch, A registers port 0 and B port 5, and A sends `dial 5`. A keeps sending `send 1` with 8,000 bytes of data, and reads all of its own output at once. B reads steadily at 100 KB a second, three times the rate that README.md asks for. After 3 s, B writes `send 1 line 0` to `send 1 line 999` and then `hangup 1`, which is 16 KB in all, and goes on reading.

**The right answer.** A gets the 1,000 lines and `ended 1 hangup` within seconds. A has no backlog, and the only reason that README.md and NOTES.md give for a `send` to wait is that the other end has 64 KB waiting. B's replies come to just 10 KB. If A is silent, it all takes 0.01 s.

**What it did.** It took 172 s, in each of two runs, and B had to read 17 MB more of A's data before its hangup took effect. The lines came whole and in order. The delay grows with the number of B's lines and the size of A's:

| B reads, a second | A's payloads | B's lines | Time until A gets `ended` |
|-|-|-|-|
| 100 KB | 8,000 bytes | 1,000 | 172 s |
| 32 KB | 8,000 bytes | 200 | 105 s |
| 32 KB | 1,000 bytes | 2,000 | 126 s |
| 1 MB | 8,000 bytes | 2,000 | 21 s |
| 32 KB | 40 bytes | 2,000 | 1 s |
| 32 KB | 8,000 bytes | 1 | 1 s |

### For the owner to decide

README.md or NOTES.md names each of these gaps. Each was tried, and could hurt a user.

1. **On the default switch, a pinned call can move for a new one.** The ticket says that it stays, and SPEC.md that the new call connects (NOTES.md's open question). Send `place 0 4 via 0`, `place 1 8 via 1`, `place 9 12 via 2` and `place 10 13 via 3`, pin all four, and send `place 2 14`. Call 3 moves from middle unit 2 to 0, and `show` still calls it `pinned`.
2. **That happens even where both promises could be kept,** since the ticket allows only two chains. With 3 ports per unit and 3 middle units, send `place 0 3 via 0`, `place 6 9 via 1`, `place 7 10 via 2`, `pin 1`, `pin 2` and `place 1 11`. Pinned call 2 moves, though moving unpinned call 3 to middle unit 0 would have made room.
3. **Data that got `ok sent` can be lost, and the sender isn't told how much.** A receiver that read 500 bytes a second was disconnected after 116 s, and got 150 of the 521 acknowledged lines. At a SIGTERM, a receiver that was behind got 575 of 641.
4. **A receiver that stops reading traps its sender for a minute.** The sender's `hangup` waited behind its held `send` until the receiver was disconnected. When the sender closed its connection instead, its port stayed `port_taken` for 60 s.
5. **A stranger can hold every free port.** Others then get `port_taken`, as does an instructor's `place`, and failing the unit doesn't free them.
6. **A mistyped token, or a line of 8,193 bytes, ends a caller's call** along with its connection.

### What else was tried, and held

- 237,000 random steps on 250 small switches, against a model written for this review: dials, places, pins, hangups, clears, failures, retirements and `rearrange`. `explain`, `show` and every reported move agreed with it.
- Eight callers sending 50,000 lines each, while two instructors pinned their calls and moved them 388 times. Every line came once and in order.
- The largest switch with 2,048 pinned calls, and 33, 64 or 128 middle units. Retiring and restoring them all took under a second, and the longest `compare` under 3 s. Twelve of those at once didn't hold up a call. The smallest switch worked too.
- Payloads that are empty, binary, of the greatest length, or like HTTP or a notice. Numbers at and over 2^63 - 1, odd tokens, and a stranger's instructions.
- A last line cut short, which isn't run, and a line finished after five minutes. A half close or a `quit` with 850 KB of replies owed, and a shutdown with a backlog, which cut no line in two.

## 2027-01-08, a second look at the same code

No new bug was found. The one above is still open, and item 1 below shows that a caller in its situation can lose data too.

### For the owner to decide

README.md or NOTES.md allows each of these, or it's the server library's way. Each was tried, and could hurt a user.

1. **A simple echo caller stalls, and is disconnected.** A registers port 0 and dials B on port 5. A sends 5,000 lines of 8,000 bytes, and reads all of its own output at once. B has one thread, which reads a `data` line and writes it back with `send`, at 1 MB a second. After 25 s B's write blocked, though A had no backlog, and a minute later A got `ended 1 disconnected`. Of 3,149 lines that got `ok sent`, B echoed 3,091, and only 2,308 came back. A second run did the same, as did 10,000 lines of 1,000 bytes at 100 KB a second. With 2,000 lines of 8,000 bytes, all came back. B breaks README.md's rule that a client keeps reading while it sends, but only once the relay has fallen behind in reading it. Whoever fixes the bug above should try this too.
2. **A short `compare` on a large switch never reaches LOAD, and doesn't say so.** With 64 units, 64 ports per unit and 28 middle units, `compare 1000 100 3` reports no blocking at all, just as LOAD 50 does. `compare 10000 100 3` reports 23.68% with rearrangement off, and 18.10% with it on. The copies start empty, and 1,000 dials fill only half of the ports, though README.md says that LOAD percent are in calls at the peak.
3. **A limit on open files that matches the number of clients isn't enough,** though README.md reads that way. On the largest switch, a hard limit of 4,200 let 3,086 callers in, and 5,000 let in 3,686. The rest got `bye full`, and so did the instructor. 5,600 was enough for all 4,096. The relay's log does say to raise the limit.
4. **A receiver that closes only its sending side loses data that got `ok sent`,** even if it reads to the end. With a sender ahead of it, and reading 33 KB a second, it got 51 of 60 such lines and no `bye`. With `quit` or `hangup` in place of the half close, it got them all.
5. **A `compare` goes on after its instructor has closed the connection.** With 64 units, 64 ports per unit and 56 middle units, 100 connections each registered, sent `compare 100000 100 1` and closed. Another instructor's `compare 100 50 1` then took 78 s, and 31 of their ports were still taken after that.
6. **A stalled port holds up whoever dials it, even after its call has been dropped.** The `dial` got no reply for 58 s, and then `nobody_there`.

### What else was tried, and held

- `compare`'s blocking rates on ten switches, against a simulation written for this review. All were within half a percentage point. The figures in README.md's lesson came out exactly.
- 60,000 connections that each dialed, sent and then quit or were reset, and then 300,000 calls. Memory stayed under 4 MB, and no port or file descriptor was left taken.
- 4,096 callers leaving at once, with 56 of 64 middle units retiring and 20 watchers. It took under a second.
- A watcher that didn't read during 100,000 events. Those that it got and the count in `event missed` added up exactly. One that kept reading missed none of a `clear all` of 2,048 calls.
- A sender that's held by a stalled receiver. Failing its entry unit freed it at once.
- 300 strangers repeating `show` on the largest switch, when full. A line still crossed in 0.06 s, though 10,000 took 13 s in place of 0.1 s.
- SIGTERM and SIGINT during a call and a `compare`, after which every client got its `bye`. A restart on the same port straight after those or a SIGKILL, and a second relay on a port that's in use.
- Replies that are owed before a bad or overlong line, commands after `quit`, a line of the greatest length with its CR and LF sent apart, malformed `INSTRUCTORS` settings, and five silent minutes for guests, a caller and an instructor.
