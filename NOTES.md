# Notes

## Open questions
- **May a client's commands wait for it to read their own replies?** Rule 13 makes no exception for that, but a client can ask for replies faster than it reads them, and rule 14 forbids keeping them all. So its commands wait while it has 192 KB waiting. Others can fill only about 72 KB of that, which leaves room for some 12,000 `ok sent` lines.

## Rules that must always hold
1. No internal link ever carries two calls, and no port is in two calls. Practice calls count like any other.
2. With rearrangement on, and at least as many working middle units as a unit has ports, two idle ports always connect, by a dial or a plain `place`, if the entry and exit units that they need are working. That holds whatever is pinned.
3. What I send reaches the other end of my call and nobody else, once and in order, however often the call is moved.
4. A dial or a `place` moves other calls only if rearrangement is on and that's the only way to fit it, and a `place` with `via` moves none. Neither ever drops one.
5. No call crosses a failed unit. A retiring unit takes no new call, and drops none.
6. Only an instructor can change the switch, place or clear a practice call, or pin or unpin a call.
7. A port has at most one client, and both ports of a callers' call have one. Nobody else can end that call, except an instructor who fails one of its units.
8. A client's backlog never disconnects anyone else. A client that keeps reading, no more slowly than README.md allows, gets its output, even while its own command waits.
9. No port is ever both registered and in a practice call. Neither `place` nor `clear` ends a callers' call or disturbs its data.
10. `explain` changes nothing. If nothing happens in between, a dial or a plain `place` that connects those ports takes exactly that path with those moves, and is blocked exactly when `explain` says so. That holds with calls pinned too.
11. `pin` and `unpin` move no call, end none and disturb no data. A new call isn't pinned, and a pin lasts until an instructor unpins it or its call ends.
12. Pinned calls block a new call, or move for it, only if every pair's two chains each hold a pinned call. They then move only if rule 2 promises that it connects, since that promise outranks a pin.
13. A client that reads as fast as README.md asks has its commands carried out in order, within seconds, however much its peer is sending it, unless they wait for another client's backlog or its own `compare`.
14. A client that never reads can't make the relay's memory grow without bound.
15. While the relay runs, a client that reads as fast as README.md asks, until the relay closes its connection, gets every line that got `ok sent`, once and in order.

## Other rules
- A unit of any stage can fail or retire. A port can't dial while its entry unit is out, or be dialed while its exit unit is out.
- Unless it's placed with `via`, a call takes the lowest-numbered middle unit that's free at both ends. If there's none, the relay takes each end's lowest free middle unit, and moves the shorter of the two chains between those. On a tie, that's the one that starts at the exit unit.
- If just one of those two chains holds a pinned call, a new call moves the other, even if it's longer. If both do, it goes on to the other pairs: the entry unit's free working middle units from the lowest up, and for each of them the exit unit's. The first pair that has a chain with no pinned call decides, and its chain is chosen in the same way. If no pair has one, the call is blocked. But where rule 2 applies, the chain is then chosen as if nothing were pinned, and its calls keep their pins.
- Pins count only against new calls. Calls that leave a retiring or failing unit, and their chains, move as if nothing were pinned, and keep their pins.
- Data goes both ways along a call's one path, and takes no time to cross. So a move always falls between two lines, and the callers aren't told of it.
- `ok sent` means that the data is in line for the other end, which gets it before that call's `ended`.
- Call numbers start at 1, and aren't used again. Practice calls take theirs from the same count.
- Once a client has 64 KB waiting, a `send` or a `dial` to it waits until it reads, and so do the sender's later commands, even `hangup`. Closing the sender's connection may not free its port meanwhile. A client that reads nothing for a minute while output waits is disconnected.
- A watcher with 64 KB waiting misses events, even those of its own commands, and is then told how many.
- With rearrangement off, a call still leaves a retiring or failing middle unit if it has a free path, but no other call moves for it. The oldest calls leave first, whether or not they're practice calls.
- `clear all` ends every practice call, oldest first, before any call leaves a retiring unit.
- A dial to a port in a practice call gets `busy`, or `in_call` if the caller is in a call itself.
- A call can't leave its entry or exit unit. It stays on a retiring one until it ends.
- A retiring unit is shown as `retired` once it's empty. Restoring a unit doesn't move its old calls back.
- `stats` counts only dials that connected or were blocked, and only the moves that were made for them. It doesn't count a `place`.
- A refused `place` changes nothing, and makes an event only if it's `blocked`.
- `compare` uses the units' present conditions, and only the ports whose entry and exit units both work. LOAD is a share of those, rounded down to whole calls, but at least one. DIALS has to be at least that many calls, which is checked after `not_instructor` and `too_few_ports`. The same seed gives the same traffic.
- Callers don't sign in. Anyone who can connect may register every free port, or use up the relay's connections, and an instructor can't remove them.
- A client that has neither registered nor signed in is disconnected after a bad command, or five silent minutes. Any client is disconnected after a wrong token or a line that's too long. Blank lines are ignored, and so are extra spaces, except in a `send`.
- Closing the sending side of a connection ends it, once its commands have been answered.
- After that, a `quit`, a wrong token or a line that's too long, the client's call ends and its port is freed at once. It's then sent what was waiting, and any more input is ignored.
