# Notes

## Rules that must always hold
1. **Links.** No internal link ever carries two calls.
2. **Ports.** A port has at most one client, and is in at most one call. Both ports of a callers' call have a client, and neither port of a practice call has one.
3. **Units.** No call crosses a failed unit, and a retiring unit takes no new call.
4. **The guarantee.** With rearrangement on, and at least as many working middle units as a unit has ports, two idle ports always connect, by a dial or a plain `place`, if the entry and exit units that they need are working. This outranks a pin.
5. **Moves.** A dial or a plain `place` moves other calls only if rearrangement is on and that's the only way to fit it. A `place` with `via`, a `pin` and an `unpin` move none. Pinned calls block a new call, or move for it, only if every chain of every pair of middle units holds one, and they then move only if the guarantee applies.
6. **Endings.** A call lasts until an instructor fails one of its units, or one of its callers hangs up or leaves, or, if it's a practice call, an instructor clears it. Nothing else ends it.
7. **Pins.** A new call isn't pinned, and a pin lasts until an instructor unpins it or its call ends.
8. **Instructors.** Only an instructor can change the switch, place or clear a practice call, or pin or unpin a call.
9. **Forecasts.** `explain` changes nothing. If nothing happens in between, a dial or a plain `place` that connects those ports takes exactly that path with those moves, and is blocked exactly when `explain` says so.
10. **Delivery.** A line that gets `ok sent` goes to the other end of its call and to nobody else, once and in order, however calls are moved, placed, cleared or pinned. While the relay runs, a client that reads as fast as README.md asks, until the relay closes its connection, gets all of its output, even while its own command waits. A client's backlog never disconnects anyone else.
11. **Prompt commands.** A client that reads as fast as README.md asks has its commands carried out in order, within seconds, however much its peer is sending it. They may wait only for another client's backlog, for its own `compare`, or while it has 192 KB waiting. Others can fill only about 72 KB of that, which leaves room for some 12,000 `ok sent` lines.
12. **Memory.** A client that never reads can't make the relay's memory grow without bound.

## Other rules

### Paths
- Unless it's placed with `via`, a call takes the lowest-numbered middle unit that's free at both ends. If there's none, the relay takes each end's lowest free middle unit, and moves the shorter of the two chains between those. On a tie, that's the one that starts at the exit unit.
- If just one of a pair's two chains holds a pinned call, a new call moves the other, even if it's longer. If both do, the next pair is tried in the same way. The order is the entry unit's free working middle units from the lowest up, and for each of them the exit unit's.

### Units
- A port can't dial while its entry unit is retiring or failed, or be dialed while its exit unit is.
- A call can't leave its entry or exit unit. It stays on a retiring one until it ends.
- The oldest calls leave a retiring or failing middle unit first. With rearrangement off, a call still leaves if it has a free path, but no other call moves for it.
- A retiring unit is shown as `retired` once it's empty. Restoring a unit doesn't move its old calls back.

### Calls and data
- Call numbers start at 1, and aren't used again. Practice calls take theirs from the same count.
- A dial to a port in a practice call gets `busy`, or `in_call` if the caller is in a call itself.
- A refused `place` changes nothing, and makes an event only if it's `blocked`.
- `clear all` ends every practice call, oldest first, before any call leaves a retiring unit.
- Data goes both ways along a call's one path, and takes no time to cross. So a move always falls between two lines, and the callers aren't told of it.
- A call's data reaches its receiver before that call's `ended`.
- Once a client has 64 KB waiting, a `send` or a `dial` to it waits until it reads, and so do the sender's later commands, even `hangup`. Closing the sender's connection may not free its port meanwhile.

### Watching and counting
- A watcher with 64 KB waiting misses events, even those of its own commands, and is then told how many.
- `stats` counts only dials that connected or were blocked, and only the moves that were made for them.
- `compare` uses the units' present conditions, and only the ports whose entry and exit units both work. LOAD is a share of those, rounded down to whole calls, but at least one. The same seed gives the same traffic.
- `compare` checks for `not_instructor` first, then `too_few_ports`, and then `too_few_dials`.

### Connections
- Callers don't sign in. Anyone who can connect may register every free port, or use up the relay's connections, and an instructor can't remove them.
- Blank lines are ignored, and so are extra spaces, except in a `send`.
- A client that has neither registered nor signed in is disconnected after a bad command, or five silent minutes.
- Any connection ends after a `quit`, a wrong token or a line that's too long, or once its client has closed its sending side and its commands have been answered. A last line with no line end isn't run. The client's call ends and its port is freed at once, and any more input is ignored.
