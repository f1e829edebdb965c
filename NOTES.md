# Notes

## Open questions
- **Which units can fail?** SPEC.md says "units", but its promise that two idle ports connect only counts middle units. Here a unit of any stage can fail or retire. A port can't dial while its entry unit is out, or be dialed while its exit unit is out, and the promise is for the other ports.
- **Does a failure drop the unit's calls?** Here it drops only those that can't be moved. A retirement drops none.
- **Does a call have to be answered?** Here it doesn't, since the callers are test equipment.
- **Should a caller be able to escape a slow receiver?** Here its `hangup` waits behind its held `send`, and even closing its connection may not free its port until the receiver reads or is disconnected. Letting it out sooner would drop that data.
- **How slowly may a receiver read?** TCP reports reading in large steps, so one that has a backlog and reads about 1 KB a second or less can look stopped. It's then disconnected after a minute, and loses what was waiting. A longer limit would hold its sender up for longer.
- **Should callers have to sign in?** Here anyone who can connect may register every free port, or use up the relay's connections, and keep them. An instructor can't remove them.

## Rules that must always hold
1. No internal link ever carries two calls, and no port is in two calls.
2. With rearrangement on, and at least as many working middle units as a unit has ports, two idle ports always connect.
3. What I send reaches the other end of my call and nobody else, once and in order, however often the call is moved.
4. A dial moves other calls only if rearrangement is on and that's the only way to fit it. It never drops one.
5. No call crosses a failed unit. A retiring unit takes no new call, and drops none.
6. Only an instructor can change the switch.
7. A port has at most one client, and both ports of a call have one. Nobody else can end that call, except an instructor who fails one of its units.
8. A client's backlog never disconnects anyone else. A client that keeps reading gets its output, even while its own command waits.

## Other rules
- A call takes the lowest-numbered middle unit that's free at both ends. If there's none, the relay takes each end's lowest free middle unit, and moves the shorter of the two chains between those. On a tie, that's the one that starts at the exit unit.
- Data goes both ways along a call's one path, and takes no time to cross. So a move always falls between two lines, and the callers aren't told of it.
- `ok sent` means that the data is in line for the other end, which gets it before that call's `ended`. It's lost only if that end's connection ends or the relay stops.
- Call numbers start at 1, and aren't used again.
- Once a client has 64 KB waiting, a `send` or a `dial` to it waits until it reads, and so do the sender's later commands. A client that reads nothing for a minute while output waits is disconnected.
- A watcher with 64 KB waiting misses events, and is then told how many.
- With rearrangement off, a call still leaves a retiring or failing middle unit if it has a free path, but no other call moves for it. The oldest calls leave first.
- A call can't leave its entry or exit unit. It stays on a retiring one until it ends.
- A retiring unit is shown as `retired` once it's empty. Restoring a unit doesn't move its old calls back.
- `stats` counts only dials that connected or were blocked, and only the moves that were made for them.
- `compare` uses the units' present conditions, and only the ports whose entry and exit units both work. LOAD is a share of those, rounded down to whole calls, but at least one. The same seed gives the same traffic.
- A client that has neither registered nor signed in is disconnected after a bad command, or five silent minutes. Any client is disconnected after a wrong token or a line that's too long. Blank lines are ignored, and so are extra spaces, except in a `send`.
- Closing the sending side of a connection ends it, once its commands have been answered.
