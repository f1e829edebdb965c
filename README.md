# Three Stage Telephone Switch

This relay is for teaching how a three-stage telephone switch, or Clos network, blocks calls and makes room for them. Callers connect to it over TCP, register on numbered ports and dial each other. Their data flows only if the modeled switch has a path for the call.

A call crosses an entry unit, one middle unit and an exit unit, and each link between two units carries one call. When no path is free, the relay *rearranges*: it makes one by moving a chain of calls between two middle units. An instructor can lay out practice calls, pin calls in place, fail and retire units, watch calls move, and compare blocking with rearrangement on and off.

Two idle ports can always connect if their own units work, rearrangement is on, and at least as many middle units work as a unit has ports. This page calls that *the guarantee*, and it's on with the default options.

## A first lesson

Build the relay, and start it with a small switch and one instructor, Ann:

    stet build
    INSTRUCTORS=ann:change-this-token-before-class tmp/main --listen 127.0.0.1:9000 --ports-per-unit 2 --middles 2

This switch has two middle units and eight ports. Ports 0 and 1 are on entry and exit unit 0, ports 2 and 3 are on unit 1, and so on.

In another terminal, open a connection for Ann, as with `nc 127.0.0.1 9000`. She signs in and lays out two practice calls, which need nobody on their ports. Type what follows `ann>`, and the lines below it come back:

    ann> instructor change-this-token-before-class
         ok instructor
    ann> place 0 4
         ok call 1 middle 0 moved 0
    ann> place 6 2 via 1
         ok call 2 middle 1 moved 0
    ann> matrix
         row 0: - - 0 -
         row 1: - - - -
         row 2: - - - -
         row 3: - 1 - -
         ok matrix

Port 1's entry unit can now reach only middle unit 1, and port 3's exit unit only middle unit 0. So a call between them is blocked, unless another moves:

    ann> rearrange off
         ok rearrange off
    ann> explain 1 3
         entry 0 free 1
         exit 1 free 0
         ok explain blocked rearrange_off
    ann> rearrange on
         ok rearrange on
    ann> explain 1 3
         entry 0 free 1
         exit 1 free 0
         move 2 middle 1 to 0
         ok explain middle 1 moved 1

Ann could make that call with `place 1 3`. To have it carry data, open two more connections, for ports 1 and 3. A line with a name and no `>` arrives on that connection unasked:

    1>   register 1
         ok port 1
    3>   register 3
         ok port 3
    ann> watch on
         ok watch on
    1>   dial 3
         ok call 3 middle 1 moved 1
    3    incoming 3 from 1
    ann  event moved 2 middle 1 to 0
    ann  event call 3 from 1 to 3 entry 0 middle 1 exit 1
    ann> clear all
         event ended 1 cleared
         event ended 2 cleared
         ok clear 2
    1>   send 3 still here
         ok sent 3
    3    data 3 still here
    ann> compare 10000 100 1
         tally off dials 10000 blocked 308 (3.08%) rearranged 0 moves 0 longest_chain 0
         tally on dials 10000 blocked 0 (0.00%) rearranged 235 moves 235 longest_chain 1
         ok compare

The last command offered the same 10,000 random dials to two copies of the switch. Without rearrangement 308 were blocked, and with it none was. Press Ctrl-C to stop the relay.

## Setting it up for a class

`--listen` gives the address to which clients connect, and three options set the size of the switch.

| Option | Default | Most | |
|-|-|-|-|
| `--units` | 4 | 64 | entry units, and as many exit units |
| `--ports-per-unit` | 4 | 64 | ports on each of those |
| `--middles` | 4 | 128 | middle units |

Everything is numbered from 0. Port P dials out through entry unit P / ports-per-unit, rounded down, and is dialed through the exit unit with that number. Rearrangement starts on.

`INSTRUCTORS` holds comma-separated `name:token` pairs. A token may have spaces inside it, and has to fit in a command's line. Without the setting, nobody is an instructor. Connections aren't encrypted, so keep the relay on a network that you trust. Nothing is saved across a restart.

The relay keeps some open files in reserve, so one for each client isn't enough. Set the hard limit on open files (`ulimit -Hn`) to at least 1.5 times the number of clients, plus 100, counting instructors and guests. **For the largest switch, a hard limit of 6,400 is enough** for all 4,096 callers and 100 others. The relay also lets in at most one client for each 512 KB of memory. A client that doesn't fit gets `bye full`.

## The protocol

A command is a line of up to 8,192 bytes, ending in LF or CR LF. Each gets one reply, in order, whose last line begins with `ok` or `error`.

| Anyone may send | Which | Errors |
|-|-|-|
| `register PORT` | takes a port until the connection ends | `no_such_port` `port_taken` `already_registered` |
| `dial PORT` | connects at once, and gives the call's number | `not_registered` `no_such_port` `nobody_there` `own_port` `in_call` `busy` `out_of_service` `blocked` |
| `send CALL DATA` | sends any bytes but CR and LF to the other end | `not_registered` `no_such_call` |
| `hangup CALL` | ends the call, from either end | `not_registered` `no_such_call` |
| `show` | lists the units, ports and calls. `guarantee on` means that no dial can be blocked | |
| `explain FROM TO` | says what a call between two idle ports, registered or not, would do now | `no_such_port` `own_port` `in_call` `busy` `out_of_service` |
| `matrix` | prints Paull's matrix: a row for each entry unit, and in it a cell for each exit unit, with the middle units of the calls between them, as in `1,3`, or `-` | |
| `instructor TOKEN` | signs in | `wrong_token` `try_later` |
| `help`, `quit` | | |

| An instructor may send | Which | Errors, besides `not_instructor` |
|-|-|-|
| `rearrange on`, `rearrange off` | allows chains of moves, or forbids them | |
| `retire STAGE N` | gives the unit no new calls, and moves its calls off as room appears. STAGE is `entry`, `middle` or `exit` | `no_such_unit` |
| `fail STAGE N` | moves the calls that can be moved now, and drops the rest | `no_such_unit` |
| `restore STAGE N` | puts the unit back to work | `no_such_unit` |
| `place FROM TO` | makes a practice call between two unregistered ports, by the path and moves that a dial would take | `no_such_port` `port_taken` `own_port` `in_call` `busy` `out_of_service` `blocked` |
| `place FROM TO via M` | makes one through middle unit M, and moves nothing | `no_such_port` `port_taken` `own_port` `in_call` `busy` `no_such_unit` `out_of_service` `link_busy` |
| `clear CALL`, `clear all` | ends practice calls, whoever placed them, and says how many | `no_such_call` `not_practice` |
| `pin CALL`, `unpin CALL` | marks any call as not to be moved for new calls, or removes the mark | `no_such_call` |
| `watch on`, `watch off` | starts or stops `event` lines | |
| `stats`, `stats reset` | shows or clears the counts of real dials, with rearrangement off and on | |
| `compare DIALS LOAD SEED` | offers the same random dials (up to 100,000) to two empty copies of the switch, one of which rearranges. At the peak, LOAD percent of the ports are in calls | `too_few_ports` `too_few_dials` `try_later` |

Any other line gets `error bad_command`.

### More about the commands

`explain` lists the working middle units to which each end has a free link, or `none`, and then the calls that would move. A call would be blocked as `entry_full` if the first list is `none`, or else as `exit_full` if the second is, or else as `rearrange_off` if that's so, or else as `pinned`.

`compare`'s copies start empty. If LOAD comes to N calls, it takes N dials just to reach it, and fewer get `error too_few_dials need N`. The early dials are seldom blocked, so **a fair figure takes several times N dials.**

A practice call holds links, moves and is dropped like any other, and outlasts its instructor's connection. Nobody can register its ports, send on it or hang it up. Its `call` line, in `show` and in events, has `practice` after its path, and watchers get `event ended CALL cleared` when it's cleared.

A pinned call's line in `show` ends with `pinned`. To make room for a new call, the relay pairs a middle unit that's free at the entry unit with one that's free at the exit unit. Each such pair has two chains. It tries the pairs from the lowest up, until one has a chain with no pinned call, and if none has, the new call is blocked. **Nothing beyond one chain between two middle units is tried,** even where several chains together would make room. **While `show` says `guarantee on`, pins never block a call.** If every chain holds one, the first pair's usual chain moves, pinned calls and all. So to show a call that's blocked by pins, have fewer working middle units than ports per unit. Pins don't count when calls leave a retiring or failing unit. A pin stays with its call through every move, and outlasts its instructor's connection.

### Notices

These lines can arrive between replies:

- `incoming CALL from PORT`
- `data CALL DATA`
- `ended CALL REASON`, where the reason is `hangup`, `disconnected` or `unit_failed`
- `event` and then `call`, `blocked`, `moved`, `ended`, `unit`, `rearrange` or `missed`, for a watcher
- `bye REASON` before the relay closes the connection, where the reason is `shutting_down`, `idle`, `line_too_long` or `full`

### Slow readers

A client has to keep reading while it sends, and **one that has a backlog should read at least 32 KB a second.** It's disconnected, and loses what was waiting, after a minute in which it seems to have read nothing. TCP reports reading in steps that grow with the client's receive buffer, so a slow reader can look stopped. A client whose buffer is over 8 MB may have to read faster. One with a small buffer may get by on less, but at 1 KB a second it should expect to be disconnected.

A receiver that reads until the relay closes the connection gets every line that got `ok sent`. That's so after `quit`, after closing only its sending side, and after a line that's too long, when `bye line_too_long` comes last. **Such data can still be lost if the receiver closes altogether or reads too slowly, or if the relay stops.** The sender isn't told how much.

NOTES.md has the finer rules.

## What's proved, and what's tested

`stet prove` checks the proofs, which hold for every size of switch and every order of commands. `stet test --scripts` runs the tests.

### What's proved

**The switch stays sound.** No internal link carries two calls, no port is in two calls, and no call crosses a failed unit. A port has at most one client, and a client has at most one port. Both ports of a callers' call have a client, and neither port of a practice call has one.

**The guarantee holds.** While it's on, and the entry and exit units work, a `dial` between two idle, registered ports connects, and the dialed port is told. An instructor's plain `place` between two idle, unregistered ports connects too. The search for a new call's path always ends, and can't crash before call numbers run out at 2^63.

**A new call moves others only when it must.** It moves none if there's a free path, if rearrangement is off, or if it's placed with `via`. The switch accepts a `via` exactly when the ports are different and idle, the three units work and both links are free. A new call crosses only working units, and a move changes nothing about a call but its middle unit, which is always a working one. A refused `dial` or `place` leaves the switch as it was, and only `place` starts a practice call.

**Forecasts come true.** A new call takes the path and makes the moves that the switch forecast, and is blocked exactly when the forecast says so. A forecast blames the pins only if there are some, rearrangement is on and the guarantee is off. The moves that the switch reports for a new call are the ones that it made. Putting these into the words of a reply is only tested.

**Pins are respected.** While the guarantee is off, a new call moves no pinned call, but while it's on, a pinned call can move. With rearrangement on, pins neither block a new call nor move for it if one chain of unpinned calls would make room, between a working middle unit that's free at one end and one that's free at the other. A new call isn't pinned, and only `pin` and `unpin` change a call's mark. They always succeed for an instructor who names a call, change nothing else in the switch, and tell nobody else anything.

**Data is never lost or reordered while it waits.** A `send` on one's own call is never refused, unless its data has a CR or its line is too long. The data is added, byte for byte and once, to the output that's waiting for the other end, and to nobody else's. No move or other command disturbs that output. A connection takes only its own client's output and hands it over unchanged to be written, including what's left when the client leaves. So `ok sent` doesn't mean that the data has arrived. Once its turn has come, a `send` or a guaranteed `dial` waits only while the other end has 64 KB waiting.

**Calls end only when they should.** A callers' call joins the same two clients until one of them hangs up or leaves, or an instructor fails one of its units. A `hangup` of one's own call always ends it, and a client that leaves also frees its port. An instructor's `clear` ends the practice calls that it names, and no others. A middle unit's failure drops no call if the guarantee is still on without that unit.

**Only an instructor gives instructions.** A client becomes one only after its token has been accepted. Anyone else is refused the instructors' commands, and can't watch, run a comparison or change a unit or the rearrangement setting. `explain` and `matrix` change no call, unit, port or count, and tell nobody else anything.

**A connection acts only for its own client.** It answers only the line that it has just read, and carries that out at most once. When it ends, its own client leaves, and no other. The compiler also checks that no other code takes output, runs a command or a comparison, makes a client leave or makes an instructor.

The proofs stop at the libraries. They trust those to split lines, check tokens, write to sockets and commit each change whole, and they assume that memory doesn't run out. Apart from the search for a new call's path, they don't show that the code finishes without a crash. Nor do they cover the end of a connection that crashes, or is stopped for using too much processor time or memory. That a client or a port is there is checked at run time on each lookup, and a failed check would end just that connection.

### What's only tested

**Nothing is proved about how soon anything happens, or that data really arrives.** The tests in src/scenes/ run the whole relay on a simulated network. They check that each line is read and taken for the right command, that waiting output and held commands get their turn, and that a slow reader's commands run at once. They also check that a client's last output arrives however it leaves, and that clients that don't read can neither pile up output without end nor keep others from working. `show`, the options, the limits, the timeouts, and `compare`'s figures and refusals are tested there too.

**Which path a call takes is only tested.** src/model.tests compares long random runs with a plain model. That covers which middle unit, pair and chain are chosen, that calls leave a retiring unit as soon as they can, oldest first and whatever is pinned, and that a failure drops only the calls that can't move. It also covers the moves that are reported for anything but a new call.

**Most of what clients are told is only tested.** src/transcript.tests checks every byte that each client is sent against another plain model. That covers the replies, which error comes first, the notices, a watcher's events and the counts in `stats`. It also shows that `register`, `rearrange`, `fail`, `retire`, `restore` and `watch` take effect.

The scripts in test/ run the built relay on real sockets. They fill the largest switch with 4,096 callers and with pinned practice calls, stream to slow readers, check that notices arrive during a `compare`, and try the advice on open files. The advice on reading rates was measured by hand.

## The files

A folder that's named after a module holds that module's parts.

| In src/ | What's there |
|-|-|
| shape, paths, rearrange, fabric | the switch: its size, its links, the chains of moves, and its calls and units |
| rearrange/terms, proofs/ | the terms that the claims about moves use, and the reasoning behind the longer proofs |
| tally, traffic | counting dials, and `compare` |
| exchange, with calling, instructing, practice and watching | the state that connections share, and what each command does to it |
| exchange/promises, exchange/terms | the rules that are proved of every command, and the terms that they use |
| outbox | a client's waiting output |
| talk, with reading, answering, comparing, writing and closing | running one connection |
| command, refusal, report | parsing commands, the reasons for refusing them, and wording replies |
| main | starting up |
| scenes/, main.tests | tests of the whole relay, by subject, and the helpers that they share |
| model.tests, transcript.tests | random runs against plain models. Any other .tests file tests the module of its name |

The Python scripts in test/ share test/relay.py, which starts the relay and talks to it. proofs/found/ holds the proofs that `stet prove` has saved.
