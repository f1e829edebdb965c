# Three Stage Telephone Switch

A TCP relay that carries each call through a modeled three-stage (Clos) switch. A call crosses an entry unit, one middle unit and an exit unit, and each link between two units carries one call. When no path is free, the relay moves a chain of calls between two middle units to make one. An instructor can lay out practice calls, pin calls in place, fail and retire units, watch calls move, and compare blocking with rearrangement on and off.

## Running it

    stet build
    INSTRUCTORS=ann:change-this-token-before-class tmp/main --listen 127.0.0.1:9000 --ports-per-unit 2 --middles 2

| Option | Default | Most | |
|-|-|-|-|
| `--units` | 4 | 64 | entry units, and as many exit units |
| `--ports-per-unit` | 4 | 64 | ports on each of those |
| `--middles` | 4 | 128 | middle units |

Everything is numbered from 0. Port P dials out through entry unit P / ports-per-unit, rounded down, and is dialed through the exit unit with that number. Rearrangement starts on.

`INSTRUCTORS` holds comma-separated `name:token` pairs. A token may have spaces inside it, and has to fit in a command's line. Without the setting, nobody is an instructor. Connections aren't encrypted, so keep the relay on a network that you trust. Nothing is saved across a restart.

The relay keeps some open files in reserve, so one for each client isn't enough. Set the hard limit on open files (`ulimit -Hn`) to at least 1.5 times the number of clients, plus 100, counting instructors and guests. **For the largest switch, a hard limit of 6,400 is enough** for all 4,096 callers and 100 others. The relay also lets in at most one client for each 512 KB of memory. A client that doesn't fit gets `bye full`.

## A first lesson

Start the relay as above, and open a connection for Ann, as with `nc 127.0.0.1 9000`. She lays out two practice calls, which need nobody on their ports. This shows who types what, and what comes back:

    ann> instructor change-this-token-before-class
         ok instructor
    ann> place 0 4
         ok call 1 middle 0 moved 0
    ann> place 6 2 via 1
         ok call 2 middle 1 moved 0
    ann> matrix
         row 0: - - 0 -
         row 1: - - - -
         row 2: - - - -
         row 3: - 1 - -
         ok matrix

Port 1's entry unit can now reach only middle unit 1, and port 3's exit unit only middle unit 0. So a call between them is blocked, unless another moves:

    ann> rearrange off
         ok rearrange off
    ann> explain 1 3
         entry 0 free 1
         exit 1 free 0
         ok explain blocked rearrange_off
    ann> rearrange on
         ok rearrange on
    ann> explain 1 3
         entry 0 free 1
         exit 1 free 0
         move 2 middle 1 to 0
         ok explain middle 1 moved 1

Ann could make that call with `place 1 3`. To have it carry data, open two more connections, for ports 1 and 3:

    1>   register 1
         ok port 1
    3>   register 3
         ok port 3
    ann> watch on
         ok watch on
    1>   dial 3
         ok call 3 middle 1 moved 1
    3    incoming 3 from 1
    ann  event moved 2 middle 1 to 0
    ann  event call 3 from 1 to 3 entry 0 middle 1 exit 1
    ann> clear all
         event ended 1 cleared
         event ended 2 cleared
         ok clear 2
    1>   send 3 still here
         ok sent 3
    3    data 3 still here
    ann> compare 10000 100 1
         tally off dials 10000 blocked 308 (3.08%) rearranged 0 moves 0 longest_chain 0
         tally on dials 10000 blocked 0 (0.00%) rearranged 235 moves 235 longest_chain 1
         ok compare

## The protocol

A command is a line of up to 8,192 bytes, ending in LF or CR LF. Each gets one reply, in order, whose last line begins with `ok` or `error`.

| Anyone may send | Which | Errors |
|-|-|-|
| `register PORT` | takes a port until the connection ends | `no_such_port` `port_taken` `already_registered` |
| `dial PORT` | connects at once, and gives the call's number | `not_registered` `no_such_port` `nobody_there` `own_port` `in_call` `busy` `out_of_service` `blocked` |
| `send CALL DATA` | sends any bytes but CR and LF to the other end | `not_registered` `no_such_call` |
| `hangup CALL` | ends the call, from either end | `not_registered` `no_such_call` |
| `show` | lists the units, ports and calls. `guarantee on` means that no dial can be blocked | |
| `explain FROM TO` | says what a call between two idle ports, registered or not, would do now | `no_such_port` `own_port` `in_call` `busy` `out_of_service` |
| `matrix` | prints Paull's matrix: a row for each entry unit, and in it a cell for each exit unit, with the middle units of the calls between them, as in `1,3`, or `-` | |
| `instructor TOKEN` | signs in | `wrong_token` `try_later` |
| `help`, `quit` | | |

| An instructor may send | Which | Errors, besides `not_instructor` |
|-|-|-|
| `rearrange on`, `rearrange off` | allows chains of moves, or forbids them | |
| `retire STAGE N` | gives the unit no new calls, and moves its calls off as room appears. STAGE is `entry`, `middle` or `exit` | `no_such_unit` |
| `fail STAGE N` | moves the calls that can be moved now, and drops the rest | `no_such_unit` |
| `restore STAGE N` | puts the unit back to work | `no_such_unit` |
| `place FROM TO` | makes a practice call between two unregistered ports, by the path and moves that a dial would take | `no_such_port` `port_taken` `own_port` `in_call` `busy` `out_of_service` `blocked` |
| `place FROM TO via M` | makes one through middle unit M, and moves nothing | `no_such_port` `port_taken` `own_port` `in_call` `busy` `no_such_unit` `out_of_service` `link_busy` |
| `clear CALL`, `clear all` | ends practice calls, whoever placed them, and says how many | `no_such_call` `not_practice` |
| `pin CALL`, `unpin CALL` | marks any call as not to be moved for new calls, or removes the mark | `no_such_call` |
| `watch on`, `watch off` | starts or stops `event` lines | |
| `stats`, `stats reset` | shows or clears the counts of real dials, with rearrangement off and on | |
| `compare DIALS LOAD SEED` | offers the same random dials (up to 100,000) to two empty copies of the switch, one of which rearranges. At the peak, LOAD percent of the ports are in calls | `too_few_ports` `too_few_dials` `try_later` |

`explain` lists the working middle units to which each end has a free link, or `none`, and then the calls that would move. A call would be blocked as `entry_full` if the first list is `none`, or else as `exit_full` if the second is, or else as `rearrange_off` if that's so, or else as `pinned`.

`compare`'s copies start empty. If LOAD comes to N calls, it takes N dials just to reach it, and fewer get `error too_few_dials need N`. The early dials are seldom blocked, so **a fair figure takes several times N dials.**

A practice call holds links, moves and is dropped like any other, and outlasts its instructor's connection. Nobody can register its ports, send on it or hang it up. Its `call` line, in `show` and in events, has `practice` after its path, and watchers get `event ended CALL cleared` when it's cleared.

A pinned call's line in `show` ends with `pinned`. To make room for a new call, the relay pairs a middle unit that's free at the entry unit with one that's free at the exit unit. Each such pair has two chains. It tries the pairs from the lowest up, until one has a chain with no pinned call, and if none has, the new call is blocked. **Nothing beyond one chain between two middle units is tried,** even where several chains together would make room. **While `show` says `guarantee on`, pins never block a call.** If every chain holds one, the first pair's usual chain moves, pinned calls and all. So to show a call that's blocked by pins, have fewer working middle units than ports per unit. Pins don't count when calls leave a retiring or failing unit. A pin stays with its call through every move, and outlasts its instructor's connection.

Any other line gets `error bad_command`. These lines can arrive between replies:

- `incoming CALL from PORT`
- `data CALL DATA`
- `ended CALL REASON`, where the reason is `hangup`, `disconnected` or `unit_failed`
- `event` and then `call`, `blocked`, `moved`, `ended`, `unit`, `rearrange` or `missed`, for a watcher
- `bye REASON` before the relay closes the connection, where the reason is `shutting_down`, `idle`, `line_too_long` or `full`

A client has to keep reading while it sends, and **one that has a backlog should read at least 32 KB a second.** It's disconnected, and loses what was waiting, after a minute in which it seems to have read nothing. TCP reports reading in steps that grow with the client's receive buffer, so a slow reader can look stopped. At about 1 KB a second or less, expect to be disconnected. Between those two rates, it depends on the buffer. In trials of some minutes on Linux's loopback, 4 KB a second was enough for a client that had been slow from the start, but not for one that had first read 500 MB at full speed. With an 8 MB buffer, 32 KB a second was enough and 20 KB wasn't. A larger buffer may need more.

A receiver that reads until the relay closes the connection gets every line that got `ok sent`. That's so after `quit`, after closing only its sending side, and after a line that's too long, when `bye line_too_long` comes last. **Such data can still be lost if the receiver closes altogether or reads too slowly, or if the relay stops.** The sender isn't told how much.

NOTES.md has the finer rules.

## What's proved, and what's tested

"The guarantee is on" means that rearrangement is on, and at least as many middle units work as a unit has ports. That's so with the default options.

The rules below say what a command does once the relay has read it and understood it. That every line is read, and taken for the right command, is only tested. **Nothing is proved about how soon a command runs.** It waits behind its client's earlier ones, and while that client has 192 KB waiting, which takes a backlog of its own replies.

Proved of the switch (src/fabric.stet), for every size and every order of events, with or without practice calls and pins:

- No internal link carries two calls, no port is in two calls, and no call crosses a failed unit.
- While the guarantee is on, two idle ports connect, provided that the caller's entry unit and the other's exit unit work. The search for a path always ends, and can't crash before call numbers run out at 2^63.
- A dial moves nothing if there's a free path, or if rearrangement is off. A refused dial changes nothing, a new call crosses only working units, and the moves that a dial reports are the ones that it made.
- A plain `place` keeps all of those rules. One with `via` takes that middle unit and moves nothing. It succeeds exactly when its ports are different and idle, its three units work, and both its links are free.
- The forecast behind `explain` comes true. On the same switch, a dial or a plain `place` takes that path with those moves in that order, and is blocked exactly when the forecast says so.
- A new call isn't pinned. While the guarantee is off, it moves no pinned call. **While it's on, a pinned call can move.**
- With rearrangement on, pins neither block a new call nor move for it if one chain of unpinned calls would make room, between any working middle unit that's free at one end and any that's free at the other.
- `explain`'s forecast blames the pins only if there are some, rearrangement is on and the guarantee is off.
- A move changes nothing about a call but its middle unit, and always takes it to a working one.
- A dial, a retirement or a restoration drops no call, and a hangup ends only its own. A middle unit's failure drops none if the guarantee is still on without that unit.

Proved of the exchange, which carries out the commands (src/exchange.stet and src/exchange/promises.stet), for every command from every client:

- Data that gets `ok sent` is added, whole and once, to the output that's waiting for the other end of the sender's call, and to nobody else's. A `send` on one's own call is never refused. Once its turn has come, it waits only while the other end has 64 KB waiting.
- Waiting output is never lost or reordered, by a move or by anything else, until its connection takes it to send, or ends. So `ok sent` doesn't mean that the data has arrived.
- A callers' call joins the same two clients, however often it moves, until one of them hangs up or leaves, or an instructor fails one of its units.
- A `hangup` of one's own call ends it. A client that leaves ends its call and frees its port.
- While the guarantee is on and the entry and exit units work, an idle caller's `dial` to another idle, registered port connects, and that port is told. Once its turn has come, it waits only while that port has 64 KB waiting.
- Under the same conditions, an instructor's plain `place` between two idle, unregistered ports connects.
- A `place` that's refused leaves the switch as it was, and no other command starts a practice call.
- An instructor's `clear` ends the practice calls that it names. Neither `place` nor `clear` ends any other call.
- An instructor's `pin` or `unpin` of a call succeeds, and sets that call's mark. It moves no call, ends none and sends nobody else anything. Nothing else changes a call's mark.
- While the guarantee is off, no `dial` or `place` moves a pinned call.
- `explain` and `matrix` change no call, unit, port or count, and send nobody else anything.
- Only an instructor changes a unit's condition or the rearrangement setting, or watches. Anyone else's `rearrange`, `fail`, `retire`, `restore`, `place`, `clear`, `pin`, `unpin`, `watch` or `stats` is refused.
- A port has at most one client, a client has at most one port, and both ports of a callers' call have a client. No port is both registered and in a practice call.

Proved of a connection (src/talk.stet and src/command.stet):

- It runs commands, signs in, replies and takes output only as its own client. What it takes before its client leaves is handed over to be written, once and unchanged.
- It answers only the line that it has just read, and at most once. A command that's held up is tried again, and never after it has been carried out.
- The payload of a `send` is the rest of its line, byte for byte, and no byte but CR gets it refused.
- When it ends, its own client leaves, and no other. All that was still waiting for that client is passed to the task that writes. Neither is proved if it crashes, or is stopped for using too much processor time or memory.
- A client becomes an instructor only after the token that it gave has been accepted. Only an instructor's `compare` is run.

The compiler also checks that no other code takes output, runs a command or a comparison, makes a client leave or makes an instructor (src/main.stet). An outbox's bytes are private, so no reply or event can quote somebody's waiting data. Others can still tell that it's full, since they have to wait.

The proofs stop at the libraries. They trust those to split lines, check tokens, write to sockets, and commit each change whole, and they assume that memory doesn't run out. Apart from the search for a new call's path, they don't show that the code finishes without a crash. That a client or a port is there is checked at run time on each lookup, and a failed check would end just that connection.

Only tested:

- That waiting output and held commands get their turn, and so that data really arrives. src/scenes/ does this on a simulated network, and test/load.py with 4,096 real connections. test/notices.py checks that output flows during a `compare`.
- That a slow reader's commands run at once, however much it's being sent, and that the relay stops reading a client that never reads. src/scenes/ draws such cases, and test/streams.py has some on real sockets.
- That a client's last output is written and arrives, however it leaves. The same two files test this.
- That commands work, and clients can leave, while 200 others are behind in their reading.
- Which middle unit and which chain a call takes, that rearrangement still makes room when too few middle units work for the guarantee, that calls leave a retiring unit as soon as they can and oldest first, that a failure drops only the calls that can't move, and the moves that are reported for anything but a dial. src/model.tests checks long random runs against a plain model.
- The order in which pairs of middle units are tried, which chain moves when all hold a pin, and that calls leaving a unit ignore pins. src/model.tests checks these too, and test/practice.py pins every call on the largest switch.
- That `register`, `rearrange`, `fail`, `retire`, `restore` and `watch` take effect, the other replies and notices, a watcher's events, and the counts in `stats`. src/transcript.tests checks every byte that each client is sent against a plain model.
- That the replies to `explain` and `place` say what the switch forecast and did, `explain`'s lists and reasons, `matrix`, and which error comes first. test/practice.py fills the largest switch with practice calls, and checks each against its `explain`.
- `show`, the limits and timeouts, and `compare`'s figures and refusals. test/open_files.py tries the advice on open files. The reading rates above were measured by hand.

## The files

| In src/ | |
|-|-|
| shape, paths, rearrange, fabric | the switch: its size, its links, the chains of moves, and its calls and units |
| rearrange/terms, proofs/ | the terms that the claims about moves use, and the reasoning behind the longer proofs |
| tally, traffic | counting dials, and `compare` |
| exchange, with exchange/ | the state that connections share, and what each command does to it |
| exchange/promises, exchange/terms | the rules that are proved of every command, and the terms that they use |
| outbox | a client's waiting output |
| talk, with talk/ | one connection: reading lines, answering them, comparing, writing output and closing |
| command, refusal, report, main | parsing commands, the reasons for refusing them, wording replies, and starting up |
