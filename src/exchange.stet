// The state that all connections share: the switch, who is on which port, and what each client has
// yet to be sent.
//
// Replies and notices all go through a client's outbox, in the same change as the thing that they
// report. So every client hears of things in the order in which they happened.
part exchange/calling, exchange/instructing, exchange/practice, exchange/watching
part exchange/promises, exchange/terms

import shared_state { SharedState, Table, Tx, Visitor }
import tasks
import ./command { Command, Instruction }
import ./fabric { Condition, Connected, Fabric, Fallout, has_call, only_set_pin }
import ./outbox { Outbox }
import ./paths { Call }
import ./rearrange { Move, pinned_calls_stayed }
import ./refusal { Refusal }
import ./report
import ./shape { Shape, Stage, Unit }
import ./tally { Comparison }

const client_changed = tasks.Notify.new()

pub shared port Shared = SharedState<Exchange>

// Identifies a connection. An id is never used again.
pub type ClientId = Int

data Client {
  port: Size? = none,
  is_instructor: Bool = false,
  outbox: Outbox = Outbox(),
  held_by: ClientId? = none,  // whose full outbox is holding up this client's command
  missed_events: Int = 0,
}

data OutboxFull { client: ClientId }

pub type Exchange {
  fabric: Frozen<Fabric>,  // frozen so that only the changes that edit it have to copy it
  clients: Table<ClientId, Client> = Table(),
  owners: Table<Int, ClientId> = Table(),  // by port
  watchers: List<ClientId> = [],
  tallies: Comparison = Comparison {},
  next_client: ClientId = 0,
}
  // A port's owner is the one client that has registered it.
  claim every port: Int {
    if @owners.get(port) is some(owner) {
      @fabric.shape.has_port(port) and @clients.get(owner) is some(row) and row.port == port
    }
  }
  claim every client: ClientId {
    if @clients.get(client)?.port is some(port) { @owners.get(port) == client }
  }
  // A newcomer never gets the id of a client that's here.
  claim every client: ClientId { client < @next_client or not @clients.has(client) }
  // Both ends of a callers' call have somebody to hear it, and neither end of a practice call has.
  claim every call in @fabric.calls {
    @owners.has(call.from) == not call.is_practice and @owners.has(call.to) == not call.is_practice
  }
  // Only instructors watch.
  claim every watcher in @watchers { @clients.get(watcher)?.is_instructor == true }
  // Nothing that's waiting for a client is lost or reordered, whatever happens to the switch.
  claim every method except [leave, take_output] {
    every anyone: ClientId { keeps_output(old self, self, anyone) }
  }
  // A client keeps its port until it leaves, so a call always joins the same two clients.
  claim every method except [leave] {
    every anyone: ClientId { keeps_port(old self, self, anyone) }
  }
  // The switch's units and settings change only by a command, and its calls by that or by leaving.
  claim every pub method except [run] { @fabric.is_set_like((old @fabric).value) }
  claim every pub method except [run, leave] { @fabric.calls == old @fabric.calls }
  // There's one way to become an instructor.
  claim every method except [make_instructor] {
    every anyone: ClientId {
      (old self).is_instructor(anyone) or not @is_instructor(anyone)
    }
  }
  // A change that fails leaves nothing half done.
  claim every method {
    if fails { identical(self, old self) }
  }

fn Exchange.visit_tables(edit self, edit visitor: Visitor) {
  @clients.visit(edit visitor)
  @owners.visit(edit visitor)
}

pub fn Exchange.new(shape: Shape) -> Exchange { Exchange { fabric: Frozen.of(Fabric(shape)) } }

pub fn new(shape: Shape) -> SharedState<Exchange> {
  shared_state.new(Exchange(shape), Exchange.visit_tables)
}

// Wakes a client's tasks when they have something to do.
pub fn wake_key(client: ClientId) -> tasks.Notify { client_changed.derive(client) }

pub fn Exchange.join(edit self) -> ClientId {
  claim not (old @clients).has(result) and @output(result).is_empty()

  client = @next_client
  @next_client += 1
  @clients.put(client, Client {})
  client
}

pub fn Exchange.leave(edit self, edit tx: Tx, client: ClientId) {
  // With the exchange's own claims, this means that its port is free and its call is over.
  claim not @clients.has(client)
  claim every other: ClientId {
    other == client or (keeps_output(old self, self, other) and keeps_port(old self, self, other))
  }

  // It ends no call but the client's own.
  claim every call in old @fabric.calls {
    has_call(@fabric.calls, call) or (old self).is_party(client, call)
  }

  owned = @clients.at(client).port
  if owned is some(port) and @fabric.call_at(port) is some(call) {
    @end_call(edit tx, call, port, "disconnected")
  }

  @set_watching(client, false)
  @release_held(edit tx, client)
  if owned is some(port) { @owners.remove(port) }
  @clients.remove(client)
}

// A guest has yet to say who it is.
pub fn Exchange.is_guest(self, client: ClientId) -> Bool {
  @clients.at(client).port is none and not @clients.at(client).is_instructor
}

pub fn Exchange.has_output(self, client: ClientId) -> Bool {
  not @clients.at(client).outbox.is_empty()
}

pub fn Exchange.has_room_for_reply(self, client: ClientId) -> Bool {
  @clients.at(client).outbox.has_room_for_reply()
}

pub fn Exchange.is_held(self, client: ClientId) -> Bool { @clients.at(client).held_by is not none }

pub fn Exchange.take_output(edit self, edit tx: Tx, client: ClientId) -> List<u8> {
  // The client gets all of its own output, once, and nobody else's is touched.
  spec missed = (old @clients).get(client)?.missed_events else 0
  claim result
    == (old self).output(client) + if missed > 0 { "event missed {missed}\n" } else { "" }
  claim every anyone: ClientId {
    @output(anyone) == if anyone == client { [] } else { (old self).output(anyone) }
  }

  @release_held(edit tx, client)
  edit row = @clients.at_to_edit(client)
  if not row.outbox.has_room_for_reply() { tx.wake_all(wake_key(client)) }
  if row.missed_events > 0 { row.outbox.add_line("event missed {row.missed_events}") }
  row.missed_events = 0
  row.outbox.take_all()
}

// Lets the clients that were waiting for room in this one's outbox try again.
fn Exchange.release_held(edit self, edit tx: Tx, client: ClientId) {
  claim every anyone: ClientId {
    @output(anyone) == (old self).output(anyone)
      and @clients.get(anyone)?.missed_events == (old @clients).get(anyone)?.missed_events
  }

  if not @clients.at(client).outbox.is_full() { return }
  for held in @clients.keys_where((_, other) => other.held_by == client) {
    @clients.at_to_edit(held).held_by = none
    tx.wake_all(wake_key(held))
  }
}

pub fn Exchange.tell(edit self, edit tx: Tx, client: ClientId, line: [u8]) {
  claim @output(client) == (old self).output(client) + line + ['\n']
  claim every other: ClientId {
    other == client or @output(other) == (old self).output(other)
  }

  @clients.at_to_edit(client).outbox.add_line(line)
  tx.wake_all(wake_key(client))
}

fn Exchange.tell_port(edit self, edit tx: Tx, port: Int, line: [u8]) {
  proved require @owners.has(port)
  claim @was_just_told(@owners.at(port), line)

  @tell(edit tx, @owners.at(port), line)
}

// A command that's held up by another client's full outbox did nothing, and has to be run again.
pub type Status = done | refused(Refusal) | held

// Tries a command, and puts its reply in the client's outbox unless it's held up.
pub fn Exchange.run(edit self, edit tx: Tx, client: ClientId, request: Command) -> Status {
  // exchange/promises.stet spells out each of these rules.
  spec turn = Turn { before: old self, client, request, status: result }

  // Data
  claim turn.data_goes_only_to_the_other_end(self)
  claim turn.a_send_waits_only_for_a_backlog()

  // Calls
  claim turn.idle_ports_connect(self)
  claim turn.either_end_can_hang_up(self)
  claim turn.calls_last_until_ended(self)

  // Practice calls
  claim turn.unregistered_ports_take_a_practice_call(self)
  claim turn.only_place_starts_a_practice_call(self)
  claim turn.an_instructor_can_clear_any_practice_call(self)

  // Pins
  claim turn.pinning_changes_only_the_mark(self)
  claim turn.only_the_guarantee_outranks_a_pin(self)

  // Instructors' rights
  claim turn.only_an_instructor_changes_settings(self)
  claim turn.only_an_instructor_may_instruct()

  // Commands that change nothing
  claim turn.asking_changes_nothing(self)
  claim turn.a_refusal_changes_nothing(self)
  claim turn.a_held_command_does_nothing(self)

  // Passing a failure on would drop the change, and with it any record of a hold or a blocked call.
  reply = @carry_out(edit tx, client, request) catch failure {
    match failure {
      OutboxFull(full) => {
        @clients.at_to_edit(client).held_by = full.client
        return :held
      }
      Refusal(reason) => {
        if reason is :blocked { @record_blocked(edit tx, client, request) }
        @tell(edit tx, client, reason.reply())
        return :refused(reason)
      }
    }
  }

  // The prover takes much longer without this step.
  prove if request is :send(id, payload) {
    reply == "ok sent {id}" and has_relayed(old self, self, client, id, payload)
  }

  @tell(edit tx, client, reply)
  :done
}

inline fn Exchange.carry_out(edit self, edit tx: Tx, client: ClientId, request: Command) -> Text {
  match request {
    :register(port) => @register(client, port)
    :dial(port) => @dial(edit tx, client, port)
    :send(call, payload) => @send(edit tx, client, call, payload)
    :hang_up(call) => @hang_up(edit tx, client, call)
    :show => "{report.overview(@fabric.value, @owners.keys())}ok show"
    :explain(from, to) => @explain(from, to)
    :matrix => "{report.matrix(@fabric.value)}ok matrix"
    :instruct(instruction) => @instruct(edit tx, client, instruction)
  }
}

fn Exchange.record_blocked(edit self, edit tx: Tx, client: ClientId, request: Command) {
  claim identical(@fabric, old @fabric)

  match request {
    :dial(to) => {
      from = @clients.at(client).port else panic("only a caller's dial can be blocked")
      @announce_blocked(edit tx, from, to)
      @tallies.side(@fabric.rearranges).add_blocked()
    }
    :instruct(:place(from, to, _)) => @announce_blocked(edit tx, from, to)
    else => panic("only a new call can be blocked")
  }
}

fn Exchange.explain(self, from: Int, to: Int) -> Text {
  if not @fabric.shape.has_port(from) or not @fabric.shape.has_port(to) {
    fail Refusal.no_such_port
  }

  report.explanation(@fabric.value.forecast(from, to))
}
