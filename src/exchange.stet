// The state that all connections share: the switch, who is on which port, and what each client has
// yet to be sent.
//
// Replies and notices all go through a client's outbox, in the same change as the thing that they
// report. So every client hears of things in the order in which they happened.
import shared_state { SharedState, Table, Tx, Visitor }
import tasks
import ./command { Command, Refusal }
import ./fabric { Fabric }
import ./paths { Call }
import ./shape { Shape }

const client_changed = tasks.Notify.new()

pub shared port Shared = SharedState<Exchange>

// Identifies a connection. An id is never used again.
pub type ClientId = Int

data Client { port: Size? = none, outbox: List<u8> = [] }

pub type Exchange {
  fabric: Frozen<Fabric>,  // frozen so that only the changes that edit it have to copy it
  clients: Table<ClientId, Client> = Table(),
  owners: Table<Int, ClientId> = Table(),  // by port
  next_client: ClientId = 0,
}

fn Exchange.visit_tables(edit self, edit visitor: Visitor) {
  @clients.visit(edit visitor)
  @owners.visit(edit visitor)
}

pub fn new(shape: Shape) -> SharedState<Exchange> {
  shared_state.new(Exchange { fabric: Frozen.of(Fabric(shape)) }, Exchange.visit_tables)
}

// Wakes a client's task when it has something to do.
pub fn wake_key(client: ClientId) -> tasks.Notify { client_changed.derive(client) }

pub fn Exchange.join(edit self) -> ClientId {
  client = @next_client
  @next_client += 1
  @clients.put(client, Client {})
  client
}

pub fn Exchange.leave(edit self, edit tx: Tx, client: ClientId) {
  if @clients.at(client).port is some(port) {
    if @fabric.call_at(port) is some(call) { @end_call(edit tx, call, port, "disconnected") }
    @owners.remove(port)
  }

  @clients.remove(client)
}

// A guest has yet to say who it is.
pub fn Exchange.is_guest(self, client: ClientId) -> Bool { @clients.at(client).port is none }

pub fn Exchange.has_output(self, client: ClientId) -> Bool {
  not @clients.at(client).outbox.is_empty()
}

pub fn Exchange.take_output(edit self, client: ClientId) -> List<u8> {
  replace(edit @clients.at_to_edit(client).outbox, [])
}

pub fn Exchange.tell(edit self, edit tx: Tx, client: ClientId, line: [u8]) {
  edit outbox = @clients.at_to_edit(client).outbox
  outbox.extend(line)
  outbox.push('\n')
  tx.wake_all(wake_key(client))
}

fn Exchange.tell_port(edit self, edit tx: Tx, port: Int, line: [u8]) {
  @tell(edit tx, @owners.at(port), line)
}

// Carries out a command, and puts its reply in the client's outbox.
pub fn Exchange.run(edit self, edit tx: Tx, client: ClientId, request: Command) {
  reply = match request {
    :register(port) => @register(client, port)
    :dial(port) => @dial(edit tx, client, port)
    :hang_up(call) => @hang_up(edit tx, client, call)
    :quit => "ok quit"
  }

  @tell(edit tx, client, reply)
}

fn Exchange.register(edit self, client: ClientId, port: Int) -> Text {
  if @clients.at(client).port is not none { fail Refusal.already_registered }
  if not @fabric.shape.has_port(port) { fail Refusal.no_such_port }
  if @owners.has(port) { fail Refusal.port_taken }
  @owners.put(port, client)
  @clients.at_to_edit(client).port = port
  "ok port {port}"
}

fn Exchange.port_of(self, client: ClientId) -> Size {
  @clients.at(client).port else fail Refusal.not_registered
}

// A client names its call by id, so that a command that was meant for a call that has just ended
// can't reach the next one on that port.
fn Exchange.own_call(self, port: Size, id: Int) -> Call {
  if @fabric.call_at(port) is some(call) and call.id == id {
    call
  } else {
    fail Refusal.no_such_call
  }
}

fn Exchange.dial(edit self, edit tx: Tx, client: ClientId, to: Int) -> Text {
  from = @port_of(client)
  if not @fabric.shape.has_port(to) { fail Refusal.no_such_port }
  if not @owners.has(to) { fail Refusal.nobody_there }

  call = @fabric.edit_value(switch => switch.connect(from, to)) catch refusal {
    return "error {refusal.name}"
  }

  @tell_port(edit tx, to, "incoming {call.id} from {from}")
  "ok call {call.id} middle {call.middle}"
}

fn Exchange.hang_up(edit self, edit tx: Tx, client: ClientId, id: Int) -> Text {
  port = @port_of(client)
  @end_call(edit tx, @own_call(port, id), port, "hangup")
  "ok hangup {id}"
}

// Ends a call from one of its ports, and tells the other why.
fn Exchange.end_call(edit self, edit tx: Tx, call: Call, port: Size, reason: Str) {
  @fabric.edit_value(switch => switch.release(call.id))
  @tell_port(edit tx, call.far_port(port), "ended {call.id} {reason}")
}
