// The state that all connections share: who is on which port, and what each has yet to be sent.
//
// Replies and notices all go through a client's outbox, in the same change as the thing that they
// report. So every client hears of things in the order in which they happened.
import shared_state { SharedState, Table, Tx, Visitor }
import tasks
import ./command { Command, Refusal }
import ./shape { Shape }

const client_changed = tasks.Notify.new()

pub shared port Shared = SharedState<Exchange>

// Identifies a connection. An id is never used again.
pub type ClientId = Int

data Client { port: Int? = none, outbox: List<u8> = [] }

pub type Exchange {
  shape: Shape,
  clients: Table<ClientId, Client> = Table(),
  owners: Table<Int, ClientId> = Table(),  // by port
  next_client: ClientId = 0,
}

fn Exchange.visit_tables(edit self, edit visitor: Visitor) {
  @clients.visit(edit visitor)
  @owners.visit(edit visitor)
}

pub fn new(shape: Shape) -> SharedState<Exchange> {
  shared_state.new(Exchange { shape }, Exchange.visit_tables)
}

// Wakes a client's task when it has something to do.
pub fn wake_key(client: ClientId) -> tasks.Notify { client_changed.derive(client) }

pub fn Exchange.join(edit self) -> ClientId {
  client = @next_client
  @next_client += 1
  @clients.put(client, Client {})
  client
}

pub fn Exchange.leave(edit self, client: ClientId) {
  if @clients.at(client).port is some(port) { @owners.remove(port) }
  @clients.remove(client)
}

// A guest has yet to say who it is.
pub fn Exchange.is_guest(self, client: ClientId) -> Bool { @clients.at(client).port is none }

pub fn Exchange.has_output(self, client: ClientId) -> Bool {
  not @clients.at(client).outbox.is_empty()
}

pub fn Exchange.take_output(edit self, client: ClientId) -> List<u8> {
  replace(edit @clients.at_to_edit(client).outbox, [])
}

pub fn Exchange.tell(edit self, edit tx: Tx, client: ClientId, line: [u8]) {
  edit outbox = @clients.at_to_edit(client).outbox
  outbox.extend(line)
  outbox.push('\n')
  tx.wake_all(wake_key(client))
}

// Carries out a command, and puts its reply in the client's outbox.
pub fn Exchange.run(edit self, edit tx: Tx, client: ClientId, request: Command) {
  reply = match request {
    :register(port) => @register(client, port)
    :quit => "ok quit"
  }

  @tell(edit tx, client, reply)
}

fn Exchange.register(edit self, client: ClientId, port: Int) -> Text {
  if @clients.at(client).port is not none { fail Refusal.already_registered }
  if not @shape.has_port(port) { fail Refusal.no_such_port }
  if @owners.has(port) { fail Refusal.port_taken }
  @owners.put(port, client)
  @clients.at_to_edit(client).port = port
  "ok port {port}"
}
