// Handles one connection: it runs each line as a command, and writes out the client's outbox.
import net
import shared_state
import tasks
import server/listener { Connection }
import ./command { Command, Refusal }
import ./exchange { ClientId, Shared }

const max_line_size = 8192

pub const options: listener.Options = listener.Options {
  idle_timeout: 5m,  // This is for guests, who may be people typing.
  shutdown_timeout: 4s,
  files_per_connection: 0,
  memory_per_connection: 256 << 10,  // a full outbox, and another that's being written
  limits: tasks.Limits { cpu: :per_slice(10s), memory: 8 << 20 },
}

// However a connection ends, its Session is dropped, and that ends its call and frees its port.
unique type Session { client: ClientId } cleanup leave(client)

fn leave(client: ClientId) {
  shared_state.change(Shared, (state, tx) => state.leave(edit tx, client))
}

pub fn handle_connection(edit connection: Connection) {
  session = Session { client: shared_state.change(Shared, (state, _) => state.join()) }
  loop {
    client = session.client
    line = next_line(edit connection, client)
    if line.trim().is_empty() { continue }

    request = command.parse(line) else {
      refuse(client, :bad_command)

      // A guest may be speaking some other protocol, but a caller's typo shouldn't end its call.
      if is_guest(client) { break }
      continue
    }

    run(edit connection, client, request) catch Refusal(refusal) { refuse(client, refusal) }
    if request is :quit { break }
    if not is_guest(client) { connection.idle_timeout = forever }
  }

  send_output(edit connection, session.client)
}

// Waits for the client's next line, and meanwhile sends whatever arrives in its outbox.
fn next_line(edit connection: Connection, client: ClientId) -> List<u8> {
  loop {
    send_output(edit connection, client)
    line = connection.read_line_or(
      max_line_size,
      exchange.wake_key(client),
      () => shared_state.read(Shared, state => state.has_output(client)),
    ) else continue

    return line
  }
}

fn send_output(edit connection: Connection, client: ClientId) {
  connection.send(shared_state.change(Shared, (state, tx) => state.take_output(edit tx, client)))
  connection.mark_idle()
}

// While a command is held up, no more are read, which slows a sender to its receiver's pace. Its
// own outbox is still written, or two callers that both send could each wait for the other.
fn run(edit connection: Connection, client: ClientId, request: Command) {
  while not shared_state.change(Shared, (state, tx) => state.run(edit tx, client, request)) {
    send_output(edit connection, client)
    connection.flush()

    // This goes on if the client has closed its sending side, since its data is still owed.
    _ = connection.wait_for(
      exchange.wake_key(client),
      forever,
      () => shared_state.read(
        Shared,
        state => state.has_output(client) or not state.is_held(client),
      ),
    )
  }
}

fn refuse(client: ClientId, refusal: Refusal) {
  shared_state.change(Shared, (state, tx) => state.tell(edit tx, client, "error {refusal.name}"))
}

fn is_guest(client: ClientId) -> Bool { shared_state.read(Shared, state => state.is_guest(client)) }

// The listener calls this whenever a connection ends, unless handle_connection returned normally.
pub fn send_goodbye(socket: net.Conn, reason: listener.EndReason) {
  _ = Net.write(socket, match reason {
    :full => "bye full\n"
    :draining => "bye shutting_down\n"
    :idle => "bye idle\n"
    :too_long => "bye line_too_long\n"
    :stopped(_) | :closed | :aborted => return
  })
}
