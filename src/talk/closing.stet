// Ends a connection, without losing what its client is owed.
part of talk

// Even if a connection's task is stopped, its Session ends its call and frees its port.
unique type Session { client: ClientId } cleanup leave(client)

// Leaves as the cleanup would, but keeps the client's last output.
fn Session.end(take self) -> List<u8> {
  client = @client
  @cancel_cleanup()
  leave(client)
}

// Returns the last of the client's output. Nothing can be sent to it after that's taken.
fn leave(client: ClientId) -> List<u8> {
  claim before Exchange.leave(_, _, leaver) { leaver == client }
  claim before Exchange.take_output(_, _, owner) { owner == client }
  claim last Exchange.take_output returned taken and taken == result
  claim shared_state.change.calls.size <= 1

  shared_state.change(Shared, (state, tx) => {
    claim Exchange.take_output.calls.size <= 1

    output = state.take_output(edit tx, client)
    state.leave(edit tx, client)
    output
  })
}

// Input to a closed connection resets it, and that loses whatever the system has yet to deliver.
fn wait_for_delivery(socket: net.Conn) {
  Net.shutdown(socket)
  var unacked = Net.unacked_bytes(socket), progressed = Clock.monotonic()
  while unacked > 0 {
    if tasks.limit_waits(100ms, () => discard_input(socket)) or tasks.is_canceled() { return }
    earlier = replace(edit unacked, Net.unacked_bytes(socket))
    if unacked < earlier { progressed = Clock.monotonic() }
    if Clock.monotonic() - progressed > options.write_timeout { fail EndReason.aborted }
  }
}

// A client that has left may not read again until its writes go through. Returns true if its input
// came to an end, and false if this was interrupted first.
fn discard_input(socket: net.Conn) -> Bool {
  var input = List<u8>()
  while tasks.yield_now() {
    input.clear()
    if Net.read(socket, edit input, max_line_size) is :closed | :malformed { return true }
  }

  false
}

// The listener calls this whenever a connection ends, unless handle_connection returned normally.
pub fn send_goodbye(socket: net.Conn, reason: listener.EndReason) {
  _ = Net.write(socket, match reason {
    :full => "bye full\n"
    :draining => "bye shutting_down\n"
    :idle => "bye idle\n"
    :stopped(_) | :too_long | :closed | :aborted => return
  })
}
