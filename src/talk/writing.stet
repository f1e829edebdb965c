// The task that writes out a client's outbox.
part of talk

// What the task that reads shares with the one that writes.
shared port Writer = WriterState {
  report_write,
  needs_idle_mark,
  note_idle_mark,
  is_retry_due,
  note_try,
  end_with,
  last_output,
}

type WriterState {
  client: ClientId,
  wrote_since_idle_mark: Bool = false,
  wrote_since_try: Bool = false,
  last: List<u8>? = none,
}

fn WriterState.report_write(edit self) {
  @wrote_since_idle_mark = true
  @wrote_since_try = true
  exchange.wake_key(@client).wake_all()
}

// A shutdown only ends a read if the connection has been marked idle since the latest write.
fn WriterState.needs_idle_mark(self) -> Bool { @wrote_since_idle_mark }

fn WriterState.note_idle_mark(edit self) { @wrote_since_idle_mark = false }

// A held command is tried again after each write, since that may have told of a call's start or
// end.
fn WriterState.is_retry_due(self) -> Bool { @wrote_since_try }

fn WriterState.note_try(edit self) { @wrote_since_try = false }

fn WriterState.end_with(edit self, take output: List<u8>) {
  @last = output
  exchange.wake_key(@client).wake_all()
}

// This is none until the client has left.
fn WriterState.last_output(self) -> List<u8>? { @last }

// Returns once the client has left and its last output is written, or when a shutdown cancels it.
fn keep_sending(socket: net.Conn, client: ClientId) {
  key = exchange.wake_key(client)
  while key.wait_until(() => Writer.last_output() is not none or has_output(client)) {
    if Writer.last_output() is some(output) { return write(socket, output) }
    send_output(socket, client)
    Writer.report_write()
  }
}

fn send_output(socket: net.Conn, client: ClientId) {
  // Whatever leaves the outbox is sent, once.
  claim take_output.calls.size <= 1 and write.calls.size <= 1
  claim before write(_, bytes) { last take_output(client) returned taken and taken == bytes }
  claim if succeeds { write returned _ }

  write(socket, take_output(client))
}

fn write(socket: net.Conn, bytes: [u8]) {
  claim net.write_counted.calls.size == 1
  claim before net.write_counted(_, written, _) { written == bytes }

  (outcome, _) = net.write_counted(socket, bytes, options.write_timeout)
  if outcome is not :sent { fail EndReason.aborted }
}

fn take_output(client: ClientId) -> List<u8> {
  claim before Exchange.take_output(_, _, owner) { owner == client }
  claim last Exchange.take_output returned taken and taken == result
  claim shared_state.change.calls.size <= 1

  shared_state.change(Shared, (state, tx) => {
    claim Exchange.take_output.calls.size <= 1

    state.take_output(edit tx, client)
  })
}

fn has_output(client: ClientId) -> Bool {
  shared_state.read(Shared, state => state.has_output(client))
}
