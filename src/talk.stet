// Handles one connection, in two tasks. One runs each line as a command, and the other writes out
// the client's outbox, so that neither a slow reader nor a slow command holds up the other side.
part talk/answering, talk/closing, talk/comparing, talk/reading, talk/writing

import cores
import net
import shared_state
import tasks
import server/auth_throttle
import server/config
import server/listener { Connection, EndReason }
import ./command { Command }
import ./exchange { ClientId, Exchange, Shared }
import ./refusal { Refusal }
import ./traffic { Trial }

pub const options: listener.Options = listener.Options {
  idle_timeout: 5m,  // This is for guests, who may be people typing.
  shutdown_timeout: 4s,
  files_per_connection: 0,

  // This isn't a limit, and only decides how many clients are let in: one for each 512 KB of
  // memory. A client that doesn't read can hold about 400 KB, with 192 KB in its outbox and as much
  // being written, or more after a `show` on a large switch.
  memory_per_connection: 256 << 10,

  // The longest `compare`, on the largest switch, takes about 10 s.
  //
  // A connection has no memory limit of its own, because that would count the copies that a change
  // makes of other clients' outboxes. The sizes of a line and of an outbox bound what it keeps.
  limits: tasks.Limits { cpu: :per_slice(2m) },
}

fn join() -> ClientId { shared_state.change(Shared, (state, _) => state.join()) }

pub fn handle_connection(edit connection: Connection, instructors: config.Tokens) {
  // A connection acts only as the client that it joined as, and gets only that client's output.
  claim join.calls.size <= 1
  claim before run(_, sender, _) { join returned sender }
  claim before sign_in(_, asker, _, _) { join returned asker }
  claim before send_output(_, reader) { join returned reader }
  claim before tell(told, _) { join returned told }
  claim before compare(_, asker, _) { join returned asker }

  // However it ends, its own client leaves, and no other.
  claim if succeeds or fails {
    leave.calls.size == 1 and last join returned joined and leave(joined) called
  }

  // All that was still waiting for it then goes to the task that writes.
  claim before WriterState.end_with(_, output) {
    last leave returned rest and output.starts_with(rest)
  }

  claim if succeeds or fails { WriterState.end_with called }

  (client, socket) = (join(), connection.socket)
  with Writer = WriterState { client } {
    (failure, _) = tasks.all(
      () => serve_client(edit connection, client, instructors),
      () => {
        keep_sending(socket, client)
        tasks.cancel_siblings()
      },
    )

    connection.mark_idle()
    if failure is some(reason) { fail reason }
  }

  wait_for_delivery(socket)
}

// The task that reads. It returns any failure that the listener should hear of, since failing would
// cancel the task that's still writing.
fn serve_client(
  edit connection: Connection,
  client: ClientId,
  instructors: config.Tokens,
) -> EndReason? {
  session = Session { client }
  var failure: EndReason? = none, goodbye = ""
  answer_lines(edit connection, client, instructors) catch reason {
    // From send_goodbye, this line would have only two seconds to reach a slow reader.
    if reason is :too_long { goodbye = "bye line_too_long\n" } else { failure = reason }
  }

  Writer.end_with(session.end() + goodbye.bytes)
  _ = discard_input(connection.socket)
  failure
}

// This goes on if the client has closed its sending side, since its commands are still owed.
fn wait_until(
  edit connection: Connection,
  client: ClientId,
  is_ready: concurrent nonblocking fn() -> Bool,
) {
  while not is_ready() {
    _ = connection.wait_for(exchange.wake_key(client), forever, is_ready)
  }
}
