// Handles one connection, in two tasks. One runs each line as a command, and the other writes out
// the client's outbox, so that neither a slow reader nor a slow command holds up the other side.
import cores
import net
import shared_state
import tasks
import server/auth_throttle
import server/config
import server/listener { Connection, EndReason }
import ./command { Command, Refusal }
import ./exchange { ClientId, Exchange, Shared }
import ./traffic { TooFewDials, Trial }

const max_line_size = 8192

pub const options: listener.Options = listener.Options {
  idle_timeout: 5m,  // This is for guests, who may be people typing.
  shutdown_timeout: 4s,
  files_per_connection: 0,
  memory_per_connection: 256 << 10,  // a full outbox, another that's being written, and replies

  // The longest `compare`, on the largest switch, takes about 10 s.
  //
  // A connection has no memory limit of its own, because that would count the copies that a change
  // makes of other clients' outboxes. The sizes of a line and of an outbox bound what it keeps.
  limits: tasks.Limits { cpu: :per_slice(2m) },
}

// Even if a connection's task is stopped, its Session ends its call and frees its port.
unique type Session { client: ClientId } cleanup leave(client)

fn join() -> ClientId { shared_state.change(Shared, (state, _) => state.join()) }

// Returns the last of the client's output. Nothing can be sent to it after that's taken.
fn leave(client: ClientId) -> List<u8> {
  claim before Exchange.leave(_, _, leaver) { leaver == client }
  claim before Exchange.take_output(_, _, owner) { owner == client }
  claim last Exchange.take_output returned taken and taken == result
  claim shared_state.change.calls.size <= 1

  shared_state.change(Shared, (state, tx) => {
    claim Exchange.take_output.calls.size <= 1

    output = state.take_output(edit tx, client)
    state.leave(edit tx, client)
    output
  })
}

// What the task that runs commands shares with the one that writes.
shared port Writer = WriterState { count_write, writes, end_with, last_output }

type WriterState { client: ClientId, write_count: Int = 0, last: List<u8>? = none }

fn WriterState.count_write(edit self) {
  @write_count += 1
  exchange.wake_key(@client).wake_all()
}

fn WriterState.writes(self) -> Int { @write_count }

fn WriterState.end_with(edit self, take output: List<u8>) {
  @last = output
  exchange.wake_key(@client).wake_all()
}

// This is none until the client has left.
fn WriterState.last_output(self) -> List<u8>? { @last }

pub fn handle_connection(edit connection: Connection, instructors: config.Tokens) {
  // A connection acts only as the client that it joined as, and gets only that client's output.
  claim join.calls.size <= 1
  claim before run(_, sender, _) { join returned sender }
  claim before sign_in(_, asker, _, _) { join returned asker }
  claim before send_output(_, reader) { join returned reader }
  claim before tell(told, _) { join returned told }
  claim before compare(_, asker, _) { join returned asker }

  // However it ends, its own client leaves, and no other.
  claim if succeeds or fails {
    leave.calls.size == 1 and last join returned joined and leave(joined) called
  }

  // All that was still waiting for it then goes to the task that writes.
  claim before WriterState.end_with(_, output) {
    last leave returned rest and output.starts_with(rest)
  }

  claim if succeeds or fails { WriterState.end_with called }

  (client, socket) = (join(), connection.socket)
  var session: Session? = Session { client }
  with Writer = WriterState { client } {
    (failure, _) = tasks.all(
      () => {
        var failure: EndReason? = none
        answer_lines(edit connection, client, instructors) catch reason { failure = reason }

        // send_goodbye's line would have only two seconds to reach a slow reader.
        goodbye = if failure == :too_long { "bye line_too_long\n" } else { "" }
        if take session.take() is some(ending) { ending.cancel_cleanup() }
        Writer.end_with(leave(client) + goodbye.bytes)
        _ = discard_input(socket)
        failure
      },
      () => {
        keep_sending(socket, client)
        tasks.cancel_siblings()
      },
    )
    connection.mark_idle()
    if failure is some(reason) and reason is not :too_long { fail reason }
  }

  wait_for_delivery(socket)
}

// Returns once a line calls for the connection to be closed.
fn answer_lines(edit connection: Connection, client: ClientId, instructors: config.Tokens) {
  // It answers the line that it has just read, unchanged, and only once.
  claim before answer(_, _, answered, _) { last next_line returned answered }
  claim before answer {
    (after answer returned _ { next_line returned _ })
      and after answer failed _ { next_line returned _ }
  }

  loop {
    line = next_line(edit connection, client)
    if line.trim().is_empty() { continue }

    next = answer(edit connection, client, line, instructors) catch Refusal(refusal) {
      tell(client, "error {refusal.name}")
      after_refusal(refusal, is_guest(client))
    }

    if next is :close { return }
    if not is_guest(client) { connection.idle_timeout = forever }
  }
}

type Next = read_on | close

// A guest's bad line may be some other protocol, but a caller's typo shouldn't end its call.
table after_refusal(refusal: Refusal, from_guest: Bool) -> Next {
  :wrong_token | _    => :close
  :bad_command | true => :close
  _            | _    => :read_on
}

fn answer(
  edit connection: Connection,
  client: ClientId,
  line: [u8],
  instructors: config.Tokens,
) -> Next {
  claim run.calls.size <= 1
  claim before run(_, _, order) { command.parse(line) == :command(order) }
  claim before sign_in(_, _, token, _) { command.parse(line) == :sign_in(token) }

  request = command.parse(line) else fail Refusal.bad_command
  match request {
    :command(order) => run(edit connection, client, order)
    :sign_in(token) => sign_in(connection.socket, client, token, instructors)
    :compare(trial) => compare(edit connection, client, trial)
    :help => tell(client, "{command.help}\nok help")
    :quit => {
      tell(client, "ok quit")
      return :close
    }
  }

  :read_on
}

fn sign_in(socket: net.Conn, client: ClientId, token: Str, instructors: config.Tokens) {
  claim before Exchange.make_instructor(_, _, promoted) {
    promoted == client
      and last auth_throttle.verify_token_text(token: token, tokens: instructors) returned :valid(_)
  }

  match auth_throttle.verify_token_text(socket, token, instructors) {
    :valid(_) => shared_state.change(Shared, (state, tx) => state.make_instructor(edit tx, client))
    :invalid => fail Refusal.wrong_token
    :try_later => fail Refusal.try_later
  }
}

// Lets the task that runs a trial tell its connection's task that it's over.
shared port Progress = TrialProgress { finish, is_finished }

type TrialProgress { is_over: Bool = false }

fn TrialProgress.finish(edit self, client: ClientId) {
  @is_over = true
  exchange.wake_key(client).wake_all()
}

fn TrialProgress.is_finished(self) -> Bool { @is_over }

// A trial can take seconds, so it's given up if the connection is reset meanwhile.
fn compare(edit connection: Connection, client: ClientId, trial: Trial) {
  claim before traffic.compare { Exchange.switch_for_trial(client: client) returned _ }

  switch = shared_state.read(Shared, state => state.switch_for_trial(client))
  with Progress = TrialProgress {} {
    (_, outcome) = tasks.all(
      () => wait_until(edit connection, client, () => Progress.is_finished()),
      () => {
        computed = cores.compute(() => traffic.compare(switch.value, trial))
        Progress.finish(client)
        computed else fail Refusal.try_later
      },
    ) catch TooFewDials(short) {
      return tell(client, "error too_few_dials need {short.need}")
    }

    comparison = outcome else fail Refusal.too_few_ports
    tell(client, "{comparison.lines()}ok compare")
  }
}

// Waits for the client's next line. Only a backlog of its own replies keeps that from being read.
fn next_line(edit connection: Connection, client: ClientId) -> List<u8> {
  claim if succeeds {
    (last Connection.read_line returned read and read == result)
      or (last Connection.read_line_or returned some(read) and read == result)
  }

  claim before Connection.read_line { Connection.read_line_or never returned some(_) }
  claim before Connection.read_line_or { Connection.read_line never called }

  wait_until(edit connection, client, () => has_room_for_reply(client))
  loop {
    // A shutdown only ends a read if this has been called since the latest write.
    connection.mark_idle()
    writes = Writer.writes()

    // read_line_or has each line's output written before the next, so that watchers keep up. A run
    // of sends makes no events, and is much faster if it's written in batches.
    if connection.buffered().starts_with("send ") and connection.buffered().has('\n') {
      return connection.read_line(max_line_size)
    }

    line = connection.read_line_or(
      max_line_size,
      exchange.wake_key(client),
      () => Writer.writes() != writes,
    ) else continue

    return line
  }
}

// This goes on if the client has closed its sending side, since its commands are still owed.
fn wait_until(
  edit connection: Connection,
  client: ClientId,
  is_ready: concurrent nonblocking fn() -> Bool,
) {
  while not is_ready() {
    _ = connection.wait_for(exchange.wake_key(client), forever, is_ready)
  }
}

// Returns once the client has left and its last output is written, or when a shutdown cancels it.
fn keep_sending(socket: net.Conn, client: ClientId) {
  key = exchange.wake_key(client)
  while key.wait_until(() => Writer.last_output() is not none or has_output(client)) {
    if Writer.last_output() is some(output) { return write(socket, output) }
    send_output(socket, client)
    Writer.count_write()
  }
}

// Input to a closed connection resets it, and that loses whatever the system has yet to deliver.
fn wait_for_delivery(socket: net.Conn) {
  Net.shutdown(socket)
  var unacked = Net.unacked_bytes(socket), progressed = Clock.monotonic()
  while unacked > 0 {
    if tasks.limit_waits(100ms, () => discard_input(socket)) or tasks.is_canceled() { return }
    earlier = replace(edit unacked, Net.unacked_bytes(socket))
    if unacked < earlier { progressed = Clock.monotonic() }
    if Clock.monotonic() - progressed > options.write_timeout { fail EndReason.aborted }
  }
}

// A client that has left may not read again until its writes go through. Returns true if its input
// came to an end, and false if this was interrupted first.
fn discard_input(socket: net.Conn) -> Bool {
  var input = List<u8>()
  while tasks.yield_now() {
    input.clear()
    if Net.read(socket, edit input, max_line_size) is :closed | :malformed { return true }
  }

  false
}

fn send_output(socket: net.Conn, client: ClientId) {
  // Whatever leaves the outbox is sent, once.
  claim take_output.calls.size <= 1 and write.calls.size <= 1
  claim before write(_, bytes) { last take_output(client) returned taken and taken == bytes }
  claim if succeeds { write returned _ }

  write(socket, take_output(client))
}

fn write(socket: net.Conn, bytes: [u8]) {
  claim net.write_counted.calls.size == 1
  claim before net.write_counted(_, written, _) { written == bytes }

  (outcome, _) = net.write_counted(socket, bytes, options.write_timeout)
  if outcome is not :sent { fail EndReason.aborted }
}

fn take_output(client: ClientId) -> List<u8> {
  claim before Exchange.take_output(_, _, owner) { owner == client }
  claim last Exchange.take_output returned taken and taken == result
  claim shared_state.change.calls.size <= 1

  shared_state.change(Shared, (state, tx) => {
    claim Exchange.take_output.calls.size <= 1

    state.take_output(edit tx, client)
  })
}

// While a command is held up, no more are read, which slows a sender to its receiver's pace. It's
// also tried again after each write, since that may have told of a call's start or end.
fn run(edit connection: Connection, client: ClientId, request: Command) {
  // A command is tried until it has been carried out, and never after that.
  claim before try_to_run(sender, tried) {
    sender == client and tried == request and try_to_run never returned true
  }

  claim if succeeds { try_to_run returned true }

  while not try_to_run(client, request) {
    writes = Writer.writes()
    wait_until(edit connection, client, () => not is_held(client) or Writer.writes() != writes)
  }
}

fn try_to_run(client: ClientId, request: Command) -> Bool {
  claim before Exchange.run(_, _, sender, tried) { sender == client and tried == request }
  claim if succeeds { last Exchange.run returned is_done and is_done == result }
  claim shared_state.change.calls.size <= 1

  shared_state.change(Shared, (state, tx) => {
    claim Exchange.run.calls.size <= 1

    state.run(edit tx, client, request)
  })
}

fn tell(client: ClientId, line: Str) {
  claim before Exchange.tell(_, _, told, _) { told == client }

  shared_state.change(Shared, (state, tx) => state.tell(edit tx, client, line))
}

fn has_output(client: ClientId) -> Bool {
  shared_state.read(Shared, state => state.has_output(client))
}

fn has_room_for_reply(client: ClientId) -> Bool {
  shared_state.read(Shared, state => state.has_room_for_reply(client))
}

fn is_held(client: ClientId) -> Bool { shared_state.read(Shared, state => state.is_held(client)) }

fn is_guest(client: ClientId) -> Bool { shared_state.read(Shared, state => state.is_guest(client)) }

// The listener calls this whenever a connection ends, unless handle_connection returned normally.
pub fn send_goodbye(socket: net.Conn, reason: listener.EndReason) {
  _ = Net.write(socket, match reason {
    :full => "bye full\n"
    :draining => "bye shutting_down\n"
    :idle => "bye idle\n"
    :too_long => return  // Its goodbye went with the last output.
    :stopped(_) | :closed | :aborted => return
  })
}
