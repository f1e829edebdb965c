// Answers each line that a client sends.
part of talk

// Returns once a line calls for the connection to be closed.
fn answer_lines(edit connection: Connection, client: ClientId, instructors: config.Tokens) {
  // It answers the line that it has just read, unchanged, and only once.
  claim before answer(_, _, answered, _) { last next_line returned answered }
  claim before answer {
    (after answer returned _ { next_line returned _ })
      and after answer failed _ { next_line returned _ }
  }

  loop {
    line = next_line(edit connection, client)
    if line.trim().is_empty() { continue }

    next = answer(edit connection, client, line, instructors) catch Refusal(refusal) {
      tell(client, refusal.reply())
      after_refusal(refusal, is_guest(client))
    }

    if next is :close { return }
    if not is_guest(client) { connection.idle_timeout = forever }
  }
}

type Next = read_on | close

// A guest's bad line may be some other protocol, but a caller's typo shouldn't end its call.
table after_refusal(refusal: Refusal, from_guest: Bool) -> Next {
  :wrong_token | _    => :close
  :bad_command | true => :close
  _            | _    => :read_on
}

fn answer(
  edit connection: Connection,
  client: ClientId,
  line: [u8],
  instructors: config.Tokens,
) -> Next {
  claim run.calls.size <= 1
  claim before run(_, _, order) { command.parse(line) == :command(order) }
  claim before sign_in(_, _, token, _) { command.parse(line) == :sign_in(token) }

  request = command.parse(line) else fail Refusal.bad_command
  match request {
    :command(order) => run(edit connection, client, order)
    :sign_in(token) => sign_in(connection.socket, client, token, instructors)
    :compare(trial) => compare(edit connection, client, trial)
    :help => tell(client, "{command.help}\nok help")
    :quit => {
      tell(client, "ok quit")
      return :close
    }
  }

  :read_on
}

fn sign_in(socket: net.Conn, client: ClientId, token: Str, instructors: config.Tokens) {
  claim before Exchange.make_instructor(_, _, promoted) {
    promoted == client
      and last auth_throttle.verify_token_text(token: token, tokens: instructors) returned :valid(_)
  }

  match auth_throttle.verify_token_text(socket, token, instructors) {
    :valid(_) => shared_state.change(Shared, (state, tx) => state.make_instructor(edit tx, client))
    :invalid => fail Refusal.wrong_token
    :try_later => fail Refusal.try_later
  }
}

// While a command is held up, no more are read, which slows a sender to its receiver's pace.
fn run(edit connection: Connection, client: ClientId, request: Command) {
  // A command is tried until it has been answered, and never after that.
  claim before try_to_run(sender, tried) {
    sender == client and tried == request and try_to_run never returned true
  }

  claim if succeeds { try_to_run returned true }

  while not try_to_run(client, request) {
    Writer.note_try()
    wait_until(edit connection, client, () => not is_held(client) or Writer.is_retry_due())
  }
}

// Returns false if the command is held up.
fn try_to_run(client: ClientId, request: Command) -> Bool {
  claim before Exchange.run(_, _, sender, tried) { sender == client and tried == request }
  claim if succeeds {
    last Exchange.run returned status and result == (status is not :held)
  }

  claim shared_state.change.calls.size <= 1

  shared_state.change(Shared, (state, tx) => {
    claim Exchange.run.calls.size <= 1

    state.run(edit tx, client, request) is not :held
  })
}

fn tell(client: ClientId, line: Str) {
  claim before Exchange.tell(_, _, told, _) { told == client }

  shared_state.change(Shared, (state, tx) => state.tell(edit tx, client, line))
}

fn is_held(client: ClientId) -> Bool { shared_state.read(Shared, state => state.is_held(client)) }

fn is_guest(client: ClientId) -> Bool { shared_state.read(Shared, state => state.is_guest(client)) }
