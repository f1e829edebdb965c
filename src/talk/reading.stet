// Reads a client's lines.
part of talk

const max_line_size = 8192

// Waits for the client's next line. Only a backlog of its own replies keeps that from being read.
fn next_line(edit connection: Connection, client: ClientId) -> List<u8> {
  claim if succeeds {
    (last Connection.read_line returned read and read == result)
      or (last Connection.read_line_or returned some(read) and read == result)
  }

  claim before Connection.read_line { Connection.read_line_or never returned some(_) }
  claim before Connection.read_line_or { Connection.read_line never called }

  wait_until(edit connection, client, () => has_room_for_reply(client))
  loop {
    connection.mark_idle()
    Writer.note_idle_mark()

    // read_line_or has each line's output written before the next, so that watchers keep up. A run
    // of sends makes no events, and is much faster if it's written in batches.
    if connection.buffered().starts_with("send ") and connection.buffered().has('\n') {
      return connection.read_line(max_line_size)
    }

    line = connection.read_line_or(
      max_line_size,
      exchange.wake_key(client),
      () => Writer.needs_idle_mark(),
    ) else continue

    return line
  }
}

fn has_room_for_reply(client: ClientId) -> Bool {
  shared_state.read(Shared, state => state.has_room_for_reply(client))
}
