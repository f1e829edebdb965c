// Tells the instructors who are watching what the switch does.
part of exchange

fn Exchange.set_watching(edit self, client: ClientId, is_on: Bool) {
  proved require not is_on or @is_instructor(client)

  @watchers.retain(watcher => watcher != client)
  if is_on { @watchers.push(client) }
}

// A watcher that falls behind misses events, so that it never holds up a call.
fn Exchange.announce(edit self, edit tx: Tx, event: Str) {
  for watcher in copy @watchers {
    if @clients.at(watcher).outbox.is_full() {
      @clients.at_to_edit(watcher).missed_events += 1
    } else {
      @tell(edit tx, watcher, "event {event}")
    }
  }
}

fn Exchange.announce_moves(edit self, edit tx: Tx, moves: [Move]) {
  for move in moves {
    @announce(edit tx, "moved {move.call} middle {move.from} to {move.to}")
  }
}

fn Exchange.announce_connected(edit self, edit tx: Tx, connected: Connected) {
  @announce_moves(edit tx, connected.moves)
  @announce(edit tx, report.call_line(connected.call))
}

fn Exchange.announce_blocked(edit self, edit tx: Tx, from: Int, to: Int) {
  @announce(edit tx, "blocked from {from} to {to}")
}

// Announces these moves, and then each unit whose state isn't what it was `before`, which includes
// one that has finished retiring.
fn Exchange.announce_changes(edit self, edit tx: Tx, moves: [Move], before: Fabric) {
  if @watchers.is_empty() { return }
  @announce_moves(edit tx, moves)
  for unit in before.shape.all_units() {
    if report.state_of(before, unit) != report.state_of(@fabric.value, unit) {
      @announce(edit tx, "unit {report.unit_line(@fabric.value, unit)}")
    }
  }
}
