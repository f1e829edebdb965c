// What a caller can do at the exchange.
part of exchange

fn Exchange.register(edit self, client: ClientId, port: Int) -> Text {
  if @clients.at(client).port is not none { fail Refusal.already_registered }
  if not @fabric.shape.has_port(port) { fail Refusal.no_such_port }
  if @is_taken(port) { fail Refusal.port_taken }
  @owners.put(port, client)
  @clients.at_to_edit(client).port = port
  "ok port {port}"
}

// Whether a port is registered, or in a practice call.
fn Exchange.is_taken(self, port: Int) -> Bool { @owners.has(port) or not @fabric.is_idle(port) }

fn Exchange.port_of(self, client: ClientId) -> Size {
  @clients.at(client).port else fail Refusal.not_registered
}

// A client names its call by id, so that a command that was meant for a call that has just ended
// can't reach the next one on that port.
fn Exchange.own_call(self, port: Size, id: Int) -> Call {
  if @fabric.call_at(port) is some(call) and call.id == id {
    call
  } else {
    fail Refusal.no_such_call
  }
}

fn Exchange.require_room(self, port: Size) {
  proved require @owners.has(port)

  client = @owners.at(port)
  if @clients.at(client).outbox.is_full() { fail OutboxFull { client } }
}

fn Exchange.dial(edit self, edit tx: Tx, client: ClientId, to: Int) -> Text {
  claim if (old self).must_connect(client, to) {
    if (old self).is_port_behind(to) {
      fails OutboxFull
    } else {
      succeeds and @has_rung(client, to)
    }
  }

  claim @fabric.is_set_like((old @fabric).value)
  claim every call in old @fabric.calls { has_call(@fabric.calls, call) }
  claim adds_no_practice(old @fabric.calls, @fabric.calls)
  claim (old self).has_guarantee() or pinned_calls_stayed(old @fabric.calls, @fabric.calls)

  from = @port_of(client)
  if not @fabric.shape.has_port(to) { fail Refusal.no_such_port }
  if not @is_taken(to) { fail Refusal.nobody_there }

  if @fabric.is_idle(from) and @fabric.is_idle(to) { @require_room(to) }

  // The prover needs a long search without this step.
  prove if @must_connect(client, to) {
    @fabric.is_nonblocking()
      and @fabric.is_in_service(from, to)
      and @fabric.is_idle(from)
      and @fabric.is_idle(to)
      and from != to
  }

  connected = @fabric.edit_value(switch => switch.connect(from, to))
  @tallies.side(@fabric.rearranges).add_connected(connected.moves.size)
  @announce_connected(edit tx, connected)
  @tell_port(edit tx, to, "incoming {connected.call.id} from {from}")
  report.connected_reply(connected)
}

// A payload crosses the switch within one change, and a call is moved within another. So nothing is
// ever partway along a path when that path changes.
fn Exchange.send(edit self, edit tx: Tx, client: ClientId, id: Int, payload: [u8]) -> Text {
  claim succeeds == any other: ClientId {
    (old self).joins(id, client, other) and not (old self).is_behind(other)
  }

  claim if any other: ClientId { (old self).joins(id, client, other) } {
    succeeds or fails OutboxFull
  }

  claim if succeeds {
    result == "ok sent {id}" and has_relayed(old self, self, client, id, payload)
  }

  port = @port_of(client)
  to = @own_call(port, id).far_port(port)
  @require_room(to)
  @tell_port(edit tx, to, concat(["data {id} ", payload]))
  "ok sent {id}"
}

fn Exchange.hang_up(edit self, edit tx: Tx, client: ClientId, id: Int) -> Text {
  claim @fabric.is_set_like((old @fabric).value)
  claim adds_no_practice(old @fabric.calls, @fabric.calls)
  claim every call in old @fabric.calls {
    has_call(@fabric.calls, call) or (call.id == id and (old self).is_party(client, call))
  }

  claim every call in old @fabric.calls {
    if call.id == id and (old self).is_party(client, call) { succeeds and @has_ended(call) }
  }

  port = @port_of(client)
  @end_call(edit tx, @own_call(port, id), port, "hangup")
  "ok hangup {id}"
}

// Ends a call from one of its ports, and tells the other why.
fn Exchange.end_call(edit self, edit tx: Tx, call: Call, port: Size, reason: Str) {
  proved require @fabric.calls.has(call) and not call.is_practice
  claim every other in @fabric.calls { other.id != call.id and has_call(old @fabric.calls, other) }
  claim every other in old @fabric.calls { other == call or has_call(@fabric.calls, other) }
  claim @fabric.is_set_like((old @fabric).value)

  before = @fabric
  moves = @fabric.edit_value(switch => switch.release(call.id))
  @tell_port(edit tx, call.far_port(port), "ended {call.id} {reason}")
  @announce(edit tx, "ended {call.id} {reason}")
  @announce_changes(edit tx, moves, before.value)
}
