// The terms in which the exchange's claims are written. None of this runs.
part of exchange

spec fn Exchange.is_instructor(self, client: ClientId) -> Bool {
  @clients.get(client)?.is_instructor == true
}

spec fn Exchange.is_on(self, client: ClientId, port: Int) -> Bool {
  @clients.get(client)?.port == port
}

spec fn Exchange.is_party(self, client: ClientId, call: Call) -> Bool {
  @is_on(client, call.from) or @is_on(client, call.to)
}

// The bytes that are waiting to be written to a client.
spec fn Exchange.output(self, client: ClientId) -> [u8] {
  if @clients.get(client) is some(row) { row.outbox.contents() } else { [] }
}

// Whether a client is so far behind in its reading that data and dials for it have to wait.
spec fn Exchange.is_behind(self, client: ClientId) -> Bool { @output(client).size >= 65_536 }

spec fn Exchange.is_port_behind(self, port: Int) -> Bool {
  @owners.get(port) is some(owner) and @is_behind(owner)
}

// Whether two clients are the two ends of the call with this id.
spec fn Exchange.joins(self, id: Int, a: ClientId, b: ClientId) -> Bool {
  any call in @fabric.calls {
    call.id == id
      and ((@is_on(a, call.from) and @is_on(b, call.to))
        or (@is_on(a, call.to) and @is_on(b, call.from)))
  }
}

// Whether SPEC.md promises that this dial connects. It's written without the fabric's own tests, so
// that a slip in one of those can't excuse itself.
spec fn Exchange.must_connect(self, client: ClientId, to: Int) -> Bool {
  opaque

  from = @clients.get(client)?.port else return false
  @owners.has(to) and @must_fit(from, to)
}

// Whether it promises that this plain `place` connects.
spec fn Exchange.must_place(self, client: ClientId, from: Int, to: Int) -> Bool {
  opaque

  @is_instructor(client) and @are_unregistered(from, to) and @must_fit(from, to)
}

spec fn Exchange.are_unregistered(self, from: Int, to: Int) -> Bool {
  @fabric.shape.has_port(from)
    and @fabric.shape.has_port(to)
    and not @owners.has(from)
    and not @owners.has(to)
}

spec fn Exchange.must_fit(self, from: Int, to: Int) -> Bool {
  ports_per_unit = @fabric.shape.ports_per_unit
  from != to
    and @is_idle(from)
    and @is_idle(to)
    and @works(:entry, from / ports_per_unit)
    and @works(:exit, to / ports_per_unit)
    and @has_guarantee()
}

spec fn Exchange.has_guarantee(self) -> Bool {
  Shape { ports_per_unit, middles, .. } = @fabric.shape
  @fabric.rearranges
    and range_list(0, middles).filter(middle => @works(:middle, middle)).size >= ports_per_unit
}

spec fn Exchange.is_idle(self, port: Int) -> Bool {
  every call in @fabric.calls { call.from != port and call.to != port }
}

spec fn Exchange.works(self, stage: Stage, number: Int) -> Bool {
  @fabric.condition(Unit { stage, number }) is :working
}

// Whether the newest call is a practice call between these ports.
spec fn Exchange.has_placed(self, from: Int, to: Int) -> Bool {
  @fabric.calls.last() is some(call) and call.is_practice and call.from == from and call.to == to
}

spec fn Exchange.has_ended(self, call: Call) -> Bool {
  every other in @fabric.calls { other.id != call.id }
}

// Whether each practice call in `after` was there before.
spec fn adds_no_practice(before: [Call], after: [Call]) -> Bool {
  every call in after { not call.is_practice or has_call(before, call) }
}

spec fn clears(instruction: Instruction, call: Call) -> Bool {
  call.is_practice and (instruction is :clear_all or instruction == :clear(call.id))
}

// Whether the newest call is from this client to this port, whose owner has just been told of it.
spec fn Exchange.has_rung(self, client: ClientId, to: Int) -> Bool {
  call = @fabric.calls.last() else return false
  callee = @owners.get(to) else return false
  @is_on(client, call.from)
    and call.to == to
    and @was_just_told(callee, "incoming {call.id} from {call.from}")
}

spec fn Exchange.was_just_told(self, client: ClientId, line: [u8]) -> Bool {
  is_last_line(@output(client), line)
}

spec fn is_last_line(output: [u8], line: [u8]) -> Bool {
  opaque

  output.ends_with(line + ['\n'])
}

// Whether all that was waiting for a client still is, in order, and ahead of anything new.
spec fn keeps_output(before: Exchange, after: Exchange, client: ClientId) -> Bool {
  before.output(client).is_prefix_of(after.output(client))
}

spec fn keeps_port(before: Exchange, after: Exchange, client: ClientId) -> Bool {
  if before.clients.get(client)?.port is some(port) { after.is_on(client, port) } else { true }
}

spec fn keeps_all_but_outbox(before: Exchange, after: Exchange, client: ClientId) -> Bool {
  earlier = before.clients.get(client) else return not after.clients.has(client)
  after.clients.get(client) is some(row)
    and identical(row, Client { ..earlier, outbox: row.outbox })
}

spec fn data_line(id: Int, payload: [u8]) -> [u8] { "data {id} ".bytes + payload + ['\n'] }

// Whether the other end of the sender's call has been given this data, and nobody else anything.
spec fn has_relayed(
  before: Exchange,
  after: Exchange,
  sender: ClientId,
  id: Int,
  payload: [u8],
) -> Bool {
  not before.joins(id, sender, sender) and every anyone: ClientId {
    if before.joins(id, sender, anyone) {
      after.output(anyone) == before.output(anyone) + data_line(id, payload)
    } else {
      after.output(anyone) == before.output(anyone)
    }
  }
}
