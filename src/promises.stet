// The terms in which the exchange's claims are written. None of this runs.
part of exchange

spec fn Exchange.is_instructor(self, client: ClientId) -> Bool {
  @clients.get(client)?.is_instructor == true
}

spec fn Exchange.is_on(self, client: ClientId, port: Int) -> Bool {
  @clients.get(client)?.port == port
}

spec fn Exchange.is_party(self, client: ClientId, call: Call) -> Bool {
  @is_on(client, call.from) or @is_on(client, call.to)
}

// The bytes that are waiting to be written to a client.
spec fn Exchange.output(self, client: ClientId) -> [u8] {
  if @clients.get(client) is some(row) { row.outbox.contents() } else { [] }
}

// Whether a client is so far behind in its reading that data and dials for it have to wait.
spec fn Exchange.is_behind(self, client: ClientId) -> Bool { @output(client).size >= 65_536 }

// Whether two clients are the two ends of the call with this id.
spec fn Exchange.joins(self, id: Int, a: ClientId, b: ClientId) -> Bool {
  any call in @fabric.calls {
    call.id == id
      and ((@is_on(a, call.from) and @is_on(b, call.to))
        or (@is_on(a, call.to) and @is_on(b, call.from)))
  }
}

// Whether all that was waiting for a client still is, in order, and ahead of anything new.
spec fn keeps_output(before: Exchange, after: Exchange, client: ClientId) -> Bool {
  before.output(client).is_prefix_of(after.output(client))
}

spec fn keeps_port(before: Exchange, after: Exchange, client: ClientId) -> Bool {
  if before.clients.get(client)?.port is some(port) { after.is_on(client, port) } else { true }
}

spec fn data_line(id: Int, payload: [u8]) -> [u8] { "data {id} ".bytes + payload + ['\n'] }
