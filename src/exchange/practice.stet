// Practice calls, with which an instructor sets up a lesson on ports that nobody has registered.
part of exchange

fn Exchange.place(edit self, edit tx: Tx, from: Int, to: Int, via: Int?) -> Text {
  claim every call in old @fabric.calls { has_call(@fabric.calls, call) }
  claim (old self).has_guarantee() or pinned_calls_stayed(old @fabric.calls, @fabric.calls)

  // It adds the call that was asked for, or else leaves the switch as it was.
  claim if succeeds { @has_placed(from, to) } else { identical(@fabric, old @fabric) }

  claim if via is none and (old self).are_unregistered(from, to) and (old self).must_fit(from, to) {
    succeeds and @has_placed(from, to)
  }

  if not @fabric.shape.has_port(from) or not @fabric.shape.has_port(to) {
    fail Refusal.no_such_port
  }

  if @owners.has(from) or @owners.has(to) { fail Refusal.port_taken }

  connected = @fabric.edit_value(switch => match via {
    some(middle) => switch.connect_via(from, to, middle)
    none => switch.connect(from, to, is_practice: true)
  })

  @announce_connected(edit tx, connected)
  report.connected_reply(connected)
}

fn Exchange.clear(edit self, edit tx: Tx, id: Int) -> Text {
  claim every call in old @fabric.calls {
    if call.is_practice and call.id == id {
      succeeds and @has_ended(call)
    } else {
      has_call(@fabric.calls, call)
    }
  }

  claim adds_no_practice(old @fabric.calls, @fabric.calls)

  call = @fabric.calls.first_where(call => call.id == id) else fail Refusal.no_such_call
  if not call.is_practice { fail Refusal.not_practice }

  before = @fabric
  moves = @fabric.edit_value(switch => switch.release(id))
  @report_cleared(edit tx, [call], moves, before.value)
}

fn Exchange.clear_all(edit self, edit tx: Tx) -> Text {
  claim every call in @fabric.calls { not call.is_practice }
  claim every call in old @fabric.calls { call.is_practice or has_call(@fabric.calls, call) }

  before = @fabric
  moves = @fabric.edit_value(switch => switch.release_practice())
  @report_cleared(edit tx, before.calls.filter(call => call.is_practice), moves, before.value)
}

// Tells the watchers what was cleared and what followed, and returns the reply.
fn Exchange.report_cleared(
  edit self,
  edit tx: Tx,
  cleared: [Call],
  moves: [Move],
  before: Fabric,
) -> Text {
  for call in cleared { @announce(edit tx, "ended {call.id} cleared") }
  @announce_changes(edit tx, moves, before)
  "ok clear {cleared.size}"
}
