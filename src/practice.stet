// Practice calls, with which an instructor sets up a lesson on ports that nobody has registered.
part of exchange

fn Exchange.place(edit self, edit tx: Tx, from: Int, to: Int, via: Int?) -> Text {
  claim every call in old @fabric.calls { has_call(@fabric.calls, call) }

  if not @fabric.shape.has_port(from) or not @fabric.shape.has_port(to) {
    fail Refusal.no_such_port
  }

  if @owners.has(from) or @owners.has(to) { fail Refusal.port_taken }

  connected = @fabric.edit_value(switch => match via {
    some(middle) => switch.connect_via(from, to, middle)
    none => switch.connect(from, to, is_practice: true)
  }) catch refusal {
    if refusal is :blocked { @announce_blocked(edit tx, from, to) }
    return "error {refusal.name}"
  }

  @announce_connected(edit tx, connected)
  report.connected_reply(connected)
}
