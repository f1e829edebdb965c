// What an instructor can do to the exchange.
part of exchange

pub fn Exchange.make_instructor(edit self, edit tx: Tx, client: ClientId) {
  @clients.at_to_edit(client).is_instructor = true
  @tell(edit tx, client, "ok instructor")
}

fn Exchange.require_instructor(self, client: ClientId) {
  if not @clients.at(client).is_instructor { fail Refusal.not_instructor }
}

fn on_or_off(is_on: Bool) -> Str {
  if is_on { "on" } else { "off" }
}

fn Exchange.instruct(edit self, edit tx: Tx, client: ClientId, instruction: Instruction) -> Text {
  @require_instructor(client)
  match instruction {
    :rearrange(is_on) => {
      _ = @fabric.edit_value(switch => switch.set_rearranging(is_on))
      "ok rearrange {on_or_off(is_on)}"
    }
    :set_condition(unit, condition) => @set_condition(edit tx, unit, condition)
    :stats => "{@tallies.lines()}ok stats"
    :reset_stats => {
      @tallies = Comparison {}
      "ok stats reset"
    }
  }
}

fn Exchange.set_condition(edit self, edit tx: Tx, unit: Unit, condition: Condition) -> Text {
  if not @fabric.shape.has_unit(unit) { fail Refusal.no_such_unit }
  Fallout { moves, dropped } = @fabric.edit_value(switch => switch.set_condition(unit, condition))
  for call in dropped {
    for port in [call.from, call.to] { @tell_port(edit tx, port, "ended {call.id} unit_failed") }
  }

  "ok {report.unit_line(@fabric.value, unit)} moved {moves.size} dropped {dropped.size}"
}
