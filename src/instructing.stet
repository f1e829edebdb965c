// What an instructor can do to the exchange.
part of exchange

pub fn Exchange.make_instructor(edit self, edit tx: Tx, client: ClientId) {
  @clients.at_to_edit(client).is_instructor = true
  @tell(edit tx, client, "ok instructor")
}

fn Exchange.require_instructor(self, client: ClientId) {
  if not @clients.at(client).is_instructor { fail Refusal.not_instructor }
}

fn on_or_off(is_on: Bool) -> Str {
  if is_on { "on" } else { "off" }
}

fn Exchange.instruct(edit self, client: ClientId, instruction: Instruction) -> Text {
  @require_instructor(client)
  match instruction {
    :rearrange(is_on) => {
      @fabric.edit_value(switch => { switch.rearranges = is_on })
      "ok rearrange {on_or_off(is_on)}"
    }
    :stats => "{@tallies.lines()}ok stats"
    :reset_stats => {
      @tallies = Comparison {}
      "ok stats reset"
    }
  }
}
