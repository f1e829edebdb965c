// What an instructor can do to the exchange.
part of exchange

pub fn Exchange.make_instructor(edit self, edit tx: Tx, client: ClientId) {
  claim every anyone: ClientId {
    @is_instructor(anyone) == (anyone == client or (old self).is_instructor(anyone))
  }

  @clients.at_to_edit(client).is_instructor = true
  @tell(edit tx, client, "ok instructor")
}

fn Exchange.require_instructor(self, client: ClientId) {
  if not @clients.at(client).is_instructor { fail Refusal.not_instructor }
}

// Returns the switch as it is now, for a trial that runs while the exchange carries on.
pub fn Exchange.switch_for_trial(self, client: ClientId) -> Frozen<Fabric> {
  claim succeeds == @is_instructor(client)

  @require_instructor(client)
  @fabric
}

fn Exchange.instruct(edit self, edit tx: Tx, client: ClientId, instruction: Instruction) -> Text {
  // Instructors' rights
  claim if not (old self).is_instructor(client) { fails :not_instructor }

  // Calls
  claim every call in old @fabric.calls {
    has_call(@fabric.calls, call)
      or (instruction is :set_condition(unit, :failed) and call.crosses(unit))
      or clears(instruction, call)
      or (instruction is :set_pinned(id, _) and id == call.id)
  }

  // Practice calls
  claim if instruction is :place(from, to, none) and (old self).must_place(client, from, to) {
    succeeds and @has_placed(from, to)
  }

  claim instruction is :place(_, _, _) | :set_pinned(_, _)
    or adds_no_practice(old @fabric.calls, @fabric.calls)
  claim every call in old @fabric.calls {
    if clears(instruction, call) and (old self).is_instructor(client) {
      succeeds and @has_ended(call)
    }
  }

  // Pins
  claim if instruction is :set_pinned(id, is_pinned) and (old self).is_instructor(client) {
    only_set_pin(old @fabric.calls, @fabric.calls, id, is_pinned)
      and @fabric.is_set_like((old @fabric).value)
      and succeeds == any call in old @fabric.calls { call.id == id }
  }

  claim if instruction is :set_pinned(_, _) { identical(@clients, old @clients) }
  claim if instruction is :place(_, _, _) {
    (old self).has_guarantee() or pinned_calls_stayed(old @fabric.calls, @fabric.calls)
  }

  @require_instructor(client)
  match instruction {
    :rearrange(is_on) => @set_rearranging(edit tx, is_on)
    :set_condition(unit, condition) => @set_condition(edit tx, unit, condition)
    :place(from, to, via) => @place(edit tx, from, to, via)
    :clear(call) => @clear(edit tx, call)
    :clear_all => @clear_all(edit tx)
    :set_pinned(call, is_pinned) => @set_pinned(call, is_pinned)
    :watch(is_on) => {
      @set_watching(client, is_on)
      "ok watch {report.on_or_off(is_on)}"
    }
    :stats => "{@tallies.lines()}ok stats"
    :reset_stats => {
      @tallies = Comparison {}
      "ok stats reset"
    }
  }
}

fn Exchange.set_pinned(edit self, id: Int, is_pinned: Bool) -> Text {
  if not @fabric.calls.any(call => call.id == id) { fail Refusal.no_such_call }
  @fabric.edit_value(switch => switch.set_pinned(id, is_pinned))
  if is_pinned { "ok pin {id}" } else { "ok unpin {id}" }
}

fn Exchange.set_rearranging(edit self, edit tx: Tx, is_on: Bool) -> Text {
  claim every call in old @fabric.calls { has_call(@fabric.calls, call) }

  before = @fabric
  moves = @fabric.edit_value(switch => switch.set_rearranging(is_on))
  @announce(edit tx, "rearrange {report.on_or_off(is_on)}")
  @announce_changes(edit tx, moves, before.value)
  "ok rearrange {report.on_or_off(is_on)}"
}

fn Exchange.set_condition(edit self, edit tx: Tx, unit: Unit, condition: Condition) -> Text {
  claim every call in old @fabric.calls {
    has_call(@fabric.calls, call) or (condition is :failed and call.crosses(unit))
  }

  if not @fabric.shape.has_unit(unit) { fail Refusal.no_such_unit }
  before = @fabric
  Fallout { moves, dropped } = @fabric.edit_value(switch => switch.set_condition(unit, condition))
  @report_dropped(edit tx, dropped)
  @announce_changes(edit tx, moves, before.value)
  "ok {report.unit_line(@fabric.value, unit)} moved {moves.size} dropped {dropped.size}"
}

fn Exchange.report_dropped(edit self, edit tx: Tx, dropped: [Call]) {
  proved require every call in dropped {
    call.is_practice or (@owners.has(call.from) and @owners.has(call.to))
  }

  for call in dropped {
    notice = "ended {call.id} unit_failed"
    if not call.is_practice {
      @tell_port(edit tx, call.from, notice)
      @tell_port(edit tx, call.to, notice)
    }

    @announce(edit tx, notice)
  }
}
