// What Exchange.run promises of every command, by subject. None of this runs.
part of exchange

// One try at a command. In each rule, `after` is the exchange as that try left it.
spec data Turn { before: Exchange, client: ClientId, request: Command, status: Status }

spec fn Turn.is_done(self) -> Bool { @status is :done }

spec fn Turn.is_held(self) -> Bool { @status is :held }

spec fn Turn.is_by_instructor(self) -> Bool { @before.is_instructor(@client) }

spec fn Turn.hangs_up(self, call: Call) -> Bool {
  @request == :hang_up(call.id) and @before.is_party(@client, call)
}

spec fn Turn.keeps_settings(self, after: Exchange) -> Bool {
  after.fabric.is_set_like(@before.fabric.value)
}

spec fn Turn.tells_nobody_else(self, after: Exchange) -> Bool {
  every other: ClientId {
    other == @client or after.output(other) == @before.output(other)
  }
}

// Data

// It goes to the other end of the sender's own call, once and whole, and to nobody else.
spec fn Turn.data_goes_only_to_the_other_end(self, after: Exchange) -> Bool {
  if @request is :send(id, payload) and @is_done() {
    (any other: ClientId { @before.joins(id, @client, other) }) and every anyone: ClientId {
      after.output(anyone)
        == @before.output(anyone)
          + if anyone == @client {
            "ok sent {id}\n".bytes
          } else if @before.joins(id, @client, anyone) {
            data_line(id, payload)
          } else {
            []
          }
    }
  }
}

// It's never refused, and it waits only while the other end is behind.
spec fn Turn.a_send_waits_only_for_a_backlog(self) -> Bool {
  if @request is :send(id, _) {
    every other: ClientId {
      if @before.joins(id, @client, other) {
        if @before.is_behind(other) { @is_held() } else { @is_done() }
      }
    }
  }
}

// Calls

// The dial waits only while the other end is behind.
spec fn Turn.idle_ports_connect(self, after: Exchange) -> Bool {
  if @request is :dial(to) and @before.must_connect(@client, to) {
    if @before.is_port_behind(to) { @is_held() } else { @is_done() and after.has_rung(@client, to) }
  }
}

spec fn Turn.either_end_can_hang_up(self, after: Exchange) -> Bool {
  every call in @before.fabric.calls {
    if @hangs_up(call) { @is_done() and after.has_ended(call) }
  }
}

// A call may move, but it lasts until one of its ends hangs up or one of its units is failed.
// Only a practice call can be cleared, and only a `pin` or an `unpin` changes a call's mark.
spec fn Turn.calls_last_until_ended(self, after: Exchange) -> Bool {
  every call in @before.fabric.calls {
    has_call(after.fabric.calls, call)
      or @hangs_up(call)
      or (@request is :instruct(:set_condition(unit, :failed)) and call.crosses(unit))
      or (@request is :instruct(instruction) and clears(instruction, call))
      or (@request is :instruct(:set_pinned(id, _)) and id == call.id and @is_by_instructor())
  }
}

// Practice calls

spec fn Turn.unregistered_ports_take_a_practice_call(self, after: Exchange) -> Bool {
  if @request is :instruct(:place(from, to, none)) and @before.must_place(@client, from, to) {
    @is_done() and after.has_placed(from, to)
  }
}

spec fn Turn.only_place_starts_a_practice_call(self, after: Exchange) -> Bool {
  @request is :instruct(:place(_, _, _) | :set_pinned(_, _))
    or adds_no_practice(@before.fabric.calls, after.fabric.calls)
}

spec fn Turn.an_instructor_can_clear_any_practice_call(self, after: Exchange) -> Bool {
  every call in @before.fabric.calls {
    if @request is :instruct(instruction) and clears(instruction, call) and @is_by_instructor() {
      @is_done() and after.has_ended(call)
    }
  }
}

// Pins

// An instructor can pin or unpin any call, at once. Nobody else is told, and their data is left
// alone.
spec fn Turn.pinning_changes_only_the_mark(self, after: Exchange) -> Bool {
  if @request is :instruct(:set_pinned(id, is_pinned)) {
    @tells_nobody_else(after)
      and if @is_by_instructor() {
        only_set_pin(@before.fabric.calls, after.fabric.calls, id, is_pinned)
          and @keeps_settings(after)
          and @is_done() == any call in @before.fabric.calls { call.id == id }
      }
  }
}

// A new call moves no pinned call, unless the switch guarantees that it connects.
spec fn Turn.only_the_guarantee_outranks_a_pin(self, after: Exchange) -> Bool {
  if @request is :dial(_) | :instruct(:place(_, _, _)) {
    @before.has_guarantee() or pinned_calls_stayed(@before.fabric.calls, after.fabric.calls)
  }
}

// Instructors' rights

// The settings are the units' conditions, and whether rearrangement is on.
spec fn Turn.only_an_instructor_changes_settings(self, after: Exchange) -> Bool {
  @is_by_instructor() or @keeps_settings(after)
}

spec fn Turn.only_an_instructor_may_instruct(self) -> Bool {
  if @request is :instruct(_) and not @is_by_instructor() { @status is :refused(:not_instructor) }
}

// Commands that change nothing

spec fn Turn.asking_changes_nothing(self, after: Exchange) -> Bool {
  if @request is :explain(_, _) | :matrix {
    identical(after, Exchange { ..@before, clients: after.clients }) and @tells_nobody_else(after)
  }
}

// A blocked call is counted and announced. Any other refusal changes only its client's output.
spec fn Turn.a_refusal_changes_nothing(self, after: Exchange) -> Bool {
  if @status is :refused(:blocked) {
    identical(after.fabric, @before.fabric)
  } else if @status is :refused(_) {
    identical(after, Exchange { ..@before, clients: after.clients })
      and @tells_nobody_else(after)
      and every anyone: ClientId { keeps_all_but_outbox(@before, after, anyone) }
  }
}

spec fn Turn.a_held_command_does_nothing(self, after: Exchange) -> Bool {
  if @is_held() {
    identical(after.fabric, @before.fabric)
      and every anyone: ClientId { after.output(anyone) == @before.output(anyone) }
  }
}
