// The terms in which the claims about moves and chains are written. None of this runs.
part of rearrange

// Whether `after` has the same calls as `before`, and any that moved ended up on one of `middles`.
pub spec fn only_moved(before: [Call], after: [Call], middles: [Size]) -> Bool {
  after.size == before.size and every i, call in before {
    after[i] == Call { ..call, middle: after[i].middle }
      and (after[i].middle == call.middle or middles.has(after[i].middle))
  }
}

// Whether each call that was pinned is still just as it was, on the same middle unit.
pub spec fn pinned_calls_stayed(before: [Call], after: [Call]) -> Bool {
  every call in before { not call.is_pinned or after.has(call) }
}

// Whether `moves` names each call whose middle unit has changed, and no other.
pub spec fn are_the_moves(moves: [Move], before: [Call], after: [Call]) -> Bool {
  after.size == before.size
    and (every i, call in before {
      after[i].middle == call.middle or moves.has(move_of(call, after[i]))
    })
    and every move in moves {
      move.from != move.to and any i, call in before { move == move_of(call, after[i]) }
    }
}

spec fn move_of(before: Call, after: Call) -> Move {
  Move { call: before.id, from: before.middle, to: after.middle }
}

// Whether an entry or exit unit has a free link to one of `middles`.
pub spec fn has_free_link(calls: [Call], middles: [Size], side: Side, unit: Int) -> Bool {
  any middle in middles { is_free(calls, side, unit, middle) }
}

// Whether some unpinned calls could make room by swapping between two of `middles`, of which each
// is free at one end. It doesn't say how to find them.
pub spec fn can_avoid_pins(calls: [Call], middles: [Size], ends: Ends) -> Bool {
  any chain: Chain {
    middles.has(chain.wanted)
      and middles.has(chain.spare)
      and chain.makes_room_without_pins(calls, ends)
      and any side: Side {
        is_free(calls, side, ends.unit(side), chain.spare)
          and is_free(calls, side.other(), ends.unit(side.other()), chain.wanted)
      }
  }
}

// Whether `b` is on the link that `a` would need on this side, if it swapped middle units.
spec fn Chain.displaces(self, a: Call, b: Call, side: Side) -> Bool {
  b.middle == @opposite(a.middle) and a.ends.unit(side) == b.ends.unit(side)
}

spec fn Chain.is_on_its_middles(self, calls: [Call]) -> Bool {
  every i in @members {
    i < calls.size and (calls[i].middle == @wanted or calls[i].middle == @spare)
  }
}

// Whether the chain takes in every call that one of its own would displace.
spec fn Chain.is_complete(self, calls: [Call]) -> Bool {
  every i, a in calls {
    every j, b in calls {
      if @members.has(i) and (@displaces(a, b, :entry) or @displaces(a, b, :exit)) {
        @members.has(j)
      }
    }
  }
}

// Whether swapping the chain takes every call at these ends off `wanted`, and puts none on it.
spec fn Chain.clears(self, calls: [Call], ends: Ends) -> Bool {
  every i, call in calls {
    if call.ends.entry == ends.entry or call.ends.exit == ends.exit {
      if @members.has(i) { call.middle == @wanted } else { call.middle != @wanted }
    }
  }
}

spec fn Chain.makes_room(self, calls: [Call], ends: Ends) -> Bool {
  @is_on_its_middles(calls) and @is_complete(calls) and @clears(calls, ends)
}

spec fn Chain.makes_room_without_pins(self, calls: [Call], ends: Ends) -> Bool {
  @makes_room(calls, ends) and every i in @members { not calls[i].is_pinned }
}

spec fn Chain.is_between(self, these: [Size], those: [Size]) -> Bool {
  (these.has(@wanted) and those.has(@spare)) or (those.has(@wanted) and these.has(@spare))
}

// Whether every way to make room by the same swap has to move all of this chain's calls.
spec fn Chain.is_forced(self, calls: [Call], ends: Ends) -> Bool {
  every other: Chain {
    if other.wanted == @wanted and other.spare == @spare and other.makes_room(calls, ends) {
      every i in @members { other.members.has(i) }
    }
  }
}
