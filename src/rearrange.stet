// Makes room for a blocked call, by Paull's method.
//
// Say that the call's entry unit has a free link to middle unit A, and its exit unit has one to B.
// To use A, the call that's on A at the exit unit has to move to B. That displaces any call that's
// on B at its own entry unit, which moves to A, and so on. The chain can't come back on itself. Nor
// can it reach the blocked call's entry unit, since it only gets to an entry unit by a call on A.
// So once its calls have swapped A and B, A is free at both ends.
//
// A second chain starts at the entry unit and frees B, and the shorter of the two is used,
// unless a pinned call rules it out. If pins rule out both, the other choices of A and B are tried.
import ./paths { Call, Ends, Side, is_free, is_open, no_link_is_shared }

pub data Move { call: Int, from: Size, to: Size }  // from one middle unit to another

// A middle unit that's now free at both ends, and the moves that it took.
pub data Room { middle: Size, moves: List<Move> }

// Which calls may be moved to make room.
pub type Movable =
  | no_calls
  | unpinned
  | unpinned_first  // Pinned calls move only if every chain holds one.
  | all_calls

// Calls, by index, that are in turn on `wanted` and on `spare`. Swapping them frees `wanted`.
data Chain { wanted: Size, spare: Size, members: List<Size> }

// Whether `after` has the same calls as `before`, and any that moved ended up on one of `middles`.
pub spec fn only_moved(before: [Call], after: [Call], middles: [Size]) -> Bool {
  after.size == before.size and every i, call in before {
    after[i] == Call { ..call, middle: after[i].middle }
      and (after[i].middle == call.middle or middles.has(after[i].middle))
  }
}

// Whether each call that was pinned is still just as it was, on the same middle unit.
pub spec fn pinned_calls_stayed(before: [Call], after: [Call]) -> Bool {
  every call in before { not call.is_pinned or after.has(call) }
}

// Whether `moves` names each call whose middle unit has changed, and no other.
pub spec fn are_the_moves(moves: [Move], before: [Call], after: [Call]) -> Bool {
  after.size == before.size
    and (every i, call in before {
      after[i].middle == call.middle or moves.has(move_of(call, after[i]))
    })
    and every move in moves {
      move.from != move.to and any i, call in before { move == move_of(call, after[i]) }
    }
}

spec fn move_of(before: Call, after: Call) -> Move {
  Move { call: before.id, from: before.middle, to: after.middle }
}

// Whether an entry or exit unit has a free link to one of `middles`.
pub spec fn has_free_link(calls: [Call], middles: [Size], side: Side, unit: Int) -> Bool {
  any middle in middles { is_free(calls, side, unit, middle) }
}

// Whether some unpinned calls could make room by swapping between two of `middles`, of which each
// is free at one end. It doesn't say how to find them.
pub spec fn can_avoid_pins(calls: [Call], middles: [Size], ends: Ends) -> Bool {
  any chain: Chain {
    middles.has(chain.wanted)
      and middles.has(chain.spare)
      and chain.avoids_pins(calls, ends)
      and any side: Side {
        is_free(calls, side, ends.unit(side), chain.spare)
          and is_free(calls, side.other(), ends.unit(side.other()), chain.wanted)
      }
  }
}

// Finds one of `middles` for a call between `ends`, and moves other calls if it must and may.
pub fn make_room(edit calls: List<Call>, middles: [Size], ends: Ends, movable: Movable) -> Room? {
  proved require no_link_is_shared(calls)
  claim no_link_is_shared(calls) and only_moved(old calls, calls, middles)
  claim if result is some(room) {
    middles.has(room.middle) and is_open(calls, ends, room.middle)
  }

  claim if result is some(room) { are_the_moves(room.moves, old calls, calls) }

  spec is_direct = any middle in middles { is_open(old calls, ends, middle) }
  spec is_possible = has_free_link(old calls, middles, :entry, ends.entry)
    and has_free_link(old calls, middles, :exit, ends.exit)
  spec may_move_any = movable is :unpinned_first | :all_calls
    or (movable is :unpinned and every call in old calls { not call.is_pinned })
  claim if result is not none { is_direct or (movable is not :no_calls and is_possible) }
  claim if is_direct or (may_move_any and is_possible) { result is not none }
  claim if is_direct or result is none { calls == old calls }
  claim if movable is :no_calls | :unpinned { pinned_calls_stayed(old calls, calls) }
  claim if movable is :unpinned | :unpinned_first and can_avoid_pins(old calls, middles, ends) {
    result is not none and pinned_calls_stayed(old calls, calls)
  }

  if paths.find_open(calls, middles, ends) is some(middle) { return Room { middle, moves: [] } }
  if movable is :no_calls { return none }

  at_entry = paths.free_middles(calls, middles, :entry, ends.entry)
  at_exit = paths.free_middles(calls, middles, :exit, ends.exit)
  chain = try choose_chain(calls, ends, at_entry, at_exit, movable)

  moves = chain.members.map(i => Move {
    call: calls[i].id,
    from: calls[i].middle,
    to: chain.opposite(calls[i].middle),
  })

  calls = swapped(calls, chain)
  Room { middle: chain.wanted, moves }
}

// `at_entry` and `at_exit` are the middle units that are free at each end, lowest first.
fn choose_chain(
  calls: [Call],
  ends: Ends,
  at_entry: [Size],
  at_exit: [Size],
  movable: Movable,
) -> Chain? {
  proved require no_link_is_shared(calls)
  proved require every a in at_entry {
    is_free(calls, :entry, ends.entry, a) and not at_exit.has(a)
  }

  proved require every b in at_exit { is_free(calls, :exit, ends.exit, b) }
  claim if result is some(chain) {
    chain.makes_room(calls, ends) and chain.is_between(at_entry, at_exit)
  }

  claim if movable is :unpinned and result is some(chain) { chain.avoids_pins(calls, ends) }
  claim if result is none and not at_entry.is_empty() and not at_exit.is_empty() {
    movable is :unpinned and any call in calls { call.is_pinned }
  }

  claim every other: Chain {
    if movable is not :all_calls
        and other.is_between(at_entry, at_exit)
        and other.avoids_pins(calls, ends) {
      result is some(chain) and chain.avoids_pins(calls, ends)
    }
  }

  if movable is not :all_calls {
    for i, a in at_entry {
      invariant every other: Chain {
        not (other.is_between(at_entry[..i], at_exit) and other.avoids_pins(calls, ends))
      }

      for j, b in at_exit {
        invariant every other: Chain {
          not (other.is_between([a], at_exit[..j]) and other.avoids_pins(calls, ends))
        }

        (shorter, longer) = find_both_chains(calls, ends, a, b)
        if not shorter.holds_a_pin(calls) { return shorter }
        if not longer.holds_a_pin(calls) { return longer }
      }
    }
  }

  if movable is :unpinned { return none }
  (shorter, _) = find_both_chains(calls, ends, try at_entry.first(), try at_exit.first())
  shorter
}

// Returns the shorter chain first, or on a tie the one that starts at the exit unit.
fn find_both_chains(calls: [Call], ends: Ends, at_entry: Size, at_exit: Size) -> (Chain, Chain) {
  proved require no_link_is_shared(calls) and at_entry != at_exit
  proved require is_free(calls, :entry, ends.entry, at_entry)
  proved require is_free(calls, :exit, ends.exit, at_exit)
  claim result.0.makes_room(calls, ends) and result.0.is_between([at_entry], [at_exit])
  claim result.1.makes_room(calls, ends) and result.1.is_between([at_entry], [at_exit])
  claim every other: Chain {
    if other.is_between([at_entry], [at_exit]) and other.avoids_pins(calls, ends) {
      result.0.avoids_pins(calls, ends) or result.1.avoids_pins(calls, ends)
    }
  }

  from_exit = find_chain(calls, ends, :exit, at_entry, at_exit)
  from_entry = find_chain(calls, ends, :entry, at_exit, at_entry)
  if from_entry.members.size < from_exit.members.size {
    (from_entry, from_exit)
  } else {
    (from_exit, from_entry)
  }
}

fn Chain.holds_a_pin(self, calls: [Call]) -> Bool { @members.any(i => calls[i].is_pinned) }

fn Chain.opposite(self, middle: Size) -> Size {
  if middle == @wanted { @spare } else { @wanted }
}

// Whether `b` is on the link that `a` would need on this side, if it swapped middle units.
spec fn Chain.displaces(self, a: Call, b: Call, side: Side) -> Bool {
  b.middle == @opposite(a.middle) and a.ends.unit(side) == b.ends.unit(side)
}

spec fn Chain.is_on_its_middles(self, calls: [Call]) -> Bool {
  every i in @members {
    i < calls.size and (calls[i].middle == @wanted or calls[i].middle == @spare)
  }
}

// Whether the chain takes in every call that one of its own would displace.
spec fn Chain.is_complete(self, calls: [Call]) -> Bool {
  every i, a in calls {
    every j, b in calls {
      if @members.has(i) and (@displaces(a, b, :entry) or @displaces(a, b, :exit)) {
        @members.has(j)
      }
    }
  }
}

// Whether swapping the chain takes every call at these ends off `wanted`, and puts none on it.
spec fn Chain.clears(self, calls: [Call], ends: Ends) -> Bool {
  every i, call in calls {
    if call.ends.entry == ends.entry or call.ends.exit == ends.exit {
      if @members.has(i) { call.middle == @wanted } else { call.middle != @wanted }
    }
  }
}

spec fn Chain.makes_room(self, calls: [Call], ends: Ends) -> Bool {
  @is_on_its_middles(calls) and @is_complete(calls) and @clears(calls, ends)
}

spec fn Chain.avoids_pins(self, calls: [Call], ends: Ends) -> Bool {
  @makes_room(calls, ends) and every i in @members { not calls[i].is_pinned }
}

spec fn Chain.is_between(self, these: [Size], those: [Size]) -> Bool {
  (these.has(@wanted) and those.has(@spare)) or (those.has(@wanted) and these.has(@spare))
}

// Whether every way to make room by the same swap has to move all of this chain's calls.
spec fn Chain.is_forced(self, calls: [Call], ends: Ends) -> Bool {
  every other: Chain {
    if other.wanted == @wanted and other.spare == @spare and other.makes_room(calls, ends) {
      every i in @members { other.members.has(i) }
    }
  }
}

// Follows the calls that would be displaced if the end on side `start` took its link to `wanted`.
fn find_chain(calls: [Call], ends: Ends, start: Side, wanted: Size, spare: Size) -> Chain {
  proved require no_link_is_shared(calls) and wanted != spare
  proved require is_free(calls, start, ends.unit(start), spare)
  proved require is_free(calls, start.other(), ends.unit(start.other()), wanted)
  claim terminates
  claim result.wanted == wanted and result.spare == spare and result.is_on_its_middles(calls)
  claim result.is_complete(calls) and result.clears(calls, ends) and result.is_forced(calls, ends)

  // The next call in the chain is the one on the link between `unit` and `middle`.
  var chain = Chain { wanted, spare, members: [] }
  var side = start, unit = ends.unit(start), middle = wanted
  loop {
    invariant middle == if side == start { wanted } else { spare }

    // The next call is a new one, and the one that displaces it is in the chain already.
    invariant every i, call in calls {
      if call.ends.unit(side) == unit {
        (call.middle != middle or not chain.members.has(i))
          and (call.middle != chain.opposite(middle) or chain.members.has(i))
      }
    }

    // Only the next call is displaced by the chain and still missing from it.
    invariant every i, a in calls {
      every j, b in calls {
        if chain.members.has(i)
            and (chain.displaces(a, b, :entry) or chain.displaces(a, b, :exit)) {
          chain.members.has(j)
            or (b.is_on(side, unit, middle)
              and a.ends.unit(side) == unit
              and a.ends.unit(side.other()) != b.ends.unit(side.other()))
        }
      }
    }

    // The chain begins at the near end, and never reaches the far one.
    invariant every i, call in calls {
      if call.is_on(start, ends.unit(start), wanted) {
        chain.members.has(i) or call.is_on(side, unit, middle)
      }
    }

    invariant side == start or unit != ends.unit(side)
    invariant every i in chain.members {
      calls[i].ends.unit(start.other()) != ends.unit(start.other())
    }

    // Each call has to move, because it's in the new call's way or an earlier one displaces it.
    invariant chain.is_forced(calls, ends)
    invariant (side == start and unit == ends.unit(start))
      or any i in chain.members { calls[i].is_on(side, unit, chain.opposite(middle)) }

    // No call joins the chain twice, so it ends.
    invariant chain.members.all_distinct(i => i)
    decreases calls.size - chain.members.size

    next = calls.find_where(call => call.is_on(side, unit, middle)) else return chain
    chain.members.push(next)
    proof pigeonhole_in_range(chain.members, i => i, 0, calls.size)
    side = side.other()
    unit = calls[next].ends.unit(side)
    middle = chain.opposite(middle)
  }
}

fn swapped(calls: [Call], chain: Chain) -> List<Call> {
  proved require chain.is_on_its_middles(calls)
  claim result.size == calls.size
  claim every i, call in calls {
    result[i]
      == if chain.members.has(i) {
        Call { ..call, middle: chain.opposite(call.middle) }
      } else {
        call
      }
  }

  var after = copy calls
  for member in chain.members { after[member].middle = chain.opposite(calls[member].middle) }

  after
}
