// Makes room for a blocked call, by Paull's method.
//
// Say that the call's entry unit has a free link to middle unit A, and its exit unit has one to B.
// To use A, the call that's on A at the exit unit has to move to B. That displaces any call that's
// on B at its own entry unit, which moves to A, and so on. The chain can't come back on itself. Nor
// can it reach the blocked call's entry unit, since it only gets to an entry unit by a call on A.
// So once its calls have swapped A and B, A is free at both ends.
//
// A second chain starts at the entry unit and frees B, and the shorter of the two is used,
// unless a pinned call rules it out. If pins rule out both, the other choices of A and B are tried.
part rearrange/terms, proofs/rearrange

import ./paths { Call, Ends, Side, is_free, is_open, no_link_is_shared }

pub data Move { call: Int, from: Size, to: Size }  // from one middle unit to another

// A middle unit that's now free at both ends, and the moves that it took.
pub data Room { middle: Size, moves: List<Move> }

// Which calls may be moved to make room.
pub type Movable =
  | no_calls
  | unpinned
  | unpinned_first  // Pinned calls move only if every chain holds one.
  | all_calls

// Calls, by index, that are in turn on `wanted` and on `spare`. Swapping them frees `wanted`.
data Chain { wanted: Size, spare: Size, members: List<Size> }

// The link between an entry or exit unit and a middle unit.
data Link { side: Side, unit: Size, middle: Size }

// Finds one of `middles` for a call between `ends`, and moves other calls if it must and may.
pub fn make_room(edit calls: List<Call>, middles: [Size], ends: Ends, movable: Movable) -> Room? {
  proved require no_link_is_shared(calls)
  claim no_link_is_shared(calls) and only_moved(old calls, calls, middles)
  claim if result is some(room) {
    middles.has(room.middle) and is_open(calls, ends, room.middle)
  }

  claim if result is some(room) { are_the_moves(room.moves, old calls, calls) }

  spec is_direct = any middle in middles { is_open(old calls, ends, middle) }
  spec is_possible = has_free_link(old calls, middles, :entry, ends.entry)
    and has_free_link(old calls, middles, :exit, ends.exit)
  spec may_move_any = movable is :unpinned_first | :all_calls
    or (movable is :unpinned and every call in old calls { not call.is_pinned })
  claim if result is not none { is_direct or (movable is not :no_calls and is_possible) }
  claim if is_direct or (may_move_any and is_possible) { result is not none }
  claim if is_direct or result is none { calls == old calls }
  claim if movable is :no_calls | :unpinned { pinned_calls_stayed(old calls, calls) }
  claim if movable is :unpinned | :unpinned_first and can_avoid_pins(old calls, middles, ends) {
    result is not none and pinned_calls_stayed(old calls, calls)
  }

  if paths.find_open(calls, middles, ends) is some(middle) { return Room { middle, moves: [] } }
  if movable is :no_calls { return none }

  free_at_entry = paths.free_middles(calls, middles, :entry, ends.entry)
  free_at_exit = paths.free_middles(calls, middles, :exit, ends.exit)
  chain = try choose_chain(calls, ends, free_at_entry, free_at_exit, movable)

  moves = chain.members.map(i => Move {
    call: calls[i].id,
    from: calls[i].middle,
    to: chain.opposite(calls[i].middle),
  })

  calls = swapped(calls, chain)
  Room { middle: chain.wanted, moves }
}

// Each list of free middle units has the lowest first.
fn choose_chain(
  calls: [Call],
  ends: Ends,
  free_at_entry: [Size],
  free_at_exit: [Size],
  movable: Movable,
) -> Chain? {
  proved require no_link_is_shared(calls)
  proved require every a in free_at_entry {
    is_free(calls, :entry, ends.entry, a) and not free_at_exit.has(a)
  }

  proved require every b in free_at_exit { is_free(calls, :exit, ends.exit, b) }
  claim if result is some(chain) {
    chain.makes_room(calls, ends) and chain.is_between(free_at_entry, free_at_exit)
  }

  claim if movable is :unpinned and result is some(chain) {
    chain.makes_room_without_pins(calls, ends)
  }

  claim if result is none and not free_at_entry.is_empty() and not free_at_exit.is_empty() {
    movable is :unpinned and any call in calls { call.is_pinned }
  }

  claim every other: Chain {
    if movable is not :all_calls
        and other.is_between(free_at_entry, free_at_exit)
        and other.makes_room_without_pins(calls, ends) {
      result is some(chain) and chain.makes_room_without_pins(calls, ends)
    }
  }

  if movable is not :all_calls {
    for i, a in free_at_entry {
      invariant every other: Chain {
        not (other.is_between(free_at_entry[..i], free_at_exit)
          and other.makes_room_without_pins(calls, ends))
      }

      for b in free_at_exit {
        (shorter, longer) = find_both_chains(calls, ends, a, b)
        if not shorter.holds_a_pin(calls) { return shorter }
        if not longer.holds_a_pin(calls) { return longer }
      }
    }
  }

  if movable is :unpinned { return none }
  (shorter, _) = find_both_chains(calls, ends, try free_at_entry.first(), try free_at_exit.first())
  shorter
}

// Middle unit `a` is free at the entry unit, and `b` at the exit unit. Returns the shorter chain
// first, or on a tie the one that starts at the exit unit.
fn find_both_chains(calls: [Call], ends: Ends, a: Size, b: Size) -> (Chain, Chain) {
  proved require no_link_is_shared(calls) and a != b
  proved require is_free(calls, :entry, ends.entry, a)
  proved require is_free(calls, :exit, ends.exit, b)
  claim result.0.makes_room(calls, ends) and result.0.is_between([a], [b])
  claim result.1.makes_room(calls, ends) and result.1.is_between([a], [b])
  claim every other: Chain {
    if other.is_between([a], [b]) and other.makes_room_without_pins(calls, ends) {
      result.0.makes_room_without_pins(calls, ends) or result.1.makes_room_without_pins(calls, ends)
    }
  }

  from_exit = find_chain(calls, ends, :exit, a, b)
  from_entry = find_chain(calls, ends, :entry, b, a)
  if from_entry.members.size < from_exit.members.size {
    (from_entry, from_exit)
  } else {
    (from_exit, from_entry)
  }
}

// Follows the calls that would be displaced if the end on side `start` took its link to `wanted`.
fn find_chain(calls: [Call], ends: Ends, start: Side, wanted: Size, spare: Size) -> Chain {
  proved require no_link_is_shared(calls) and wanted != spare
  proved require is_free(calls, start, ends.unit(start), spare)
  proved require is_free(calls, start.other(), ends.unit(start.other()), wanted)
  claim terminates
  claim result.wanted == wanted and result.spare == spare and result.is_on_its_middles(calls)
  claim result.is_complete(calls) and result.clears(calls, ends) and result.is_forced(calls, ends)

  // The next call in the chain is the one on `link`.
  var chain = Chain { wanted, spare, members: [] }
  var link = Link { side: start, unit: ends.unit(start), middle: wanted }
  loop {
    invariant link.middle == if link.side == start { wanted } else { spare }
    invariant chain.leads_to_a_new_call(calls, link)
    invariant chain.lacks_only_the_call_on(calls, link)
    invariant chain.runs_from_the_near_end(calls, ends, start, link)
    invariant chain.is_forced_up_to(calls, ends, start, link)

    // No call joins the chain twice, so it ends.
    invariant chain.members.all_distinct(i => i)
    decreases calls.size - chain.members.size

    next = calls.find_where(call => link.carries(call)) else return chain
    chain.members.push(next)
    proof pigeonhole_in_range(chain.members, i => i, 0, calls.size)
    side = link.side.other()
    link = Link { side, unit: calls[next].ends.unit(side), middle: chain.opposite(link.middle) }
  }
}

fn Link.carries(self, call: Call) -> Bool { call.is_on(@side, @unit, @middle) }

fn Chain.holds_a_pin(self, calls: [Call]) -> Bool { @members.any(i => calls[i].is_pinned) }

fn Chain.opposite(self, middle: Size) -> Size {
  if middle == @wanted { @spare } else { @wanted }
}

fn swapped(calls: [Call], chain: Chain) -> List<Call> {
  proved require chain.is_on_its_middles(calls)
  claim result.size == calls.size
  claim every i, call in calls {
    result[i]
      == if chain.members.has(i) {
        Call { ..call, middle: chain.opposite(call.middle) }
      } else {
        call
      }
  }

  var after = copy calls
  for member in chain.members { after[member].middle = chain.opposite(calls[member].middle) }

  after
}
