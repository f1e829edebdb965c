// Makes room for a blocked call, by Paull's method.
//
// Say that the call's entry unit has a free link to middle unit A, and its exit unit has one to B.
// To use A, the call that's on A at the exit unit has to move to B. That displaces any call that's
// on B at its own entry unit, which moves to A, and so on. The chain can't come back on itself. Nor
// can it reach the blocked call's entry unit, since it only gets to an entry unit by a call on A.
// So once its calls have swapped A and B, A is free at both ends.
//
// A second chain starts at the entry unit and frees B, and the shorter of the two is used.
import ./paths { Call, Ends, Side, is_free, is_open, no_link_is_shared }

pub data Move { call: Int, from: Size, to: Size }  // from one middle unit to another

// A middle unit that's now free at both ends, and the moves that it took.
pub data Room { middle: Size, moves: List<Move> }

// Calls, by index, that are in turn on `wanted` and on `spare`. Swapping them frees `wanted`.
data Chain { wanted: Size, spare: Size, members: List<Size> }

// Whether `after` has the same calls as `before`, and any that moved went between two of `middles`.
pub spec fn only_moved(before: [Call], after: [Call], middles: [Size]) -> Bool {
  after.size == before.size and every i, call in before {
    after[i] == Call { ..call, middle: after[i].middle }
      and (after[i].middle == call.middle
        or (middles.has(call.middle) and middles.has(after[i].middle)))
  }
}

// Whether an entry or exit unit has a free link to one of `middles`.
pub spec fn has_free_link(calls: [Call], middles: [Size], side: Side, unit: Int) -> Bool {
  any middle in middles { is_free(calls, side, unit, middle) }
}

// Finds one of `middles` for a call between `ends`, and moves other calls if it must and may.
pub fn make_room(edit calls: List<Call>, middles: [Size], ends: Ends, may_move: Bool) -> Room? {
  proved require no_link_is_shared(calls)
  claim no_link_is_shared(calls) and only_moved(old calls, calls, middles)
  claim if result is some(room) {
    middles.has(room.middle) and is_open(calls, ends, room.middle)
  }

  spec is_direct = any middle in middles { is_open(old calls, ends, middle) }
  spec is_possible = has_free_link(old calls, middles, :entry, ends.entry)
    and has_free_link(old calls, middles, :exit, ends.exit)
  claim (result is not none) == (is_direct or (may_move and is_possible))
  claim if is_direct or result is none { calls == old calls }

  if paths.find_open(calls, middles, ends) is some(middle) { return Room { middle, moves: [] } }
  if not may_move { return none }

  at_entry = try paths.free_middles(calls, middles, :entry, ends.entry).first()
  at_exit = try paths.free_middles(calls, middles, :exit, ends.exit).first()
  from_exit = find_chain(calls, ends, :exit, at_entry, at_exit)
  from_entry = find_chain(calls, ends, :entry, at_exit, at_entry)
  chain = if from_entry.members.size < from_exit.members.size { from_entry } else { from_exit }

  moves = chain.members.map(i => Move {
    call: calls[i].id,
    from: calls[i].middle,
    to: chain.opposite(calls[i].middle),
  })

  calls = swapped(calls, chain)
  Room { middle: chain.wanted, moves }
}

fn Chain.opposite(self, middle: Size) -> Size {
  if middle == @wanted { @spare } else { @wanted }
}

// Follows the calls that would be displaced if the end on side `start` took its link to `wanted`.
fn find_chain(calls: [Call], ends: Ends, start: Side, wanted: Size, spare: Size) -> Chain {
  var chain = Chain { wanted, spare, members: [] }
  var side = start, unit = ends.unit(start), middle = wanted
  while calls.find_where(call => call.middle == middle and call.ends.unit(side) == unit)
      is some(i) {
    chain.members.push(i)
    side = side.other()
    unit = calls[i].ends.unit(side)
    middle = chain.opposite(middle)
  }

  chain
}

fn swapped(calls: [Call], chain: Chain) -> List<Call> {
  var after = copy calls
  for i in chain.members { after[i].middle = chain.opposite(calls[i].middle) }
  after
}
