// Builds calls from (entry unit, middle unit, exit unit). Their ports don't matter here.
fn calls_on(routes: [(Size, Size, Size)]) -> List<Call> {
  List.filled_by(routes.size, id => {
    (entry, middle, exit) = routes[id]
    Call { id, from: 0, to: 0, ends: Ends { entry, exit }, middle }
  })
}

const wanted = Ends { entry: 0, exit: 0 }

// From exit unit 0, the chain is calls 0, 1 and 2. From entry unit 0, it's calls 3, 4, 5 and 6.
const two_chains: List<(Size, Size, Size)> = [
  (1, 0, 0),
  (1, 1, 1),
  (2, 0, 1),
  (0, 1, 3),
  (3, 0, 3),
  (3, 1, 4),
  (4, 0, 4),
]

test "each call in a chain displaces the next" {
  var calls = calls_on(two_chains)
  room = make_room(edit calls, [0, 1], wanted, :all_calls) else panic("no room")
  expect room.middle == 0
  expect room.moves.map(move => (move.call, move.from, move.to))
    == [(0, 0, 1), (1, 1, 0), (2, 0, 1)]
  expect calls.map(call => call.middle) == [1, 0, 1, 1, 0, 1, 0]
}

test "the shorter chain is the one that moves" {
  var calls = calls_on(two_chains[..5])
  room = make_room(edit calls, [0, 1], wanted, :all_calls) else panic("no room")
  expect room.middle == 1
  expect room.moves.map(move => move.call) == [3, 4]
}

test "nothing moves if there's a free path" {
  var calls = calls_on(two_chains)
  expect make_room(edit calls, [0, 1, 2], wanted, :all_calls) == Room { middle: 2, moves: [] }
}

test "no chain helps a unit whose links are all busy" {
  var calls = calls_on([(0, 0, 1), (0, 1, 2)])
  expect make_room(edit calls, [0, 1], wanted, :all_calls) is none
}

test "a chain runs between each end's lowest free middle unit" {
  // Entry unit 0 has free links to middle units 0 and 1, and exit unit 0 to 2 and 3.
  var calls = calls_on([(1, 0, 0), (2, 1, 0), (0, 2, 1), (0, 3, 2)])
  expect make_room(edit calls, [0, 1, 2, 3], wanted, :all_calls)
    == Room { middle: 0, moves: [Move { call: 0, from: 0, to: 2 }] }
}

test "a pin anywhere along a chain makes the other one move" {
  var calls = calls_on(two_chains)
  pinned = each(0..7)
  calls[pinned].is_pinned = true
  room =
    make_room(edit calls, [0, 1], wanted, each(:unpinned, :unpinned_first)) else panic("no room")
  expect room.moves.map(move => move.call) == if pinned < 3 { [3, 4, 5, 6] } else { [0, 1, 2] }
}

test "a pin along each chain leaves no room, unless pinned calls may move" {
  var calls = calls_on(two_chains)
  calls[each(0..3)].is_pinned = true
  calls[each(3..7)].is_pinned = true
  before = copy calls
  expect make_room(edit calls, [0, 1], wanted, :unpinned) is none and calls == before
  room =
    make_room(edit calls, [0, 1], wanted, each(:unpinned_first, :all_calls)) else panic("no room")
  expect room.moves.map(move => move.call) == [0, 1, 2]
}

test "a third chain moves if the first two hold pins, except for a call that ignores them" {
  var calls = calls_on([(1, 0, 0), (2, 1, 0), (0, 2, 1), (0, 3, 2)])
  for i in [0, 2] { calls[i].is_pinned = true }
  movable: Movable = each(:unpinned, :unpinned_first, :all_calls)
  expect make_room(edit calls, [0, 1, 2, 3], wanted, movable)
    == if movable is :all_calls {
      Room { middle: 0, moves: [Move { call: 0, from: 0, to: 2 }] }
    } else {
      Room { middle: 3, moves: [Move { call: 3, from: 3, to: 0 }] }
    }
}
