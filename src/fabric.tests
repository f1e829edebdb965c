// Ports 0 and 1 are on unit 0, 2 and 3 on unit 1, and so on.
const small = Shape { units: 4, ports_per_unit: 2, middles: 2 }

test "a call takes the first middle unit that's free at both ends" {
  var fabric = Fabric(small)
  expect fabric.connect(0, 2).call.middle == 0
  expect fabric.connect(1, 4).call.middle == 1  // Entry unit 0's link to middle unit 0 is taken.
  expect fabric.connect(6, 3).call.middle == 1  // So is exit unit 1's.
  expect fabric.connect(5, 7).call.middle == 0
}

test "a port is in one call at a time" {
  var fabric = Fabric(small)
  call = fabric.connect(0, 2).call
  expect fabric.connect(4, 4) fails :own_port
  expect fabric.connect(each(0, 2), 4) fails :in_call
  expect fabric.connect(4, each(0, 2)) fails :busy
  _ = fabric.release(call.id)
  expect fabric.connect(2, 0).call.id != call.id
}

test "a call is blocked if its ends have no free middle unit in common" {
  var fabric = Fabric(Shape { ..small, middles: 1 })
  _ = fabric.connect(0, 2)
  expect fabric.connect(1, 4) fails :blocked
  expect fabric.connect(4, 3) fails :blocked
  expect fabric.connect(3, 1).call.middle == 0
}

// Entry unit 0 is left with only middle unit 1 free, and exit unit 1 with only middle unit 0.
fn blocked_from_1_to_3() -> Fabric {
  var fabric = Fabric(small)
  _ = fabric.connect(0, 4)
  holder = fabric.connect(7, 1).call
  _ = fabric.connect(6, 2)
  _ = fabric.release(holder.id)
  fabric
}

test "a blocked call gets through by moving another, if rearrangement is on" {
  var fabric = blocked_from_1_to_3()
  _ = fabric.set_rearranging(false)
  expect fabric.connect(1, 3) fails :blocked

  _ = fabric.set_rearranging(true)
  connected = fabric.connect(1, 3)
  expect connected.moves == [Move { call: 3, from: 1, to: 0 }]
  expect connected.call.middle == 1
}

fn middle(number: Int) -> Unit { Unit { stage: :middle, number } }

test "a retiring unit keeps a call until there's room for it elsewhere" {
  var fabric = Fabric(small)
  _ = fabric.connect(0, 2)
  _ = fabric.connect(1, 4)
  _ = fabric.connect(6, 7)
  expect fabric.set_condition(middle(0), :retiring).moves == [Move { call: 3, from: 0, to: 1 }]
  expect fabric.calls.map(call => call.middle) == [0, 1, 1]
  expect fabric.release(2) == [Move { call: 1, from: 0, to: 1 }]
  expect fabric.connect(1, 4) fails :blocked
  expect fabric.set_condition(middle(0), :working).moves == []
  expect fabric.connect(1, 4).call.middle == 0
}

test "when there's room for one of two waiting calls, the older one leaves" {
  var fabric = Fabric(Shape { ..small, middles: 3 })
  _ = fabric.set_rearranging(each(false, true))
  _ = fabric.connect(0, 2)
  _ = fabric.connect(1, 4)
  for number in [2, 1, 0] { _ = fabric.set_condition(middle(number), :retiring) }
  expect fabric.set_condition(middle(2), :working).moves == [Move { call: 1, from: 0, to: 2 }]
}

// Adds a third middle unit, and has call 4 on it need a chain to leave it.
fn needs_a_chain_to_leave_middle_2() -> Fabric {
  var fabric = Fabric(Shape { ..small, middles: 3 })
  _ = fabric.connect(0, 4)
  _ = fabric.connect(7, 1)
  _ = fabric.connect(6, 2)
  _ = fabric.release(2)
  expect fabric.connect(1, 3).call.middle == 2
  fabric
}

test "a retirement moves other calls only once rearrangement is on" {
  var fabric = needs_a_chain_to_leave_middle_2()
  _ = fabric.set_rearranging(false)
  expect fabric.set_condition(middle(2), :retiring).moves == []
  expect fabric.set_rearranging(true)
    == [Move { call: 3, from: 1, to: 0 }, Move { call: 4, from: 2, to: 1 }]
}

test "a retiring entry or exit unit takes no new calls, in its own direction" {
  var fabric = Fabric(small)
  _ = fabric.connect(0, 4)
  _ = fabric.set_condition(Unit { stage: :entry, number: 0 }, :retiring)
  _ = fabric.set_condition(Unit { stage: :exit, number: 1 }, :retiring)
  expect fabric.connect(1, 6) fails :out_of_service
  expect fabric.connect(6, 2) fails :out_of_service
  _ = fabric.connect(2, 1)
  expect fabric.calls.size == 2
}

test "a failure drops a call only if it can't be moved" {
  var fabric = needs_a_chain_to_leave_middle_2()
  is_on = each(false, true)
  _ = fabric.set_rearranging(is_on)
  fallout = fabric.set_condition(middle(2), :failed)
  expect fallout.dropped.map(call => call.id) == if is_on { [] } else { [4] }
  expect fabric.calls.map(call => call.middle) == if is_on { [0, 0, 1] } else { [0, 1] }
}

test "a failed exit unit drops its calls, whose links then go to a retiring unit's calls" {
  var fabric = Fabric(small)
  _ = fabric.connect(0, 2)
  _ = fabric.connect(1, 4)
  _ = fabric.set_condition(middle(1), :retiring)
  fallout = fabric.set_condition(Unit { stage: :exit, number: 1 }, :failed)
  expect fallout.dropped.map(call => call.id) == [1]
  expect fallout.moves == [Move { call: 2, from: 1, to: 0 }]
}
