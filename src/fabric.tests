// Ports 0 and 1 are on unit 0, 2 and 3 on unit 1, and so on.
const small = Shape { units: 4, ports_per_unit: 2, middles: 2 }

test "a call takes the first middle unit that's free at both ends" {
  var fabric = Fabric(small)
  expect fabric.connect(0, 2).middle == 0
  expect fabric.connect(1, 4).middle == 1  // Entry unit 0's link to middle unit 0 is taken.
  expect fabric.connect(6, 3).middle == 1  // So is exit unit 1's.
  expect fabric.connect(5, 7).middle == 0
}

test "a port is in one call at a time" {
  var fabric = Fabric(small)
  call = fabric.connect(0, 2)
  expect fabric.connect(4, 4) fails :own_port
  expect fabric.connect(each(0, 2), 4) fails :in_call
  expect fabric.connect(4, each(0, 2)) fails :busy
  fabric.release(call.id)
  expect fabric.connect(2, 0).id != call.id
}

test "a call is blocked if its ends have no free middle unit in common" {
  var fabric = Fabric(Shape { ..small, middles: 1 })
  _ = fabric.connect(0, 2)
  expect fabric.connect(1, 4) fails :blocked
  expect fabric.connect(4, 3) fails :blocked
  expect fabric.connect(3, 1).middle == 0
}
