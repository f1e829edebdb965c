import ./shape { Shape, Unit }

const trial = Trial { dials: 2000, load: 100, seed: 7 }

fn with_middles(middles: Int) -> Fabric { Fabric(Shape { units: 6, ports_per_unit: 3, middles }) }

fn compared(switch: Fabric) -> Comparison { compare(switch, trial) }

test "with n middle units, only the switch that doesn't rearrange blocks" {
  Comparison { off, on } = compared(with_middles(3))
  expect off.dials() == 2000 and on.dials() == 2000
  expect off.blocked > 0 and off.moves == 0
  expect on.blocked == 0 and on.rearranged > 0
}

test "with 2n - 1 middle units, nothing blocks or moves, as Clos showed" {
  Comparison { off, on } = compared(with_middles(5))
  expect off.direct == 2000 and on.direct == 2000
}

test "a trial leaves out the units that aren't working, and ignores the live calls" {
  var switch = with_middles(3)
  _ = switch.connect(0, 9)
  _ = switch.set_condition(Unit { stage: :middle, number: 2 }, :failed)
  expect compared(switch) == compared(with_middles(2))
  expect compared(switch).on.blocked > 0

  for number in 0..6 {
    _ = switch.set_condition(Unit { stage: :exit, number }, :retiring)
  }

  expect compare(switch, trial) fails :too_few_ports
}

test "every dial is counted, on a switch of any size" {
  shape = Shape { units: each(1, 3), ports_per_unit: each(1, 2, 3), middles: each(1, 2) }
  short = Trial { dials: 50, load: each(1, 50, 100), seed: 0 }
  if shape.port_count() < 2 {
    expect compare(Fabric(shape), short) fails :too_few_ports
  } else {
    Comparison { off, on } = compare(Fabric(shape), short)
    expect off.dials() == 50 and on.dials() == 50
  }
}

// With one entry unit, each call needs a middle unit of its own, so blocking shows the peak.
test "at the peak, LOAD percent of the ports are in calls" {
  (load, calls) = each((1, 1), (9, 1), (10, 2), (25, 5), (29, 5), (50, 10), (99, 19), (100, 20))
  middles = max(1, calls - each(0, 1))
  switch = Fabric(Shape { units: 1, ports_per_unit: 40, middles })
  both = compare(switch, Trial { dials: 200, load, seed: 3 })
  expect (both.off.blocked > 0) == (middles < calls)
}

test "LOAD is a share of the ports that are in service" {
  var switch = Fabric(Shape { units: 2, ports_per_unit: 20, middles: 5 })
  _ = switch.set_condition(Unit { stage: each(:entry, :exit), number: 1 }, :failed)
  load = each(50, 60)
  both = compare(switch, Trial { dials: 200, load, seed: 3 })
  expect (both.off.blocked > 0) == (load == 60)
}

test "both switches get the same traffic, so they fare alike if no call can move" (seed: Int) {
  both = compare(with_middles(1), Trial { dials: 100, load: 80, seed })
  expect both.off == both.on
}

test "each seed gives its own traffic" {
  results = List.filled_by(8, seed => compare(with_middles(2), Trial { ..trial, seed }))
  expect results.all(result => results.count(other => other == result) == 1)
}

test "a trial counts every call in a chain" {
  on = compared(with_middles(3)).on
  expect on.longest_chain > 1
  expect on.rearranged < on.moves <= on.rearranged * on.longest_chain
}
