import ./shape { Shape, Unit }

const trial = Trial { dials: 2000, load: 100, seed: 7 }

fn with_middles(middles: Int) -> Fabric { Fabric(Shape { units: 6, ports_per_unit: 3, middles }) }

fn compared(switch: Fabric) -> Comparison { compare(switch, trial) else panic("no ports") }

test "with n middle units, only the switch that doesn't rearrange blocks" {
  Comparison { off, on } = compared(with_middles(3))
  expect off.dials() == 2000 and on.dials() == 2000
  expect off.blocked > 0 and off.moves == 0
  expect on.blocked == 0 and on.rearranged > 0
}

test "with 2n - 1 middle units, nothing blocks or moves, as Clos showed" {
  Comparison { off, on } = compared(with_middles(5))
  expect off.direct == 2000 and on.direct == 2000
}

test "a trial leaves out the units that aren't working, and ignores the live calls" {
  var switch = with_middles(3)
  _ = switch.connect(0, 9)
  _ = switch.set_condition(Unit { stage: :middle, number: 2 }, :failed)
  expect compared(switch) == compared(with_middles(2))
  expect compared(switch).on.blocked > 0

  for number in 0..6 {
    _ = switch.set_condition(Unit { stage: :exit, number }, :retiring)
  }

  expect compare(switch, trial) is none
}

test "every dial is counted, on a switch of any size" {
  shape = Shape { units: each(1, 3), ports_per_unit: each(1, 2, 3), middles: each(1, 2) }
  result = compare(Fabric(shape), Trial { dials: 50, load: each(1, 50, 100), seed: 0 })
  expect result.map(both => (both.off.dials(), both.on.dials()))
    == if shape.port_count() < 2 { none } else { (50, 50) }
}
