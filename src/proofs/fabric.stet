// Why a switch with enough middle units never runs out of links, and why a forecast is right.
part of fabric

spec fn port_on(call: Call, side: Side) -> Int {
  if side == :entry { call.from } else { call.to }
}

// The port whose call is on this link, or -1 if the link is free.
spec fn port_using(calls: [Call], side: Side, unit: Size, middle: Size) -> Int {
  if calls.first_where(call => call.is_on(side, unit, middle)) is some(call) {
    port_on(call, side)
  } else {
    -1
  }
}

// Each busy link of a unit is used by a different one of its ports. So if one port uses none of its
// links to `middles`, and there are as many of those as it has ports, one of them is free.
proof fn unit_has_a_spare_link(fabric: Fabric, middles: [Size], side: Side, port: Size) {
  require middles.all_distinct(middle => middle), middles.size >= fabric.shape.ports_per_unit
  require every call in fabric.calls { port_on(call, side) != port or not middles.has(call.middle) }
  claim has_free_link(fabric.calls, middles, side, fabric.shape.unit_of(port))

  calls = fabric.calls
  unit = fabric.shape.unit_of(port)
  first = unit * fabric.shape.ports_per_unit
  end = first + fabric.shape.ports_per_unit
  if not has_free_link(calls, middles, side, unit) {
    prove every middle in middles {
      first <= port_using(calls, side, unit, middle) < end
        and port_using(calls, side, unit, middle) != port
    }

    pigeonhole_in_range(middles, middle => port_using(calls, side, unit, middle), first, end)
  }
}

proof fn same_working_middles(a: Fabric, b: Fabric) {
  require a.shape == b.shape
  require every middle in 0..a.shape.middles {
    a.is_working(:middle, middle) == b.is_working(:middle, middle)
  }

  claim a.working_middles() == b.working_middles()

  // The prover takes seconds to find this step by itself.
  filter_same(
    range_list(0, a.shape.middles),
    middle => a.is_working(:middle, middle),
    middle => b.is_working(:middle, middle),
  )
}

// A forecast comes true, for a dial and for a practice call. Nothing calls this.
pub fn forecast_comes_true(take switch: Fabric, from: Size, to: Size, is_practice: Bool) -> Bool {
  require switch.shape.has_port(from) and switch.shape.has_port(to)
  claim result

  forecast = switch.forecast(from, to) catch foreseen {
    _ = switch.connect(from, to, is_practice) catch refusal {
      return refusal == foreseen and refusal is not :blocked
    }

    return false
  }

  Connected { call, moves } = switch.connect(from, to, is_practice) catch refusal {
    return refusal is :blocked and forecast.outcome is :blocked(_)
  }

  forecast.ends == call.ends and forecast.outcome == :fits(Room { middle: call.middle, moves })
}
