// Finds paths through the middle stage.
//
// Each entry unit and each exit unit has one link to each middle unit. A call takes two links: one
// from its entry unit to its middle unit, and one from there to its exit unit. The list of calls is
// the only record of which links are busy, so there's no second table to keep in step with it.

import ./shape { Unit }

pub type Side = entry | exit

// An entry unit and an exit unit that a call has to join.
pub data Ends { entry: Size, exit: Size }

// An instructor places a practice call, and nobody is on its ports. It's routed like any other.
// A pinned call is one that an instructor has marked as not to be moved for new calls.
pub data Call {
  id: Int,
  from: Size,
  to: Size,
  ends: Ends,
  middle: Size,
  is_practice: Bool = false,
  is_pinned: Bool = false,
}

pub fn Side.other(self) -> Side {
  match self {
    :entry => :exit
    :exit => :entry
  }
}

pub fn Ends.unit(self, side: Side) -> Size {
  match side {
    :entry => @entry
    :exit => @exit
  }
}

pub fn Ends.meets(self, other: Ends) -> Bool { @entry == other.entry or @exit == other.exit }

// Whether the call is on the link between this entry or exit unit and this middle unit.
pub fn Call.is_on(self, side: Side, unit: Size, middle: Size) -> Bool {
  @middle == middle and @ends.unit(side) == unit
}

pub fn Call.crosses(self, unit: Unit) -> Bool {
  claim result
    == (unit == Unit { stage: :entry, number: @ends.entry }
      or unit == Unit { stage: :middle, number: @middle }
      or unit == Unit { stage: :exit, number: @ends.exit })

  unit.number == match unit.stage {
    :entry => @ends.entry
    :middle => @middle
    :exit => @ends.exit
  }
}

pub fn Call.has_port(self, port: Int) -> Bool { @from == port or @to == port }

pub fn Call.far_port(self, port: Int) -> Size {
  require @has_port(port)

  if port == @from { @to } else { @from }
}

pub spec fn share_a_link(a: Call, b: Call) -> Bool {
  a.middle == b.middle and (a.ends.entry == b.ends.entry or a.ends.exit == b.ends.exit)
}

pub spec fn no_link_is_shared(calls: [Call]) -> Bool {
  every i, a in calls {
    every j, b in calls { i == j or not share_a_link(a, b) }
  }
}

// Whether no call is on the link between an entry or exit unit and a middle unit.
pub spec fn is_free(calls: [Call], side: Side, unit: Int, middle: Int) -> Bool {
  every call in calls { call.middle != middle or call.ends.unit(side) != unit }
}

// Whether a call could go through this middle unit, with no other call moved.
pub spec fn is_open(calls: [Call], ends: Ends, middle: Int) -> Bool {
  is_free(calls, :entry, ends.entry, middle) and is_free(calls, :exit, ends.exit, middle)
}

// Returns those of `middles` to which an entry or exit unit has a free link.
pub fn free_middles(calls: [Call], middles: [Size], side: Side, unit: Size) -> List<Size> {
  claim every middle in result { middles.has(middle) and is_free(calls, side, unit, middle) }
  claim every middle in middles {
    if is_free(calls, side, unit, middle) { result.has(middle) }
  }

  busy = calls.filter(call => call.ends.unit(side) == unit)
  middles.filter(middle => not busy.any(call => call.middle == middle))
}

// Returns the first of `middles` that has a free link to both ends.
pub fn find_open(calls: [Call], middles: [Size], ends: Ends) -> Size? {
  claim if result is some(middle) { middles.has(middle) and is_open(calls, ends, middle) }
  claim if result is none {
    every middle in middles { not is_open(calls, ends, middle) }
  }

  at_entry = free_middles(calls, middles, :entry, ends.entry)
  at_exit = free_middles(calls, middles, :exit, ends.exit)
  at_entry.first_where(middle => at_exit.has(middle))
}
