// The switch itself: the calls that it carries, and the paths that they take.
part proofs/fabric

import ./paths { Call, Ends, Side, is_open, no_link_is_shared }
import ./rearrange {
  Movable, Move, Room, are_the_moves, can_avoid_pins, has_free_link, only_moved,
  pinned_calls_stayed,
}
import ./refusal { Refusal }
import ./shape { Shape, Stage, Unit }

// A retiring unit takes no new calls, and keeps its old ones until they end or can be moved.
pub type Condition = working | retiring | failed

pub type Fabric {
  pub readonly shape: Shape,
  pub readonly calls: List<Call> = [],  // oldest first
  pub readonly rearranges: Bool = true,
  conditions: Map<Unit, Condition> = Map(),  // A unit that isn't here is working.
  next_id: Int = 1,
}
  // No internal link carries two calls.
  claim no_link_is_shared(@calls)
  // No port is in two calls, and no two calls have the same id.
  claim every i, a in @calls {
    every j, b in @calls {
      i == j or (a.id != b.id and not a.has_port(b.from) and not a.has_port(b.to))
    }
  }
  // A call joins two different ports, through those ports' own units.
  claim every call in @calls {
    call.from != call.to and call.ends == ends_of(@shape, call.from, call.to) and call.id < @next_id
  }
  // No call crosses a failed unit.
  claim every call in @calls {
    call.middle < @shape.middles and not crosses_a_failure(@conditions, call)
  }

spec fn crosses_a_failure(conditions: Map<Unit, Condition>, call: Call) -> Bool {
  conditions.get(Unit { stage: :entry, number: call.ends.entry }) == :failed
    or conditions.get(Unit { stage: :middle, number: call.middle }) == :failed
    or conditions.get(Unit { stage: :exit, number: call.ends.exit }) == :failed
}

// A new call, and the calls that were moved to fit it.
pub data Connected { call: Call, moves: List<Move> }

// What a call between two idle ports would do.
pub data Forecast {
  ends: Ends,
  free_at_entry: List<Size>,  // the working middle units to which the entry unit has a free link
  free_at_exit: List<Size>,
  outcome: Outcome,
}

pub type Outcome = fits(Room) | blocked(Obstacle)
pub type Obstacle = entry_full | exit_full | rearrange_off | pinned

// What a change in a unit's condition did to the calls.
pub data Fallout { moves: List<Move>, dropped: List<Call> = [] }

pub fn Fabric.new(shape: Shape) -> Fabric { Fabric { shape } }

// Returns a switch with the same units in the same conditions, and no calls.
pub fn Fabric.empty_copy(self, rearranges: Bool) -> Fabric {
  Fabric { shape: @shape, conditions: @conditions, rearranges }
}

// Whether two switches agree in all that an instructor controls.
pub spec fn Fabric.is_set_like(self, other: Fabric) -> Bool {
  @shape == other.shape
    and @rearranges == other.rearranges
    and identical(@conditions, other.conditions)
}

fn ends_of(shape: Shape, from: Size, to: Size) -> Ends {
  claim result.entry == from / shape.ports_per_unit and result.exit == to / shape.ports_per_unit

  Ends { entry: shape.unit_of(from), exit: shape.unit_of(to) }
}

pub fn Fabric.call_at(self, port: Int) -> Call? { @calls.first_where(call => call.has_port(port)) }

pub fn Fabric.calls_through(self, unit: Unit) -> Int { @calls.count(call => call.crosses(unit)) }

pub fn Fabric.is_idle(self, port: Int) -> Bool {
  claim result == every call in @calls { call.from != port and call.to != port }

  not @calls.any(call => call.has_port(port))
}

pub fn Fabric.condition(self, unit: Unit) -> Condition { @conditions.get(unit) else :working }

fn Fabric.is_working(self, stage: Stage, number: Int) -> Bool {
  @condition(Unit { stage, number }) is :working
}

// Whether the entry and exit units that a call between these ports would need are working.
pub fn Fabric.is_in_service(self, from: Size, to: Size) -> Bool {
  @is_working(:entry, @shape.unit_of(from)) and @is_working(:exit, @shape.unit_of(to))
}

pub fn Fabric.working_middles(self) -> List<Size> {
  claim result == range_list(0, @shape.middles).filter(middle => @is_working(:middle, middle))
  claim result.all_distinct(middle => middle)
  claim every middle in result { middle < @shape.middles and @is_working(:middle, middle) }
  claim every middle in 0..@shape.middles {
    if @is_working(:middle, middle) { result.has(middle) }
  }

  all: List<Size> = List.filled_by(@shape.middles, middle => middle)

  // The prover takes seconds to find this step by itself.
  prove all == range_list(0, @shape.middles)
  all.filter(middle => @is_working(:middle, middle))
}

// Whether the switch meets Slepian and Duguid's condition for never blocking.
pub fn Fabric.is_nonblocking(self) -> Bool {
  spec working = range_list(0, @shape.middles)
    .filter(number => { @condition(Unit { stage: :middle, number }) is :working })
  claim result == (@rearranges and working.size >= @shape.ports_per_unit)

  @rearranges and @working_middles().size >= @shape.ports_per_unit
}

// Sets up a call between two ports.
pub fn Fabric.connect(edit self, from: Size, to: Size, is_practice: Bool = false) -> Connected
    fails Refusal {
  require @shape.has_port(from) and @shape.has_port(to)
  claim terminates
  claim never panics except [out_of_call_ids]
  claim if fails { identical(self, old self) }
  claim identical(self, Fabric { ..old self, calls: @calls, next_id: @next_id })

  // The new call is the one that was asked for, and the others change nothing but their middle
  // units.
  claim if succeeds {
    @calls.last() == result.call
      and result.call.from == from
      and result.call.to == to
      and result.call.is_practice == is_practice
      and not result.call.is_pinned
      and only_moved(old @calls, @calls[..@calls.size - 1], @working_middles())
  }

  // The moves that it reports are the ones that it made.
  claim if succeeds {
    are_the_moves(result.moves, old @calls, @calls[..@calls.size - 1])
  }

  // It crosses only working units.
  claim if succeeds {
    @is_in_service(from, to) and @is_working(:middle, result.call.middle)
  }

  spec are_idle = from != to
    and (old self).is_idle(from)
    and (old self).is_idle(to)
    and (old self).is_in_service(from, to)
  spec has_free_path = any middle in (old self).working_middles() {
    is_open(old @calls, ends_of(old @shape, from, to), middle)
  }

  // Two idle ports always connect, given rearrangement and enough working middle units.
  claim if are_idle and @is_nonblocking() { succeeds }

  // Only that promise can move a pinned call.
  claim @is_nonblocking() or pinned_calls_stayed(old @calls, @calls)

  // Pins neither block it nor move, if any one chain of unpinned calls would make room.
  claim if are_idle
      and @rearranges
      and can_avoid_pins(old @calls, (old self).working_middles(), ends_of(old @shape, from, to)) {
    succeeds and pinned_calls_stayed(old @calls, @calls)
  }

  // Calls are moved only if rearrangement is on, and there's no other way.
  claim if are_idle and has_free_path { succeeds and @calls[..@calls.size - 1] == old @calls }
  claim if not has_free_path and not @rearranges { fails }

  @require_idle(from, to)
  if not @is_in_service(from, to) { fail Refusal.out_of_service }

  ends = ends_of(@shape, from, to)
  middles = @working_middles()
  proof if middles.size >= @shape.ports_per_unit {
    unit_has_a_spare_link(self, middles, :entry, from)
    unit_has_a_spare_link(self, middles, :exit, to)
  }

  movable = movable_for_new_call(@rearranges, middles.size >= @shape.ports_per_unit)
  room = rearrange.make_room(edit @calls, middles, ends, movable) else fail Refusal.blocked
  call = Call { id: @take_id(), from, to, ends, middle: room.middle, is_practice }
  @calls.push(call)
  Connected { call, moves: room.moves }
}

// With enough middle units, two idle ports always connect, and that promise outranks a pin.
table movable_for_new_call(rearranges: Bool, has_enough_middles: Bool) -> Movable {
  false | _     => :no_calls
  true  | false => :unpinned
  true  | true  => :unpinned_first
}

// Sets up a practice call through the given middle unit, and moves nothing.
pub fn Fabric.connect_via(edit self, from: Size, to: Size, middle: Int) -> Connected fails Refusal {
  require @shape.has_port(from) and @shape.has_port(to)
  claim if fails { identical(self, old self) }
  claim identical(self, Fabric { ..old self, calls: @calls, next_id: @next_id })
  claim if succeeds {
    @calls == old @calls + [result.call]
      and result.moves.is_empty()
      and result.call.from == from
      and result.call.to == to
      and result.call.middle == middle
      and result.call.is_practice
      and not result.call.is_pinned
  }

  // It's refused only if a port, a unit or a link isn't to be had.
  claim succeeds
    == (from != to
      and (old self).is_idle(from)
      and (old self).is_idle(to)
      and (old self).is_in_service(from, to)
      and 0 <= middle < @shape.middles
      and @is_working(:middle, middle)
      and is_open(old @calls, ends_of(old @shape, from, to), middle))

  @require_idle(from, to)
  if not @shape.has_unit(Unit { stage: :middle, number: middle }) { fail Refusal.no_such_unit }
  if not @is_in_service(from, to) or not @is_working(:middle, middle) {
    fail Refusal.out_of_service
  }

  ends = ends_of(@shape, from, to)
  if paths.find_open(@calls, [middle], ends) is none { fail Refusal.link_busy }
  call = Call { id: @take_id(), from, to, ends, middle, is_practice: true }
  @calls.push(call)
  Connected { call, moves: [] }
}

fn Fabric.require_idle(self, from: Size, to: Size) {
  if from == to { fail Refusal.own_port }
  if not @is_idle(from) { fail Refusal.in_call }
  if not @is_idle(to) { fail Refusal.busy }
}

fn Fabric.take_id(edit self) -> Int {
  id = @next_id
  @next_id = id.checked_add(1) else out_of_call_ids()
  id
}

fn out_of_call_ids() -> never { panic("2^63 calls have been made") }

// Tries the call on a copy of the switch, so that a forecast and a real call choose in one way.
pub fn Fabric.forecast(self, from: Size, to: Size) -> Forecast fails Refusal {
  require @shape.has_port(from) and @shape.has_port(to)

  // It never blames the setting while rearrangement is on.
  claim if succeeds and result.outcome is :blocked(:rearrange_off) { not @rearranges }

  // It blames the pins only if there are some, and they can block a call.
  claim if succeeds and result.outcome is :blocked(:pinned) {
    @rearranges and not @is_nonblocking() and any call in @calls { call.is_pinned }
  }

  ends = ends_of(@shape, from, to)
  middles = @working_middles()
  free_at_entry = paths.free_middles(@calls, middles, :entry, ends.entry)
  free_at_exit = paths.free_middles(@calls, middles, :exit, ends.exit)

  var trial = copy self
  Connected { call, moves } = trial.connect(from, to) catch :blocked {
    outcome =
      Outcome.blocked(obstacle(free_at_entry.is_empty(), free_at_exit.is_empty(), @rearranges))
    return Forecast { ends, free_at_entry, free_at_exit, outcome }
  }

  Forecast {
    ends,
    free_at_entry,
    free_at_exit,
    outcome: :fits(Room { middle: call.middle, moves }),
  }
}

table obstacle(is_entry_full: Bool, is_exit_full: Bool, rearranges: Bool) -> Obstacle {
  true  | _     | _     => :entry_full
  false | true  | _     => :exit_full
  false | false | false => :rearrange_off
  false | false | true  => :pinned
}

// Ends the call with this id, if there is one. Calls on retiring units may then move to its links.
pub fn Fabric.release(edit self, id: Int) -> List<Move> {
  claim only_moved((old @calls).filter(call => call.id != id), @calls, @working_middles())

  ended = @calls.first_where(call => call.id == id) else return []
  @calls.retain(call => call.id != id)
  @evacuate(freed: ended.ends)
}

// Ends every practice call. Only then may calls on retiring units move to their links.
pub fn Fabric.release_practice(edit self) -> List<Move> {
  claim only_moved((old @calls).filter(call => not call.is_practice), @calls, @working_middles())

  @calls.retain(call => not call.is_practice)
  @evacuate()
}

// Pins or unpins the call with this id, if there is one.
pub fn Fabric.set_pinned(edit self, id: Int, is_pinned: Bool) {
  claim identical(self, Fabric { ..old self, calls: @calls })
  claim only_set_pin(old @calls, @calls, id, is_pinned)

  at = @calls.find_where(call => call.id == id) else return
  @calls[at].is_pinned = is_pinned
}

// Whether the call with this id now has this mark, and nothing else about any call has changed.
pub spec fn only_set_pin(before: [Call], after: [Call], id: Int, is_pinned: Bool) -> Bool {
  after.size == before.size and every i, call in before {
    after[i] == if call.id == id { Call { ..call, is_pinned } } else { call }
  }
}

pub fn Fabric.set_rearranging(edit self, is_on: Bool) -> List<Move> {
  claim @rearranges == is_on and only_moved(old @calls, @calls, @working_middles())

  @rearranges = is_on
  @evacuate()
}

// Fails a unit, retires it or restores it. A failure drops the calls that can't be moved off it.
pub fn Fabric.set_condition(edit self, unit: Unit, condition: Condition) -> Fallout {
  claim @condition(unit) == condition and @shape == old @shape and @rearranges == old @rearranges
  claim every other: Unit {
    other == unit or @condition(other) == (old self).condition(other)
  }

  claim every call in result.dropped { call.crosses(unit) and has_call(old @calls, call) }
  claim every call in old @calls { has_call(@calls, call) or has_call(result.dropped, call) }
  claim every call in @calls {
    has_call(old @calls, call) and ((old @calls).has(call) or @is_working(:middle, call.middle))
  }

  claim every call in old @calls {
    has_call(@calls, call) or (condition is :failed and call.crosses(unit))
  }

  // Only a failure drops calls, and not that of a middle unit if enough others are left.
  claim if condition is not :failed or (unit.stage is :middle and @is_nonblocking()) {
    result.dropped.is_empty() and only_moved(old @calls, @calls, @working_middles())
  }

  // A failing unit retires first, so that the calls that can leave it do.
  @conditions[unit] = if condition is :failed { :retiring } else { condition }
  var moves = @evacuate()
  if condition is not :failed { return Fallout { moves } }

  spec retired = self

  // The prover takes seconds to find this step by itself.
  prove if unit.stage is :middle and @is_nonblocking() {
    every call in @calls { not call.crosses(unit) }
  }

  dropped = @calls.filter(call => call.crosses(unit))
  @calls.retain(call => not call.crosses(unit))
  @conditions[unit] = :failed
  prove @working_middles() == retired.working_middles() by { same_working_middles(self, retired) }
  prove if unit.stage is :middle and retired.is_nonblocking() {
    dropped.is_empty() and @calls == retired.calls
  }

  moves.extend(@evacuate())
  Fallout { moves, dropped }
}

// Whether this call is among `calls`, on any middle unit, and is pinned just as it was.
pub spec fn has_call(calls: [Call], call: Call) -> Bool {
  any other in calls { other == Call { ..call, middle: other.middle } }
}

// Moves as many calls as will fit off the middle units that aren't working, oldest first. One pass
// is enough, since each call that moves leaves less room for the rest.
//
// If all that has changed is that the units in `freed` gained a link, only their calls are tried.
// Otherwise each hangup would search for a path for every call that's waiting for one.
fn Fabric.evacuate(edit self, freed: Ends? = none) -> List<Move> {
  claim identical(self, Fabric { ..old self, calls: @calls })
  claim only_moved(old @calls, @calls, @working_middles())
  claim if freed is none and @is_nonblocking() {
    every call in @calls { @working_middles().has(call.middle) }
  }

  middles = @working_middles()
  movable: Movable = if @rearranges { :all_calls } else { :no_calls }  // Pins don't count here.
  var moves = List<Move>()
  for i in 0..@calls.size {
    invariant only_moved(old @calls, @calls, middles) and no_link_is_shared(@calls)
    invariant if freed is none and @rearranges and middles.size >= @shape.ports_per_unit {
      every j in 0..i { middles.has(@calls[j].middle) }
    }

    call = @calls[i]
    if freed is some(ends) and not call.ends.meets(ends) { continue }
    if middles.has(call.middle) { continue }
    proof if middles.size >= @shape.ports_per_unit {
      unit_has_a_spare_link(self, middles, :entry, call.from)
      unit_has_a_spare_link(self, middles, :exit, call.to)
    }

    room = rearrange.make_room(edit @calls, middles, call.ends, movable) else continue
    @calls[i].middle = room.middle
    moves.extend(room.moves)
    moves.push(Move { call: call.id, from: call.middle, to: room.middle })
  }

  moves
}
