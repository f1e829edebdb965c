// Runs the fabric for a long time beside a plain model of what an onlooker is told. The model is
// built only from the calls, moves and drops that the fabric reports, and checks each against the
// rules. It also works out by itself which middle units NOTES.md says that they should choose.
import random
import ./fabric { Condition, Fabric }
import ./rearrange { Move, Room }
import ./shape { Shape, Stage, Unit }

data Route { from: Int, to: Int, middle: Int, is_practice: Bool = false }

type Model {
  shape: Shape,
  routes: Map<Int, Route> = Map(),  // by call id
  conditions: Map<Unit, Condition> = Map(),
  pinned: Set<Int> = Set(),  // by call id
  rearranges: Bool = true,
  longest_chain: Int = 0,
  detours: Int = 0,      // how often a pin changed which chain moved
  pinned_in: Int = 0,    // how often every chain held a pin
  later_pairs: Int = 0,  // how often pins ruled out the first pair of middle units, but not all
}

fn Model.units_of(self, route: Route) -> List<Unit> {
  [
    Unit { stage: :entry, number: route.from / @shape.ports_per_unit },
    Unit { stage: :middle, number: route.middle },
    Unit { stage: :exit, number: route.to / @shape.ports_per_unit },
  ]
}

fn Model.works(self, unit: Unit) -> Bool { (@conditions.get(unit) else :working) is :working }

// Returns the working middle units to which an entry or exit unit has a free link.
fn Model.free_links(self, unit: Unit) -> List<Int> {
  all: List<Int> = List.filled_by(@shape.middles, number => number)
  all.filter(
    number => @works(Unit { stage: :middle, number })
      and not @routes.any((_, route) => route.middle == number and @units_of(route).has(unit))
  )
}

type Fit = direct | by_moving | blocked

// By Kőnig's theorem, some arrangement fits a call exactly when both its ends have a free link.
fn Model.fit(self, route: Route) -> Fit {
  at_entry = @free_links(@units_of(route)[0])
  at_exit = @free_links(@units_of(route)[2])
  if at_entry.any(middle => at_exit.has(middle)) { return :direct }
  if @rearranges and at_entry.size > 0 and at_exit.size > 0 { :by_moving } else { :blocked }
}

// Returns the calls on two middle units that are linked to `unit`, directly or through each other.
fn Model.chain_from(self, unit: Unit, a: Int, b: Int) -> List<Int> {
  var reached: List<Unit> = [unit], chain = List<Int>()
  loop {
    id = @routes.keys().first_where(id => {
      route = @routes[id]
      (route.middle == a or route.middle == b)
        and not chain.has(id)
        and @units_of(route).any(other => reached.has(other))
    }) else return chain

    chain.push(id)
    reached.extend(@units_of(@routes[id]).filter(other => other.stage is not :middle))
  }
}

fn Model.holds_a_pin(self, chain: [Int]) -> Bool { chain.any(id => @pinned.has(id)) }

// Returns the lowest pair of middle units with a chain that makes room for a call and holds no pin.
fn Model.unpinned_pair(self, route: Route) -> (Int, Int)? {
  ends = [@units_of(route)[0], @units_of(route)[2]]
  pairs = @free_links(ends[0]).flat_map(a => @free_links(ends[1]).map(b => (a, b)))
  pairs.filter(((a, b)) => ends.any(unit => not @holds_a_pin(@chain_from(unit, a, b)))).min()
}

fn Model.has_enough_middles(self) -> Bool {
  @shape.all_units().count(unit => unit.stage is :middle and @works(unit)) >= @shape.ports_per_unit
}

fn Model.first_pair(self, route: Route) -> (Int, Int) {
  (@free_links(@units_of(route)[0])[0], @free_links(@units_of(route)[2])[0])
}

// Returns a call's entry and exit units, beginning with the one whose chain is shorter, or on a tie
// the exit unit.
fn Model.ends_by_chain(self, route: Route, a: Int, b: Int) -> List<Unit> {
  [@units_of(route)[2], @units_of(route)[0]].sorted_by(unit => @chain_from(unit, a, b).size)
}

// Returns the middle unit that this frees, given that `a` was free at the entry and `b` at the
// exit.
fn Model.swap_chain_from(edit self, unit: Unit, a: Int, b: Int) -> Int {
  for id in @chain_from(unit, a, b) { @routes[id].middle = a + b - @routes[id].middle }
  if unit.stage is :entry { b } else { a }
}

// For a call that fits, this moves the calls that should move, and returns its middle unit.
fn Model.make_room_ignoring_pins(edit self, route: Route) -> Int {
  (at_entry, at_exit) = (@free_links(@units_of(route)[0]), @free_links(@units_of(route)[2]))
  if at_entry.filter(middle => at_exit.has(middle)).min() is some(middle) { return middle }

  (a, b) = @first_pair(route)
  @swap_chain_from(@ends_by_chain(route, a, b)[0], a, b)
}

// Pins count only against a new call, and only if some chain avoids them.
fn Model.make_room_for_new_call(edit self, route: Route) -> Int {
  if @fit(route) is :direct { return @make_room_ignoring_pins(route) }
  (a, b) = @unpinned_pair(route) else return @make_room_ignoring_pins(route)
  if (a, b) != @first_pair(route) { @later_pairs += 1 }

  ends = @ends_by_chain(route, a, b)
  if not @holds_a_pin(@chain_from(ends[0], a, b)) { return @swap_chain_from(ends[0], a, b) }
  @detours += 1
  @swap_chain_from(ends[1], a, b)
}

// Returns where the calls should be once they've left the units that aren't working, oldest first.
fn Model.evacuated(self) -> Model {
  var after = copy self
  for id in @routes.keys().sorted() {
    route = after.routes[id]
    if not @works(@units_of(route)[1]) and after.fit(route) is not :blocked {
      middle = after.make_room_ignoring_pins(route)
      after.routes[id].middle = middle
    }
  }

  after
}

// Applies the moves that the fabric made to empty its units, which have to be the expected ones.
fn Model.evacuate(edit self, moves: [Move]) {
  expected = @evacuated()
  @apply(moves)
  expect @routes == expected.routes
}

fn Model.apply(edit self, moves: [Move]) {
  for move in moves {
    edit route = @routes.get(move.call) else panic("an unknown call moved")
    expect route.middle == move.from and move.from != move.to
    route.middle = move.to
    expect @works(Unit { stage: :middle, number: move.to })
  }
}

fn Model.dial(edit self, edit switch: Fabric, from: Size, to: Size) {
  if from == to
      or @routes.any((_, route) => [route.from, route.to].any(port => port == from or port == to)) {
    expect switch.connect(from, to) fails :own_port | :in_call | :busy
    return
  }

  wanted = Route { from, to, middle: 0 }
  if not @works(@units_of(wanted)[0]) or not @works(@units_of(wanted)[2]) {
    expect switch.connect(from, to) fails :out_of_service
    return
  }

  fit = @fit(wanted)
  forecast = switch.forecast(from, to)
  expect forecast.free_at_entry == @free_links(@units_of(wanted)[0])
  expect forecast.free_at_exit == @free_links(@units_of(wanted)[2])
  if fit is :blocked {
    expect forecast.outcome is :blocked(:entry_full | :exit_full | :rearrange_off)
    expect switch.connect(from, to) fails :blocked
    return
  }

  if fit is :by_moving and @unpinned_pair(wanted) is none {
    @pinned_in += 1
    if not @has_enough_middles() {
      expect forecast.outcome is :blocked(:pinned)
      expect switch.connect(from, to) fails :blocked
      return
    }
  }

  connected = switch.connect(from, to)
  expect forecast.outcome == :fits(Room { middle: connected.call.middle, moves: connected.moves })
  expect connected.moves.is_empty() == (fit is :direct)
  @longest_chain = max(@longest_chain, connected.moves.size)
  var expected = copy self
  middle = expected.make_room_for_new_call(wanted)
  expected.routes[connected.call.id] = Route { from, to, middle }
  (@detours, @later_pairs) = (expected.detours, expected.later_pairs)
  @apply(connected.moves)
  @routes[connected.call.id] = Route { from, to, middle: connected.call.middle }
  expect @routes == expected.routes
}

fn Model.place_via(edit self, edit switch: Fabric, from: Size, to: Size, middle: Int) {
  route = Route { from, to, middle, is_practice: true }
  units = @units_of(route)
  if from == to {
    expect switch.connect_via(from, to, middle) fails :own_port
  } else if @routes.any((_, other) => other.from == from or other.to == from) {
    expect switch.connect_via(from, to, middle) fails :in_call
  } else if @routes.any((_, other) => other.from == to or other.to == to) {
    expect switch.connect_via(from, to, middle) fails :busy
  } else if middle >= @shape.middles {
    expect switch.connect_via(from, to, middle) fails :no_such_unit
  } else if not units.all(unit => @works(unit)) {
    expect switch.connect_via(from, to, middle) fails :out_of_service
  } else if not @free_links(units[0]).has(middle) or not @free_links(units[2]).has(middle) {
    expect switch.connect_via(from, to, middle) fails :link_busy
  } else {
    connected = switch.connect_via(from, to, middle)
    expect connected.moves.is_empty()
    @routes[connected.call.id] = route
  }
}

fn Model.hang_up(edit self, edit switch: Fabric, id: Int) {
  @routes.retain((other, _) => other != id)
  @evacuate(switch.release(id))
}

fn Model.set_pinned(edit self, edit switch: Fabric, id: Int, is_pinned: Bool) {
  if is_pinned { @pinned.add(id) } else { @pinned.swap_remove(id) }
  switch.set_pinned(id, is_pinned)
}

fn Model.clear_all(edit self, edit switch: Fabric) {
  @routes.retain((_, route) => not route.is_practice)
  @evacuate(switch.release_practice())
}

fn Model.set_condition(edit self, edit switch: Fabric, unit: Unit, condition: Condition) {
  @conditions[unit] = condition
  fallout = switch.set_condition(unit, condition)
  if unit.stage is :middle { @evacuate(fallout.moves) }
  for call in fallout.dropped {
    route = @routes.get(call.id) else panic("an unknown call was dropped")
    expect condition is :failed and @units_of(route).has(unit)
    if unit.stage is :middle { expect @fit(route) is :blocked }
  }

  @routes.retain((id, _) => not fallout.dropped.any(call => call.id == id))
  if unit.stage is not :middle { @evacuate(fallout.moves) }
}

fn Model.check(self, switch: Fabric) {
  expect @routes == Map.of(
    switch.calls,
    call => (
      call.id,
      Route { from: call.from, to: call.to, middle: call.middle, is_practice: call.is_practice },
    ),
  )

  expect switch.calls.all(call => call.is_pinned == @pinned.has(call.id))

  var links = Set<(Unit, Int)>()
  for _, route in @routes {
    units = @units_of(route)
    expect links.add((units[0], route.middle)) and links.add((units[2], route.middle))
    expect units.all(unit => @conditions.get(unit) != :failed)

    // A call stays on a retiring unit only while there's no room for it anywhere else.
    if not @works(units[1]) { expect @fit(route) is :blocked }
  }
}

// Each column is a mix of steps, and says how many in 1,000 are of each kind.
table Step      | calls: Int | calm: Int | stormy: Int | practice: Int | pins: Int | mixed: Int {
  dial          | 917        | 843       | 642         | 390           | 764       | 325
  hang_up       | 83         | 77        | 58          | 35            | 69        | 29
  rearrange     | 0          | 20        | 75          | 38            | 0         | 38
  set_condition | 0          | 60        | 225         | 112           | 0         | 112
  place_via     | 0          | 0         | 0           | 404           | 0         | 336
  clear_all     | 0          | 0         | 0           | 21            | 0         | 18
  set_pinned    | 0          | 0         | 0           | 0             | 167       | 142
}

fn walk(shape: Shape, seed: Int, steps: Int, mix: fn(Step) -> Int) -> Model {
  var switch = Fabric(shape), model = Model { shape }, rng = random.new(seed)
  weights = Step.all.map(step => F64(mix(step)))
  for _ in 0..steps {
    step = Step.all[rng.weighted(weights) else panic("the mix is empty")]
    model.take_step(edit switch, edit rng, step)
    model.check(switch)
  }

  model
}

fn Model.take_step(edit self, edit switch: Fabric, edit rng: random.Rng, step: Step) {
  (from, to) = (rng.below(@shape.port_count()), rng.below(@shape.port_count()))

  // A step that needs a call becomes a dial if there's none.
  match (step, rng.choice(@routes.keys())) {
    (:dial, _) | (:hang_up | :set_pinned, none) => @dial(edit switch, from, to)
    (:hang_up, some(id)) => @hang_up(edit switch, id)
    (:set_pinned, some(id)) => @set_pinned(edit switch, id, rng.below(2) == 0)
    (:place_via, _) => @place_via(edit switch, from, to, rng.below(@shape.middles + 1))
    (:clear_all, _) => @clear_all(edit switch)
    (:rearrange, _) => {
      @rearranges = not @rearranges
      @evacuate(switch.set_rearranging(@rearranges))
    }
    (:set_condition, _) => {
      stages: List<Stage> = [:entry, :middle, :middle, :middle, :exit]
      conditions: List<Condition> = [:working, :working, :working, :retiring, :failed]
      stage = stages[rng.below(stages.size)]
      unit = Unit { stage, number: rng.below(@shape.units_in(stage)) }
      @set_condition(edit switch, unit, conditions[rng.below(conditions.size)])
    }
  }
}

test "the fabric follows the rules, whatever an instructor does" {
  shape = Shape { units: each(1, 3, 6), ports_per_unit: each(1, 2, 4), middles: each(1, 2, 3, 5) }
  _ = walk(shape, seed: shape.port_count() + shape.middles, steps: 1500, step => step.calm)
}

test "the fabric follows the rules while units come and go quickly" (seed: Int) {
  shape = Shape { units: 4, ports_per_unit: 4, middles: 4 }
  _ = walk(shape, seed, steps: 400, step => step.stormy)
}

test "a crowded switch needs long chains, and reports them rightly" {
  shape = Shape { units: 12, ports_per_unit: 6, middles: 3 }
  model = walk(shape, seed: 1, steps: 6000, step => step.calls)
  expect model.longest_chain >= 4
}

test "a chain starts from the lowest of several free middle units" {
  shape = Shape { units: 4, ports_per_unit: 12, middles: each(5, 6, 7) }
  model = walk(shape, seed: 2, steps: 2000, step => step.calls)
  expect model.longest_chain > 0
}

test "the fabric follows the rules among practice calls" (seed: Int) {
  shape = Shape { units: 4, ports_per_unit: 4, middles: 4 }
  _ = walk(shape, seed, steps: 400, step => step.practice)
}

test "the fabric follows the rules among pinned calls" (seed: Int) {
  shape = Shape { units: 6, ports_per_unit: 3, middles: 4 }
  _ = walk(shape, seed, steps: 400, step => step.mixed)
}

test "a crowded switch works around its pins" {
  shape = Shape { units: 12, ports_per_unit: each(3, 6), middles: 3 }
  model = walk(shape, seed: 1, steps: 20_000, step => step.pins)
  expect model.detours > 0 and model.pinned_in > 0 and model.later_pairs > 0
}

// Entry unit 0 and exit unit 1 each get a call on half of the middle units, so a call between
// them has nine pairs to choose from. The other calls lengthen the chains.
test "pins stand in a call's way only if no pair of middle units can avoid them" (seed: Int) {
  shape = Shape { units: 6, ports_per_unit: each(6, 7), middles: 6 }
  var switch = Fabric(shape), model = Model { shape }, rng = random.new(seed)
  var middles: List<Int> = [0, 1, 2, 3, 4, 5]
  rng.shuffle(edit middles)
  per_unit = shape.ports_per_unit
  for i in 1..=3 {
    model.place_via(edit switch, i, 2 * per_unit + i, middles[i - 1])
    model.place_via(edit switch, 3 * per_unit + i, per_unit + i, middles[i + 2])
  }

  for _ in 0..40 {
    (from, to) = (rng.below(4 * per_unit), rng.below(4 * per_unit))
    model.place_via(edit switch, 2 * per_unit + from, 2 * per_unit + to, rng.below(6))
  }

  for id in model.routes.keys() { model.set_pinned(edit switch, id, rng.below(3) != 0) }
  model.dial(edit switch, 0, per_unit)
  model.check(switch)
}
