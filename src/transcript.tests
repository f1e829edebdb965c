// Has several clients take random turns at the exchange, beside a plain model that works out every
// byte that each should be sent. So it also notices anything that leaks to the wrong client.
//
// The model has a fabric of its own, which model.tests checks.
import random
import shared_state { Tx }
import ./command { Command, Instruction }
import ./exchange { ClientId, Exchange }
import ./fabric { Condition, Fabric }
import ./rearrange { Move }
import ./shape { Shape, Stage, Unit }
import ./tally { Comparison }

data Person {
  port: Size? = none,
  is_instructor: Bool = false,
  is_watching: Bool = false,
  output: Text = "",
  missed: Int = 0,
  held_by: ClientId? = none,
}

data Held { by: ClientId }

type Model {
  switch: Fabric,
  people: Map<ClientId, Person> = Map(),
  tallies: Comparison = Comparison {},
  placed: Set<Int> = Set(),  // the ids of the calls that `place` has made
}

fn Model.owner(self, port: Int) -> ClientId? {
  @people.keys().first_where(client => @people[client].port == port)
}

fn Model.is_in_practice(self, port: Int) -> Bool {
  @switch.call_at(port) is some(call) and @placed.has(call.id)
}

fn Model.tell(edit self, port: Int, line: Str) {
  owner = @owner(port) else panic("nobody is on that port")
  @people[owner].output.add("{line}\n")
}

fn Model.wait_for_room(self, port: Int) {
  owner = @owner(port) else panic("nobody is on that port")
  if @people[owner].output.size >= 65_536 { fail Held { by: owner } }
}

fn Model.announce(edit self, event: Str) {
  for client in @people.keys() {
    edit person = @people[client]
    if not person.is_watching { continue }
    if person.output.size >= 65_536 {
      person.missed += 1
    } else {
      person.output.add("event {event}\n")
    }
  }
}

fn load_of(switch: Fabric, unit: Unit) -> Int { switch.calls.count(call => call.crosses(unit)) }

fn state_of(switch: Fabric, unit: Unit) -> Str {
  match switch.condition(unit) {
    :working => "working"
    :retiring => if load_of(switch, unit) == 0 { "retired" } else { "retiring" }
    :failed => "failed"
  }
}

fn Model.describe(self, unit: Unit) -> Text {
  "{unit.stage.name} {unit.number} {state_of(@switch, unit)} calls {load_of(@switch, unit)}"
}

fn Model.announce_changes(edit self, before: Fabric, moves: [Move]) {
  for move in moves {
    @announce("moved {move.call} middle {move.from} to {move.to}")
  }

  for unit in before.shape.all_units() {
    if state_of(before, unit) != state_of(@switch, unit) { @announce("unit {@describe(unit)}") }
  }
}

fn Model.end_call(edit self, port: Size, reason: Str) {
  call = @switch.call_at(port) else return
  before = copy @switch
  moves = @switch.release(call.id)
  @tell(call.from + call.to - port, "ended {call.id} {reason}")
  @announce("ended {call.id} {reason}")
  @announce_changes(before, moves)
}

fn Model.dial(edit self, from: Size, to: Int) -> Text {
  if not (0 <= to < @switch.shape.port_count()) { return "error no_such_port" }
  if @is_in_practice(to) {
    return if @switch.call_at(from) is none { "error busy" } else { "error in_call" }
  }

  if @owner(to) is none { return "error nobody_there" }
  if @switch.call_at(from) is none and @switch.call_at(to) is none { @wait_for_room(to) }

  before = copy @switch
  edit counts = if before.rearranges { @tallies.on } else { @tallies.off }
  connected = @switch.connect(from, to) catch refusal {
    if refusal is :blocked {
      counts.add_blocked()
      @announce("blocked from {from} to {to}")
    }

    return "error {refusal.name}"
  }

  (call, per_unit) = (connected.call, before.shape.ports_per_unit)
  counts.add_connected(connected.moves.size)
  @announce_changes(before, connected.moves)
  path = "entry {from / per_unit} middle {call.middle} exit {to / per_unit}"
  @announce("call {call.id} from {from} to {to} {path}")
  @tell(to, "incoming {call.id} from {from}")
  "ok call {call.id} middle {call.middle} moved {connected.moves.size}"
}

fn Model.place(edit self, from: Int, to: Int, via: Int?) -> Text {
  if max(from, to) >= @switch.shape.port_count() { return "error no_such_port" }
  if @owner(from) is not none or @owner(to) is not none { return "error port_taken" }

  before = copy @switch
  connected = (if via is some(middle) {
    @switch.connect_via(from, to, middle)
  } else {
    @switch.connect(from, to, is_practice: true)
  }) catch refusal {
    if refusal is :blocked { @announce("blocked from {from} to {to}") }
    return "error {refusal.name}"
  }

  (call, per_unit) = (connected.call, before.shape.ports_per_unit)
  @placed.add(call.id)
  @announce_changes(before, connected.moves)
  path = "entry {from / per_unit} middle {call.middle} exit {to / per_unit}"
  @announce("call {call.id} from {from} to {to} {path} practice")
  "ok call {call.id} middle {call.middle} moved {connected.moves.size}"
}

fn Model.free_links(self, unit: Unit) -> Text {
  var list = ""
  for middle in 0..@switch.shape.middles {
    if @switch.condition(Unit { stage: :middle, number: middle }) is :working
        and not @switch.calls.any(call => call.middle == middle and call.crosses(unit)) {
      list.add(" {middle}")
    }
  }

  "{unit.stage.name} {unit.number} free{if list.is_empty() { " none" } else { list }}\n"
}

fn Model.explain(self, from: Int, to: Int) -> Text {
  if max(from, to) >= @switch.shape.port_count() { return "error no_such_port" }
  at_entry = @free_links(Unit { stage: :entry, number: from / @switch.shape.ports_per_unit })
  at_exit = @free_links(Unit { stage: :exit, number: to / @switch.shape.ports_per_unit })
  var future = copy @switch
  connected = future.connect(from, to) catch refusal {
    if refusal is not :blocked { return "error {refusal.name}" }
    start = "{at_entry}{at_exit}ok explain blocked"
    if at_entry.contains("none") { return "{start} entry_full" }
    if at_exit.contains("none") { return "{start} exit_full" }
    if not @switch.rearranges { return "{start} rearrange_off" }
    expect @switch.calls.count(call => call.is_pinned) >= 2 and not @switch.is_nonblocking()
    return "{start} pinned"
  }

  moves = connected.moves.map(move => "move {move.call} middle {move.from} to {move.to}\n")
  "{at_entry}{at_exit}{moves.join("")}ok explain middle {connected.call.middle} moved {moves.size}"
}

fn Model.matrix(self) -> Text {
  Shape { units, ports_per_unit, middles } = @switch.shape
  paths = Set.of(
    @switch.calls.map(call => (call.from / ports_per_unit, call.middle, call.to / ports_per_unit))
  )
  var text = ""
  for entry in 0..units {
    text.add("row {entry}:")
    for exit in 0..units {
      var cell = ""
      for middle in 0..middles {
        if paths.has((entry, middle, exit)) { cell.add(",{middle}") }
      }

      text.add(if cell.is_empty() { " -" } else { " {cell[1..]}" })
    }

    text.add("\n")
  }

  "{text}ok matrix"
}

fn Model.instruct(edit self, client: ClientId, instruction: Instruction) -> Text {
  if not @people[client].is_instructor { return "error not_instructor" }
  before = copy @switch
  match instruction {
    :rearrange(is_on) => {
      setting = if is_on { "rearrange on" } else { "rearrange off" }
      moves = @switch.set_rearranging(is_on)
      @announce(setting)
      @announce_changes(before, moves)
      "ok {setting}"
    }
    :set_condition(unit, condition) => {
      if not before.shape.all_units().has(unit) { return "error no_such_unit" }
      fallout = @switch.set_condition(unit, condition)
      for call in fallout.dropped {
        if not @placed.has(call.id) {
          for port in [call.from, call.to] { @tell(port, "ended {call.id} unit_failed") }
        }

        @announce("ended {call.id} unit_failed")
      }

      @announce_changes(before, fallout.moves)
      "ok {@describe(unit)} moved {fallout.moves.size} dropped {fallout.dropped.size}"
    }
    :place(from, to, via) => @place(from, to, via)
    :clear(id) => {
      if not before.calls.any(call => call.id == id) { return "error no_such_call" }
      if not @placed.has(id) { return "error not_practice" }
      @announce("ended {id} cleared")
      moves = @switch.release(id)
      @announce_changes(before, moves)
      "ok clear 1"
    }
    :clear_all => {
      ids = before.calls.map(call => call.id).filter(id => @placed.has(id)).sorted()
      for id in ids { @announce("ended {id} cleared") }
      moves = @switch.release_practice()
      @announce_changes(before, moves)
      "ok clear {ids.size}"
    }
    :set_pinned(id, is_pinned) => {
      if not before.calls.any(call => call.id == id) { return "error no_such_call" }
      @switch.set_pinned(id, is_pinned)
      "ok {if is_pinned { "pin" } else { "unpin" }} {id}"
    }
    :watch(is_on) => {
      @people[client].is_watching = is_on
      if is_on { "ok watch on" } else { "ok watch off" }
    }
    :stats => "{@tallies.lines()}ok stats"
    :reset_stats => {
      @tallies = Comparison {}
      "ok stats reset"
    }
  }
}

fn Model.answer(edit self, client: ClientId, request: Command) -> Text {
  match (request, @people[client].port) {
    (:instruct(instruction), _) => @instruct(client, instruction)
    (:show, _) => panic("scenes/reports.tests covers show")
    (:explain(from, to), _) => @explain(from, to)
    (:matrix, _) => @matrix()
    (:register(_), some(_)) => "error already_registered"
    (:register(port), none) => {
      if not (0 <= port < @switch.shape.port_count()) { return "error no_such_port" }
      if @owner(port) is not none or @is_in_practice(port) { return "error port_taken" }
      @people[client].port = port
      "ok port {port}"
    }
    (_, none) => "error not_registered"
    (:dial(to), some(from)) => @dial(from, to)
    (:send(id, payload), some(port)) => {
      call = @switch.call_at(port) else return "error no_such_call"
      if call.id != id { return "error no_such_call" }
      @wait_for_room(call.from + call.to - port)
      @tell(call.from + call.to - port, "data {id} {payload.utf8_lossy()}")
      "ok sent {id}"
    }
    (:hang_up(id), some(port)) => {
      if @switch.call_at(port)?.id != id { return "error no_such_call" }
      @end_call(port, "hangup")
      "ok hangup {id}"
    }
  }
}

fn Model.release_held(edit self, holder: ClientId) {
  for client in @people.keys() {
    if @people[client].held_by == holder { @people[client].held_by = none }
  }
}

// The exchange and its model, which take each turn together.
type Both { real: Exchange, model: Model, holds: Int = 0, transcript: List<Text> = [] }

fn Both.join(edit self, is_instructor: Bool) -> ClientId {
  client = @real.join()
  expect not @model.people.has(client)
  @model.people[client] = Person { is_instructor }
  if is_instructor {
    var tx = Tx.for_test()
    @real.make_instructor(edit tx, client)
    @model.people[client].output.add("ok instructor\n")
  }

  client
}

fn Both.run(edit self, client: ClientId, request: Command) {
  var tx = Tx.for_test()
  status = @real.run(edit tx, client, request)
  reply = @model.answer(client, request) catch Held(held) {
    expect status is :held
    @model.people[client].held_by = held.by
    @holds += 1
    return
  }

  expect if reply.starts_with("error ") { status is :refused(_) } else { status is :done }
  @model.people[client].output.add("{reply}\n")
}

fn Both.read(edit self, client: ClientId) {
  var tx = Tx.for_test()
  edit person = @model.people[client]
  if person.missed > 0 { person.output.add("event missed {person.missed}\n") }
  expect @real.take_output(edit tx, client).utf8_lossy() == person.output
  @transcript.extend(person.output.lines().map(line => "{line.first_bytes(100)}"))
  (person.output, person.missed) = ("", 0)
  @model.release_held(client)
}

fn Both.leave(edit self, client: ClientId) {
  var tx = Tx.for_test()
  @real.leave(edit tx, client)
  if @model.people[client].port is some(port) { @model.end_call(port, "disconnected") }
  @model.people.retain((other, _) => other != client)
  @model.release_held(client)
}

// What a run is about. Each has the commands of the one before it too.
type Mix = calls | practice | pins

// For each mix, how many commands in 10,000 are of each kind, as (an instructor's, anyone else's).
// A `phone` command is one of those in the next table.
table Kind    | calls: (Int, Int) | practice: (Int, Int) | pins: (Int, Int) {
  phone       | (4331, 8229)      | (2166, 7816)         | (1622, 7622)
  explain     | (619, 1176)       | (309, 1117)          | (232, 1089)
  matrix      | (50, 95)          | (25, 90)             | (19, 88)
  rearrange   | (500, 50)         | (250, 48)            | (188, 46)
  watch       | (375, 38)         | (188, 36)            | (141, 35)
  stats       | (250, 25)         | (125, 24)            | (94, 23)
  reset_stats | (125, 12)         | (62, 12)             | (47, 12)
  fail_unit   | (125, 12)         | (62, 12)             | (47, 12)
  retire      | (250, 25)         | (125, 24)            | (94, 23)
  restore     | (3375, 338)       | (1688, 321)          | (1266, 313)
  place       | (0, 0)            | (3900, 390)          | (2925, 380)
  clear       | (0, 0)            | (975, 98)            | (731, 95)
  clear_all   | (0, 0)            | (125, 12)            | (94, 12)
  set_pinned  | (0, 0)            | (0, 0)               | (2500, 250)
}

// How many `phone` commands in 48 are of each kind. Most suit the client's state, so that the
// switch stays busy.
table Phone | unregistered: Int | idle: Int | in_call: Int {
  register  | 43                | 1         | 8
  dial      | 1                 | 43        | 8
  send      | 3                 | 3         | 24
  hang_up   | 1                 | 1         | 8
}

fn Kind.weight(self, mix: Mix, person: Person) -> Int {
  (for_instructor, for_others) = match mix {
    :calls => @calls
    :practice => @practice
    :pins => @pins
  }

  if person.is_instructor { for_instructor } else { for_others }
}

fn Phone.weight(self, switch: Fabric, person: Person) -> Int {
  port = person.port else return @unregistered
  if switch.is_idle(port) { @idle } else { @in_call }
}

fn draw<T: Copy>(edit rng: random.Rng, choices: [T], weight: fn(T) -> Int) -> T {
  weights = choices.map(choice => F64(weight(choice)))
  choices[rng.weighted(weights) else panic("there's nothing to draw")]
}

fn random_command(edit rng: random.Rng, mix: Mix, switch: Fabric, person: Person) -> Command {
  shape = switch.shape
  match draw(edit rng, Kind.all, kind => kind.weight(mix, person)) {
    :phone => random_phone_command(edit rng, switch, person)
    :explain => :explain(random_port(edit rng, switch), rng.below(shape.port_count() + 1))
    :matrix => :matrix
    :rearrange => :instruct(:rearrange(rng.below(4) != 0))
    :watch => :instruct(:watch(rng.below(4) != 0))
    :stats => :instruct(:stats)
    :reset_stats => :instruct(:reset_stats)
    :fail_unit => :instruct(:set_condition(random_unit(edit rng, shape), :failed))
    :retire => :instruct(:set_condition(random_unit(edit rng, shape), :retiring))
    :restore => :instruct(:set_condition(random_unit(edit rng, shape), :working))
    :place => {
      via: Int? = if rng.below(2) == 0 { rng.below(shape.middles + 1) } else { none }
      :instruct(:place(random_port(edit rng, switch), random_port(edit rng, switch), via))
    }
    :clear => :instruct(:clear(random_call_id(edit rng, switch)))
    :clear_all => :instruct(:clear_all)
    :set_pinned => :instruct(:set_pinned(random_call_id(edit rng, switch), rng.below(4) != 0))
  }
}

fn random_phone_command(edit rng: random.Rng, switch: Fabric, person: Person) -> Command {
  port = rng.below(switch.shape.port_count() + 1)
  own_id = switch.call_at(person.port else -1)?.id else 0
  id = if rng.below(8) == 0 { rng.choice(switch.calls)?.id else 1 } else { own_id }
  match draw(edit rng, Phone.all, kind => kind.weight(switch, person)) {
    :register => :register(port)
    :dial => :dial(port)
    :send => {
      padding = " ".repeat(if rng.below(3) == 0 { 30_000 } else { rng.below(3) })
      :send(id, " {rng.below(1000)}{padding}".bytes)
    }
    :hang_up => :hang_up(id)
  }
}

// This is a call's id, or the one after it, which may not be in use.
fn random_call_id(edit rng: random.Rng, switch: Fabric) -> Int {
  (rng.choice(switch.calls)?.id else 0) + rng.below(2)
}

// This is usually a middle unit, and sometimes one that doesn't exist.
fn random_unit(edit rng: random.Rng, shape: Shape) -> Unit {
  stage = draw(edit rng, Stage.all, stage => if stage is :middle { 6 } else { 1 })
  Unit { stage, number: rng.below(shape.units_in(stage) + 1) }
}

// This is usually an idle port, and sometimes one that doesn't exist.
fn random_port(edit rng: random.Rng, switch: Fabric) -> Int {
  ports: List<Int> = List.filled_by(switch.shape.port_count() + 1, port => port)
  suitable = if rng.below(8) == 0 { ports } else { ports.filter(port => switch.is_idle(port)) }
  suitable[rng.below(suitable.size)]
}

fn Both.gather_clients(edit self, mix: Mix) {
  ports = @model.switch.shape.port_count()
  if mix is :calls {
    for i in 0..ports + 3 {
      client = @join(is_instructor: i % 4 == 0)
      @run(client, :register(i))
    }
  } else {
    // Most ports are left unregistered, so that practice calls can crowd the switch.
    for i in 0..ports / 3 + 1 { _ = @join(is_instructor: i % 2 == 0) }
  }
}

fn Both.take_turn(edit self, edit rng: random.Rng, mix: Mix) {
  client = rng.choice(@model.people.keys()) else panic("everybody left")
  match rng.below(100) {
    0 => {
      @leave(client)
      _ = @join(is_instructor: rng.below(3) == 0)
    }
    1..=10 => @read(client)
    else => @run(client, random_command(edit rng, mix, @model.switch, @model.people[client]))
  }

  for other, person in @model.people {
    expect @real.has_output(other) == not person.output.is_empty()
    expect @real.is_held(other) == (person.held_by is not none)
    expect @real.is_guest(other) == (person.port is none and not person.is_instructor)
  }
}

fn walk(mix: Mix, shape: Shape, seed: Int, steps: Int) -> Both {
  var both = Both { real: Exchange(shape), model: Model { switch: Fabric(shape) } }
  var rng = random.new(seed)
  both.gather_clients(mix)
  for _ in 0..steps { both.take_turn(edit rng, mix) }
  for client in both.model.people.keys() { both.read(client) }
  both
}

test "every client is sent just what it should be" (seed: Int) {
  _ = walk(:calls, Shape { units: 3, ports_per_unit: 2, middles: 2 }, seed, steps: 400)
}

test "every client is sent just what it should be, in a long run with every kind of notice" {
  both = walk(:calls, Shape { units: 12, ports_per_unit: 4, middles: 3 }, seed: 1, steps: 40_000)
  expect both.holds > 0
  for part in [
    "data ", "incoming ", " hangup", " disconnected", " unit_failed", "event moved ",
    "event blocked ", "event missed ", " retired ", "ok stats reset", "longest_chain 2",
    "ok matrix", "move ", "entry_full", "exit_full", "rearrange_off",
  ] {
    expect both.transcript.any(line => line.contains(part))
  }
}

test "every client is sent just what it should be, among practice calls" (seed: Int) {
  _ = walk(:practice, Shape { units: 3, ports_per_unit: 3, middles: 3 }, seed, steps: 300)
}

test "every client is sent just what it should be, in a long lesson" {
  both = walk(:practice, Shape { units: 8, ports_per_unit: 4, middles: 3 }, seed: 1, steps: 20_000)
  for part in [
    " practice", " cleared", "ok clear 0", "ok clear 5", "data ", " unit_failed", "event moved ",
    "event blocked ",
  ] {
    expect both.transcript.any(line => line.contains(part))
  }
}

test "every client is sent just what it should be, among pinned calls" {
  shape = Shape { units: 8, ports_per_unit: each(3, 4), middles: 3 }
  both = walk(:pins, shape, seed: 1, steps: 20_000)
  for part in ["ok pin ", "ok unpin ", "data ", "event moved ", "ok explain blocked pinned"] {
    expect both.transcript.any(line => line.contains(part))
  }
}
