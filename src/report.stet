// Describes the switch in the protocol's words.
import ./fabric { Connected, Fabric, Forecast }
import ./paths { Call }
import ./shape { Unit }

pub fn on_or_off(is_on: Bool) -> Str {
  if is_on { "on" } else { "off" }
}

// A retiring unit is called retired once it's empty.
pub fn state_of(switch: Fabric, unit: Unit) -> Text {
  condition = switch.condition(unit)
  if condition is :retiring and switch.calls_through(unit) == 0 {
    "retired"
  } else {
    condition.name
  }
}

// As in "middle 2 retiring calls 3".
pub fn unit_line(switch: Fabric, unit: Unit) -> Text {
  "{unit.stage.name} {unit.number} {state_of(switch, unit)} calls {switch.calls_through(unit)}"
}

pub fn call_line(call: Call) -> Text {
  "call {call.id} from {call.from} to {call.to}"
    + " entry {call.ends.entry} middle {call.middle} exit {call.ends.exit}"
    + (if call.is_practice { " practice" } else { "" })
    + (if call.is_pinned { " pinned" } else { "" })
}

pub fn connected_reply(connected: Connected) -> Text {
  "ok call {connected.call.id} middle {connected.call.middle} moved {connected.moves.size}"
}

// Lists the settings, the registered ports, the calls, every middle unit, and any other unit that
// isn't working.
pub fn overview(switch: Fabric, ports: [Int]) -> Text {
  shape = switch.shape
  var text =
    "switch units {shape.units} ports_per_unit {shape.ports_per_unit} middles {shape.middles}"
  text.add(" rearrange {on_or_off(switch.rearranges)}")
  text.add(" guarantee {on_or_off(switch.is_nonblocking())}\n")
  for unit in shape.all_units() {
    if unit.stage is :middle or switch.condition(unit) is not :working {
      text.add("unit {unit_line(switch, unit)}\n")
    }
  }

  text.add("ports{ports.sorted().map(port => " {port}").join("")}\n")
  for call in switch.calls { text.add("{call_line(call)}\n") }
  text
}

pub fn explanation(forecast: Forecast) -> Text {
  var text = "entry {forecast.ends.entry} free {list_or("none", forecast.free_at_entry, " ")}\n"
  text.add("exit {forecast.ends.exit} free {list_or("none", forecast.free_at_exit, " ")}\n")
  match forecast.outcome {
    :fits(room) => {
      for move in room.moves {
        text.add("move {move.call} middle {move.from} to {move.to}\n")
      }

      text.add("ok explain middle {room.middle} moved {room.moves.size}")
    }
    :blocked(obstacle) => text.add("ok explain blocked {obstacle.name}")
  }

  text
}

// Paull's matrix has a row for each entry unit and a column for each exit unit. A cell lists the
// middle units of the calls between those two.
pub fn matrix(switch: Fabric) -> Text {
  var text = ""
  for entry in 0..switch.shape.units {
    row = switch.calls.filter(call => call.ends.entry == entry)
    text.add("row {entry}:")
    for exit in 0..switch.shape.units {
      middles = row.filter(call => call.ends.exit == exit).map(call => call.middle).sorted()
      text.add(" {list_or("-", middles, ",")}")
    }

    text.add("\n")
  }

  text
}

fn list_or(if_empty: Str, numbers: [Size], separator: Str) -> Text {
  if numbers.is_empty() { if_empty } else { numbers.map(number => "{number}").join(separator) }
}
