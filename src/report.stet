// Describes the switch in the protocol's words.
import ./fabric { Fabric }
import ./shape { Unit }

// As in "middle 2 retiring calls 3". A retiring unit is called retired once it's empty.
pub fn unit_line(switch: Fabric, unit: Unit) -> Text {
  calls = switch.calls.count(call => call.crosses(unit))
  condition = switch.condition(unit)
  state = if condition is :retiring and calls == 0 { "retired" } else { condition.name }
  "{unit.stage.name} {unit.number} {state} calls {calls}"
}
