// The size of a switch, and how its units and ports are numbered.

pub type UnitCount = Int where 1 <= it <= 64
pub type PortCount = Int where 1 <= it <= 64
pub type MiddleCount = Int where 1 <= it <= 128

// There are `units` entry units, and as many exit units. Everything is numbered from 0.
pub data Shape { units: UnitCount, ports_per_unit: PortCount, middles: MiddleCount }

pub type Stage = entry | middle | exit

pub data Unit { stage: Stage, number: Int }

pub fn Shape.units_in(self, stage: Stage) -> Size {
  if stage is :middle { @middles } else { @units }
}

pub fn Shape.has_unit(self, unit: Unit) -> Bool { 0 <= unit.number < @units_in(unit.stage) }

pub fn Shape.all_units(self) -> List<Unit> {
  Stage.all.flat_map(stage => List.filled_by(@units_in(stage), number => Unit { stage, number }))
}

pub fn Shape.port_count(self) -> Size { @units * @ports_per_unit }

pub fn Shape.has_port(self, port: Int) -> Bool { 0 <= port < @port_count() }

// A port's calls enter at the entry unit with this number, and calls to it leave by that exit unit.
pub fn Shape.unit_of(self, port: Size) -> Size { port / @ports_per_unit }
