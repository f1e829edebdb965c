// The size of a switch, and how its ports are numbered.

pub type UnitCount = Int where 1 <= it <= 64
pub type PortCount = Int where 1 <= it <= 64
pub type MiddleCount = Int where 1 <= it <= 128

// There are `units` entry units, and as many exit units. Everything is numbered from 0.
pub data Shape { units: UnitCount, ports_per_unit: PortCount, middles: MiddleCount }

pub fn Shape.port_count(self) -> Size { @units * @ports_per_unit }

pub fn Shape.has_port(self, port: Int) -> Bool { 0 <= port < @port_count() }

// A port's calls enter at the entry unit with this number, and calls to it leave by that exit unit.
pub fn Shape.unit_of(self, port: Size) -> Size { port / @ports_per_unit }
