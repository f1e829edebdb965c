// The switch itself: the calls that it carries, and the paths that they take.
part proofs/fabric

import ./paths { Call, Ends, Side, is_open, no_link_is_shared }
import ./rearrange { Move, has_free_link, only_moved }
import ./shape { Shape }

pub type Fabric {
  pub readonly shape: Shape,
  pub readonly calls: List<Call> = [],  // oldest first
  pub rearranges: Bool = true,
  next_id: Int = 1,
}
  // No internal link carries two calls.
  claim no_link_is_shared(@calls)
  // No port is in two calls, and no two calls have the same id.
  claim every i, a in @calls {
    every j, b in @calls {
      i == j or (a.id != b.id and not a.has_port(b.from) and not a.has_port(b.to))
    }
  }
  // A call joins two different ports, through those ports' own units.
  claim every call in @calls {
    call.from != call.to and call.ends == ends_of(@shape, call.from, call.to) and call.id < @next_id
  }

pub type Refusal = own_port | in_call | busy | blocked

// A new call, and the calls that were moved to fit it.
pub data Connected { call: Call, moves: List<Move> }

pub fn Fabric.new(shape: Shape) -> Fabric { Fabric { shape } }

fn ends_of(shape: Shape, from: Size, to: Size) -> Ends {
  Ends { entry: shape.unit_of(from), exit: shape.unit_of(to) }
}

pub fn Fabric.call_at(self, port: Int) -> Call? { @calls.first_where(call => call.has_port(port)) }

pub fn Fabric.is_idle(self, port: Int) -> Bool {
  claim result == every call in @calls { call.from != port and call.to != port }

  not @calls.any(call => call.has_port(port))
}

fn Fabric.middles(self) -> List<Size> { List.filled_by(@shape.middles, middle => middle) }

// Sets up a call between two ports.
pub fn Fabric.connect(edit self, from: Size, to: Size) -> Connected fails Refusal {
  require @shape.has_port(from) and @shape.has_port(to)
  claim if fails { identical(self, old self) }

  // The new call is the one that was asked for, and the others change nothing but their middle
  // units.
  claim if succeeds {
    @calls.last() == result.call
      and result.call.from == from
      and result.call.to == to
      and only_moved(old @calls, @calls[..@calls.size - 1], @middles())
  }

  spec are_idle = from != to and (old self).is_idle(from) and (old self).is_idle(to)
  spec has_free_path = any middle in (old self).middles() {
    is_open(old @calls, ends_of(old @shape, from, to), middle)
  }

  // Two idle ports always connect, given rearrangement and enough middle units.
  claim if are_idle and @rearranges and @middles().size >= @shape.ports_per_unit { succeeds }

  // Calls are moved only if rearrangement is on, and there's no other way.
  claim if are_idle and has_free_path { succeeds and @calls[..@calls.size - 1] == old @calls }
  claim if not has_free_path and not @rearranges { fails }

  if from == to { fail Refusal.own_port }
  if not @is_idle(from) { fail Refusal.in_call }
  if not @is_idle(to) { fail Refusal.busy }

  ends = ends_of(@shape, from, to)
  middles = @middles()
  proof if middles.size >= @shape.ports_per_unit {
    unit_has_a_spare_link(self, middles, :entry, from)
    unit_has_a_spare_link(self, middles, :exit, to)
  }

  room = rearrange.make_room(edit @calls, middles, ends, @rearranges) else fail Refusal.blocked
  call = Call { id: @next_id, from, to, ends, middle: room.middle }
  @next_id += 1
  @calls.push(call)
  Connected { call, moves: room.moves }
}

// Ends the call with this id, if there is one.
pub fn Fabric.release(edit self, id: Int) {
  claim @calls == (old @calls).filter(call => call.id != id)

  @calls.retain(call => call.id != id)
}
