// Compares blocking, by offering the same random calls to two empty copies of a switch: one with
// rearrangement off, and one with it on.
//
// Random idle ports dial each other until `load` percent of them are in use. Then up to half of the
// calls end, and the dialing goes on. A blocked call keeps its ports out of use for as long as it
// would have lasted, so what's offered next never depends on what a switch did.
import random
import ./fabric { Fabric }
import ./refusal { Refusal }
import ./tally { Comparison, Tally }

pub type DialCount = Int where 1 <= it <= 100_000
pub type Percent = Int where 1 <= it <= 100

pub data Trial { dials: DialCount, load: Percent, seed: Int }

data Run { switch: Fabric, tally: Tally = Tally() }

fn Run.dial(edit self, from: Size, to: Size) {
  connected = @switch.connect(from, to) catch refusal {
    if refusal is not :blocked { panic("a trial dials only idle ports that are in service") }
    return @tally.add_blocked()
  }

  @tally.add_connected(connected.moves.size)
}

fn Run.hang_up(edit self, port: Size) {
  if @switch.call_at(port) is some(call) { _ = @switch.release(call.id) }
}

// Uses the ports whose entry and exit units both work. It takes two of those, and enough dials to
// reach the load.
pub fn compare(switch: Fabric, trial: Trial) -> Comparison {
  ports: List<Size> = List.filled_by(switch.shape.port_count(), port => port)
  var idle = ports.filter(port => switch.is_in_service(port, port))
  if idle.size < 2 { fail Refusal.too_few_ports }

  peak_calls = max(1, idle.size * trial.load / 100 / 2)
  if trial.dials < peak_calls { fail Refusal.too_few_dials(peak_calls) }

  var off = Run { switch: switch.empty_copy(rearranges: false) }
  var on = Run { switch: switch.empty_copy(rearranges: true) }
  var offered = List<(Size, Size)>(), rng = random.new(trial.seed)
  for _ in 0..trial.dials {
    if offered.size == peak_calls {
      for _ in 0..rng.between(1, peak_calls.ceil_div(2)) {
        (from, to) = offered.swap_remove(rng.below(offered.size))
        idle.extend([from, to])
        off.hang_up(from)
        on.hang_up(from)
      }
    }

    from = idle.swap_remove(rng.below(idle.size))
    to = idle.swap_remove(rng.below(idle.size))
    offered.push((from, to))
    off.dial(from, to)
    on.dial(from, to)
  }

  Comparison { off: off.tally, on: on.tally }
}
