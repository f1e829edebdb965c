import sim
import ./shape { Shape }

test "a connection that's stopped ends its call and frees its port" {
  sim.allow_panics(1)
  with Shared = exchange.new(Shape { units: 2, ports_per_unit: 1, middles: 1 }) {
    (caller, callee) = (join(), join())
    expect try_to_run(caller, :register(0)) and try_to_run(callee, :register(1))
    expect try_to_run(caller, :dial(1))
    tasks.isolated(() => {
      _session = Session { client: caller }
      panic("this stops the connection")
    }) catch tasks.StopReport(_) {}

    expect take_output(callee) == "ok port 1\nincoming 1 from 0\nended 1 disconnected\n"
    expect try_to_run(join(), :register(0))
  }
}
