// A relay that carries calls through a modeled three-stage (Clos) telephone switch.
// README.md describes the protocol.

import cli
import net
import settings
import tasks
import server/config
import server/listener
import ./exchange { Exchange, Shared }
import ./outbox { Outbox }
import ./shape { PortCount, Shape, UnitCount, MiddleCount }
import ./talk
import ./traffic

// These rule out other routes around the claims in talk.stet.
claim never uses Exchange.make_instructor except [talk.sign_in]
claim never uses talk.answer except [talk.answer_lines]
claim never uses Exchange.run except [talk.run]
claim never uses Exchange.take_output except [talk.send_output, talk.leave]
claim never uses Outbox.take_all except [Exchange.take_output]
claim never uses Exchange.leave except [talk.leave]
claim never uses traffic.compare except [talk.compare]

claim never uses Exchange.tell except [
  talk.tell,
  Exchange.run,
  Exchange.leave,
  Exchange.make_instructor,
]

// Relays calls through a modeled three-stage telephone switch.
data Options is cli.Cli {
  listen: net.Address,            // where callers and instructors connect
  units: UnitCount = 4,           // how many entry units there are, and how many exit units
  ports_per_unit: PortCount = 4,  // how many ports each entry or exit unit has
  middles: MiddleCount = 4,       // how many middle units there are
}

// The exit code is 2 for a bad option, and 1 for any other failure.
fn main() {
  Options { listen: address, units, ports_per_unit, middles } = cli.read<Options>("switch")
  instructors = if settings.has("INSTRUCTORS") {
    config.tokens_from_env("INSTRUCTORS")
  } else {
    config.empty_tokens()
  }

  with Shared = exchange.new(Shape { units, ports_per_unit, middles }) {
    has_listened = listener.serve(
      address.host,
      address.port,
      talk.options,
      port => Console.line("listening on {address.line_with_port(port)}"),
      connection => talk.handle_connection(edit connection, instructors),
      talk.send_goodbye,
    )
    if not has_listened { tasks.quit(1) }
  }
}
