// The helpers that the tests in scenes/ share. Those run the real main on a simulated network and
// clock, so a wait takes no time and a race can be repeated.
import net
import server/scenarios { write_bytes }

pub const token = "a-token-for-these-tests"

// Starts the relay. Each setting is an environment variable, as "NAME=value", or else an argument.
pub fn with_relay(settings: [Str], scenario: fn()) {
  scenarios.run(main, settings: settings + ["--listen", "127.0.0.1:8090"], scenario)
}

// Starts a switch, by default with four units of two ports each, so that ports 0 and 1 are on unit
// 0, 2 and 3 on unit 1, and so on.
pub fn with_switch(middles: Int = 2, units: Int = 4, ports_per_unit: Int = 2, scenario: fn()) {
  options = "--units {units} --ports-per-unit {ports_per_unit} --middles {middles}"
  with_relay("INSTRUCTORS=ann:{token} {options}".words().list(), scenario)
}

// Sends text on the named connection, which stays open, and returns what arrives within a second.
pub fn send(connection: Str, text: Str) -> Text {
  write_bytes(connection, text, 1s).bytes().utf8_lossy()
}

pub fn receive(connection: Str) -> Text { send(connection, "") }

// Sends a line, and expects these lines back. " / " separates them.
pub fn expect_reply(connection: Str, line: Str, reply: Str) {
  expect send(connection, "{line}\n") == "{reply.replace(" / ", "\n")}\n"
}

// Expects this reply to be the last thing on the connection.
pub fn expect_last(connection: Str, text: Str, last: Str) {
  reply = write_bytes(connection, text, 1s)
  expect reply.bytes() == last
  expect reply.is_closed()
}

pub fn shown_calls(connection: Str) -> List<Text> {
  shown = send(connection, "show\n")
  shown.lines().filter(line => line.starts_with("call ")).map(line => "{line}")
}

// Registers a client on each of these ports. Its connection is named after the port, as in "p3".
pub fn register(ports: [Int]) {
  for port in ports {
    expect send("p{port}", "register {port}\n") == "ok port {port}\n"
  }
}

pub fn sign_in() {
  expect send("ann", "instructor {token}\n") == "ok instructor\n"
}

// Leaves call 1 on middle unit 0, with nothing waiting for either end.
pub fn connect_0_to_2() {
  register([0, 2])
  expect_reply("p0", "dial 2", "ok call 1 middle 0 moved 0")
  expect receive("p2") == "incoming 1 from 0\n"
}

// Leaves call 1 from port 0 to 4 on middle unit 0, and call 3 from 6 to 2 on middle unit 1. Ports 1
// and 3 are idle, but there's no free path from 1 to 3.
pub fn block_1_to_3() {
  register([0, 1, 2, 3, 4, 6, 7])
  expect send("p0", "dial 4\n") == "ok call 1 middle 0 moved 0\n"
  expect send("p7", "dial 1\n") == "ok call 2 middle 0 moved 0\n"
  expect send("p6", "dial 2\n") == "ok call 3 middle 1 moved 0\n"
  expect send("p7", "hangup 2\n") == "ok hangup 2\n"
  for port in [1, 2, 4] { _ = receive("p{port}") }
}

// Has Ann place these calls on an empty switch, each as (from, to, via), and pin those in `pins`.
pub fn lay_out(calls: [(Int, Int, Int)], pins: [Int] = []) {
  for i, (from, to, via) in calls {
    expect_reply("ann", "place {from} {to} via {via}", "ok call {i + 1} middle {via} moved 0")
  }

  for id in pins { expect_reply("ann", "pin {id}", "ok pin {id}") }
}

// For a call from port 2 to 3, with four ports to a unit, one chain is calls 1 and 2, and the other
// is calls 3, 4 and 5.
pub const two_chains: List<(Int, Int, Int)> = [
  (4, 0, 1),
  (5, 6, 0),
  (1, 8, 0),
  (9, 10, 1),
  (11, 12, 0),
]

pub fn expect_ok(socket: net.Conn, line: Str) {
  socket.add("{line}\n")
  expect socket.next() is some(reply) and reply.starts_with("ok ")
}

// Returns all that arrives until the relay closes the connection.
pub fn read_to_end(socket: net.Conn) -> Text {
  var bytes = List<u8>()
  while socket.next() is some(piece) { bytes.extend(piece) }
  bytes.utf8_lossy()
}

pub fn numbered_line(verb: Str, number: Int) -> Text { "{verb} 1 {number} {"x".repeat(8000)}\n" }
