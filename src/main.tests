// These tests run the real main on a simulated network and clock, so a wait takes no time and a
// race can be repeated.
import net
import tasks
import server/scenarios { checkpoint, close, send_sigterm, wait, write_bytes }

const token = "a-token-for-these-tests"

// Starts a switch, by default with four units of two ports each, so that ports 0 and 1 are on unit
// 0, 2 and 3 on unit 1, and so on.
fn with_switch(middles: Int = 2, units: Int = 4, ports_per_unit: Int = 2, scenario: fn()) {
  scenarios.run(
    main,
    settings: [
      "INSTRUCTORS=ann:{token}",
      "--listen",
      "127.0.0.1:8090",
      "--units",
      "{units}",
      "--ports-per-unit",
      "{ports_per_unit}",
      "--middles",
      "{middles}",
    ],
    scenario,
  )
}

// Sends text on the named connection, which stays open, and returns what arrives within a second.
fn send(connection: Str, text: Str) -> Text {
  write_bytes(connection, text, 1s).bytes().utf8_lossy()
}

fn receive(connection: Str) -> Text { send(connection, "") }

// Registers a client on each of these ports. Its connection is named after the port, as in "p3".
fn register(ports: [Int]) {
  for port in ports {
    expect send("p{port}", "register {port}\n") == "ok port {port}\n"
  }
}

fn sign_in() {
  expect send("ann", "instructor {token}\n") == "ok instructor\n"
}

// Expects this reply to be the last thing on the connection.
fn expect_last(connection: Str, text: Str, last: Str) {
  reply = write_bytes(connection, text, 1s)
  expect reply.bytes() == last
  expect reply.is_closed()
}

test "a port has one owner, until it leaves" with scenarios {
  with_switch(() => {
    expect send("a", "register 8\nregister 5\n") == "error no_such_port\nok port 5\n"
    expect send("a", "register 0\n") == "error already_registered\n"
    expect send("b", "register 5\r\n") == "error port_taken\n"
    close("a")
    wait(1s)
    expect send("b", "register 5\n") == "ok port 5\n"
    expect_last("b", "quit\n", "ok quit\n")
    expect send("c", "register 5\n") == "ok port 5\n"
  })
}

test "of clients that register at once, one gets the port" with scenarios {
  with_switch(() => {
    replies = simulate(only: [], () => tasks.map_index(3, i => send("client-{i}", "register 1\n")))
    expect replies.sorted() == ["error port_taken\n", "error port_taken\n", "ok port 1\n"]
  })
}

test "a bad line closes a guest's connection, but not a caller's" with scenarios {
  with_switch(() => {
    expect_last("guest", "hello\nregister 0\n", "error bad_command\n")
    expect send("a", "\nregister 0\nhello\n") == "ok port 0\nerror bad_command\n"
    expect_last("a", "x".repeat(8193) + "\n", "bye line_too_long\n")
  })
}

test "a line may have 8,192 bytes, and what came before a longer one is answered" with scenarios {
  with_switch(() => {
    register([0, 2])
    expect send("p0", "dial 2\n") == "ok call 1 middle 0 moved 0\n"
    payload = "x".repeat(8192 - "send 1 ".size)
    end = each("\n", "\r\n")
    expect_last(
      "p0",
      "send 1 {payload}{end}send 1 {payload}y{end}",
      "ok sent 1\nbye line_too_long\n",
    )
    expect receive("p2") == "incoming 1 from 0\ndata 1 {payload}\nended 1 disconnected\n"
  })
}

test "a guest has five silent minutes, and a caller or an instructor any number" with scenarios {
  with_switch(() => {
    sign_in()
    register([0])
    (line, refusal) = each(("dial 0", "not_registered"), ("register 0", "port_taken"))
    expect_reply("guest", line, "error {refusal}")
    wait(295s)
    expect receive("guest") == ""
    wait(10s)
    expect_last("guest", "", "bye idle\n")
    wait(1h)
    expect send("ann", "hello\nwatch on\n") == "error bad_command\nok watch on\n"
    expect_reply("p0", "register 0", "error already_registered")
  })
}

test "a shutdown doesn't wait for an idle caller" with scenarios {
  with_switch(() => {
    expect send("a", "register 0\n") == "ok port 0\n"
    since = checkpoint()
    send_sigterm()
    expect since.exit_codes() == [0]
    expect checkpoint().at - since.at < 1000
    expect receive("a") == "bye shutting_down\n"
  })
}

test "either end can hang up, and the other is told" with scenarios {
  with_switch(() => {
    register([0, 2])
    expect send("p0", "dial 2\n") == "ok call 1 middle 0 moved 0\n"
    expect send("p2", "hangup 1\n") == "incoming 1 from 0\nok hangup 1\n"
    expect send("p0", "dial 2\nhangup 2\n")
      == "ended 1 hangup\nok call 2 middle 0 moved 0\nok hangup 2\n"
    expect receive("p2") == "incoming 2 from 0\nended 2 hangup\n"
  })
}

test "a caller that disconnects ends its call" with scenarios {
  with_switch(() => {
    register([0, 2, 4])
    expect send("p0", "dial 2\n") == "ok call 1 middle 0 moved 0\n"
    close("p0")
    wait(1s)
    expect receive("p2") == "incoming 1 from 0\nended 1 disconnected\n"
    expect send("p4", "dial 0\ndial 2\n") == "error nobody_there\nok call 2 middle 0 moved 0\n"
  })
}

test "a refused dial or hangup says why" with scenarios {
  with_switch(() => {
    expect send("guest", "dial 0\nhangup 1\n") == "error not_registered\n".repeat(2)
    register([0, 2, 4])
    expect send("p0", "dial 8\ndial 1\n") == "error no_such_port\nerror nobody_there\n"
    expect send("p0", "dial 0\ndial 2\n") == "error own_port\nok call 1 middle 0 moved 0\n"
    expect send("p0", "dial 4\nhangup 2\n") == "error in_call\nerror no_such_call\n"
    expect send("p4", "dial 0\ndial 2\nhangup 1\n")
      == "error busy\nerror busy\nerror no_such_call\n"
  })
}

test "of callers that dial one port at once, one gets through" with scenarios {
  with_switch(() => {
    register([0, 1, 2, 5])
    replies = simulate(only: [], () => tasks.map_index(3, i => send("p{i}", "dial 5\n")))
    expect replies.sorted() == ["error busy\n", "error busy\n", "ok call 1 middle 0 moved 0\n"]
  })
}

test "data goes both ways, and only along its own call" with scenarios {
  with_switch(() => {
    register([0, 2, 4])
    expect send("p0", "send 1 early\n") == "error no_such_call\n"
    expect send("p0", "dial 2\nsend 1 hi there\n") == "ok call 1 middle 0 moved 0\nok sent 1\n"
    expect send("p4", "send 1 intruder\n") == "error no_such_call\n"
    expect send("p2", "send 1 \n") == "incoming 1 from 0\ndata 1 hi there\nok sent 1\n"
    expect receive("p0") == "data 1 \n"

    // Port 0 sends on, unaware that it has been hung up on and dialed by someone else.
    expect send("p2", "hangup 1\n") == "ok hangup 1\n"
    expect send("p4", "dial 0\n") == "ok call 2 middle 0 moved 0\n"
    expect send("p0", "send 1 secret\n")
      == "ended 1 hangup\nincoming 2 from 4\nerror no_such_call\n"
    expect receive("p4") == ""
  })
}

test "a payload needn't be text" with scenarios {
  with_switch(() => {
    connect_0_to_2()
    payload: List<u8> = [0, 255, 27, ' ', 128]
    _ = write_bytes("p0", concat(["send 1 ", payload, "\n"]), 1s)
    expect write_bytes("p2", "", 1s).bytes() == concat(["data 1 ", payload, "\n"])
  })
}

fn numbered_line(verb: Str, number: Int) -> Text { "{verb} 1 {number} {"x".repeat(8000)}\n" }

// Has port 0 call port 2, which doesn't read, and send until it's held up. Returns how many lines
// it sent, counting the one that's held.
fn send_until_held() -> Int {
  connect_0_to_2()
  for number in 0..100 {
    reply = send("p0", numbered_line("send", number))
    if reply == "" { return number + 1 }
    expect reply == "ok sent 1\n"
  }

  panic("the sender was never held up")
}

test "a sender waits for a slow receiver, and nothing is lost" with scenarios {
  with_switch(() => {
    count = send_until_held()
    expect send("p0", "hangup 1\n") == ""
    expected = List.filled_by(count, number => numbered_line("data", number)).join("")
    expect receive("p2") == expected + "ended 1 hangup\n"
    expect receive("p0") == "ok sent 1\nok hangup 1\n"
  })
}

test "a receiver that never reads is disconnected, which frees its sender" with scenarios {
  with_switch(() => {
    _ = send_until_held()
    wait(2m)
    expect receive("p0") == "ended 1 disconnected\nerror no_such_call\n"
  })
}

test "a receiver has a minute to read" with scenarios {
  with_switch(() => {
    _ = send_until_held()
    wait(50s)
    expect receive("p0") == ""
    wait(15s)
    expect receive("p0") == "ended 1 disconnected\nerror no_such_call\n"
  })
}

// Returns all that arrives until the relay closes the connection.
fn read_to_end(socket: net.Conn) -> Text {
  var bytes = List<u8>()
  while socket.next() is some(piece) { bytes.extend(piece) }
  bytes.utf8_lossy()
}

test "a sender that closes its sending side while it's held up loses nothing" with scenarios {
  with_switch(() => {
    register([2])
    socket = net.connect("127.0.0.1", 8090)
    socket.add("register 0\ndial 2\n")
    for number in 0..22 { socket.add(numbered_line("send", number)) }
    Net.shutdown(socket)
    wait(10s)
    expect send("guest", "show\n").contains("\ncall 1 from 0 to 2 ")  // It's still held up.

    data = List.filled_by(22, number => numbered_line("data", number)).join("")
    expect receive("p2") == "incoming 1 from 0\n{data}ended 1 disconnected\n"
    expect read_to_end(socket)
      == "ok port 0\nok call 1 middle 0 moved 0\n" + "ok sent 1\n".repeat(22)
  })
}

// Leaves port 2 idle, with a full outbox.
fn leave_backlog() {
  register([0, 2])
  expect send("p0", "dial 2\n") == "ok call 1 middle 0 moved 0\n"
  for id in 1..100 {
    expect send("p0", "send {id} {"x".repeat(8000)}\n") == "ok sent {id}\n"
    if send("p0", "hangup {id}\ndial 2\n") == "ok hangup {id}\n" { return }
  }

  panic("the dial was never held up")
}

test "a dial waits for an idle port to catch up on its reading" with scenarios {
  with_switch(() => {
    leave_backlog()
    expect receive("p2").ends_with(" from 0\n")
    expect receive("p0").starts_with("ok call ")
  })
}

test "of callers that wait for one port, one gets through and the others hear so" with scenarios {
  with_switch(() => {
    leave_backlog()
    register([4, 6])
    for caller in ["p4", "p6"] { expect send(caller, "dial 2\n") == "" }
    _ = receive("p2")
    replies = ["p0", "p4", "p6"].map(caller => receive(caller)).sorted()
    expect replies[..2] == ["error busy\n", "error busy\n"] and replies[2].starts_with("ok call ")
  })
}

test "a dial that waits for a port is answered when that port's client leaves" with scenarios {
  with_switch(() => {
    leave_backlog()
    close("p2")
    wait(1s)
    expect receive("p0") == "error nobody_there\n"
  })
}

test "a sender that's held up still gets its own output" with scenarios {
  with_switch(() => {
    sign_in()
    _ = send("p0", "instructor {token}\nwatch on\n")
    register([0, 2])
    _ = send("p0", "dial 2\n")
    for number in 0..100 {
      if send("p0", numbered_line("send", number)) == "" { break }
    }

    _ = send("ann", "rearrange off\n")
    expect receive("p0") == "event rearrange off\n"
    _ = receive("p2")
    expect receive("p0") == "ok sent 1\n"
  })
}

test "a caller whose dial is held up can be dialed" with scenarios {
  with_switch(() => {
    leave_backlog()
    register([4])
    id = send("p4", "dial 0\n").words().get(2)?.to_int() else panic("no call")
    expect receive("p0") == "incoming {id} from 4\nerror in_call\n"
  })
}

test "a shutdown doesn't wait forever for a sender that's held up" with scenarios {
  with_switch(() => {
    _ = send_until_held()
    since = checkpoint()
    send_sigterm()
    expect since.exit_codes() == [0]
    expect receive("p0") == "bye shutting_down\n"
  })
}

// Leaves call 1 from port 0 to 4 on middle unit 0, and call 3 from 6 to 2 on middle unit 1. Ports 1
// and 3 are idle, but there's no free path from 1 to 3.
fn block_1_to_3() {
  register([0, 1, 2, 3, 4, 6, 7])
  expect send("p0", "dial 4\n") == "ok call 1 middle 0 moved 0\n"
  expect send("p7", "dial 1\n") == "ok call 2 middle 0 moved 0\n"
  expect send("p6", "dial 2\n") == "ok call 3 middle 1 moved 0\n"
  expect send("p7", "hangup 2\n") == "ok hangup 2\n"
  for port in [1, 2, 4] { _ = receive("p{port}") }
}

// Sends four lines along a call in each of `directions`, as (sender, receiver), while `disturb`
// runs. Expects each end to get its replies and its data, in order, and nothing else.
fn race_with_data(call: Int, directions: [(Str, Str)], disturb: concurrent fn()) {
  lines = List.filled_by(4, i => "{call} line {i}\n")
  stream = lines.map(line => "send {line}").join("")
  (replies, _) = simulate(
    only: [],
    () => tasks.all(() => tasks.map(directions, ((sender, _)) => send(sender, stream)), disturb),
  )

  var heard = Map<Text, Text>()
  for i, (sender, _) in directions {
    expect replies[i].count("ok sent {call}\n") == 4
    heard[sender] = replies[i].replace("ok sent {call}\n", "")
  }

  data = lines.map(line => "data {line}").join("")
  for (_, receiver) in directions {
    early = heard.swap_remove(receiver) else ""
    expect early + receive(receiver) == data
  }

  expect heard.all((_, rest) => rest == "")
}

test "data stays whole and in order while its call is moved" with scenarios {
  with_switch(() => {
    block_1_to_3()
    race_with_data(3, [("p6", "p2")], () => {
      expect_reply("p1", "dial 3", "ok call 4 middle 1 moved 1")
    })

    expect_reply("p6", "send 3 last", "ok sent 3")
    expect receive("p2") == "data 3 last\n"
  })
}

test "both ends' data stays in order while an instructor keeps moving their call" with scenarios {
  with_switch(() => {
    sign_in()
    connect_0_to_2()
    race_with_data(1, [("p0", "p2"), ("p2", "p0")], () => {
      replies = send("ann", "fail middle 0\nrestore middle 0\nretire middle 1\n")
      expect replies.count(" moved 1 dropped 0\n") == 2
    })
  })
}

// Leaves call 1 on middle unit 0, with nothing waiting for either end.
fn connect_0_to_2() {
  register([0, 2])
  expect_reply("p0", "dial 2", "ok call 1 middle 0 moved 0")
  expect receive("p2") == "incoming 1 from 0\n"
}

test "only an instructor can give instructions" with scenarios {
  with_switch(() => {
    sign_in()
    register([0])
    for instruction in [
      "rearrange off", "fail entry 0", "retire middle 0", "restore exit 0", "watch on",
      "compare 10 50 1", "stats", "stats reset", "place 2 4", "place 0 8", "place 2 4 via 0",
      "clear 1", "clear all", "pin 1", "unpin 1",
    ] {
      expect send("p0", "{instruction}\n") == "error not_instructor\n"
      expect send("guest", "{instruction}\n") == "error not_instructor\n"
    }

    expect_last("p0", "instructor guess\nrearrange off\n", "error wrong_token\n")
  })
}

test "with no tokens set, nobody is an instructor" with scenarios {
  scenarios.run(main, settings: ["--listen", "127.0.0.1:8090"], () => {
    expect_last("ann", "instructor {token}\n", "error wrong_token\n")
  })
}

test "blocking is counted separately with rearrangement off and on" with scenarios {
  with_switch(() => {
    sign_in()
    block_1_to_3()
    expect send("ann", "stats reset\nrearrange off\n") == "ok stats reset\nok rearrange off\n"
    expect send("p1", "dial 3\ndial 2\n") == "error blocked\nerror busy\n"
    expect receive("p3") == ""
    expect send("ann", "rearrange on\n") == "ok rearrange on\n"
    expect send("p1", "dial 3\n") == "ok call 4 middle 1 moved 1\n"
    expect send("ann", "stats\n").lines() == [
      "tally off dials 1 blocked 1 (100.00%) rearranged 0 moves 0 longest_chain 0",
      "tally on dials 1 blocked 0 (0.00%) rearranged 1 moves 1 longest_chain 1",
      "ok stats",
    ]
  })
}

test "a call carries on while its unit retires" with scenarios {
  with_switch(() => {
    sign_in()
    register([0, 1, 2, 4])
    expect send("p0", "dial 2\n") == "ok call 1 middle 0 moved 0\n"
    expect send("p1", "dial 4\n") == "ok call 2 middle 1 moved 0\n"
    expect send("ann", "retire middle 2\nretire entry 4\n") == "error no_such_unit\n".repeat(2)
    expect send("ann", "retire middle 0\n") == "ok middle 0 retiring calls 1 moved 0 dropped 0\n"
    expect send("p0", "send 1 before\n") == "ok sent 1\n"
    expect send("p1", "hangup 2\ndial 4\n") == "ok hangup 2\nerror blocked\n"
    expect send("ann", "retire middle 0\n") == "ok middle 0 retired calls 0 moved 0 dropped 0\n"
    expect send("p0", "send 1 after\n") == "ok sent 1\n"
    expect receive("p2") == "incoming 1 from 0\ndata 1 before\ndata 1 after\n"
    expect send("ann", "restore middle 0\n") == "ok middle 0 working calls 0 moved 0 dropped 0\n"
    expect send("p1", "dial 4\n") == "ok call 3 middle 0 moved 0\n"
  })
}

test "a failure moves the calls that it can, and tells both ends of the others" with scenarios {
  with_switch(() => {
    sign_in()
    register([0, 1, 2, 4, 6, 7])
    expect send("p0", "dial 2\n") == "ok call 1 middle 0 moved 0\n"
    expect send("p1", "dial 4\n") == "ok call 2 middle 1 moved 0\n"
    expect send("p6", "dial 7\nsend 3 a\n") == "ok call 3 middle 0 moved 0\nok sent 3\n"
    expect send("p0", "send 1 last\n") == "ok sent 1\n"
    expect send("ann", "fail middle 0\n") == "ok middle 0 failed calls 0 moved 1 dropped 1\n"
    expect send("p0", "send 1 lost\n") == "ended 1 unit_failed\nerror no_such_call\n"
    expect receive("p2") == "incoming 1 from 0\ndata 1 last\nended 1 unit_failed\n"
    expect send("p6", "send 3 b\n") == "ok sent 3\n"
    expect receive("p7") == "incoming 3 from 6\ndata 3 a\ndata 3 b\n"

    expect send("ann", "fail entry 0\n") == "ok entry 0 failed calls 0 moved 0 dropped 1\n"
    expect send("p0", "dial 2\n") == "error out_of_service\n"
    expect send("p2", "dial 0\n") == "ok call 4 middle 1 moved 0\n"
  })
}

test "anyone can see the switch" with scenarios {
  with_switch(() => {
    sign_in()
    block_1_to_3()
    _ = send("ann", "fail exit 3\nretire entry 0\n")
    expect send("guest", "show\n").lines() == [
      "switch units 4 ports_per_unit 2 middles 2 rearrange on guarantee on",
      "unit entry 0 retiring calls 1",
      "unit middle 0 working calls 1",
      "unit middle 1 working calls 1",
      "unit exit 3 failed calls 0",
      "ports 0 1 2 3 4 6 7",
      "call 1 from 0 to 4 entry 0 middle 0 exit 2",
      "call 3 from 6 to 2 entry 3 middle 1 exit 1",
      "ok show",
    ]
    _ = send("ann", "retire middle 1\n")
    expect send("guest", "show\n").contains("rearrange on guarantee off\n")
  })
}

test "each option sets its own part of the switch, and ports are shown in order" with scenarios {
  (options, shape) = each(
    ("", "units 4 ports_per_unit 4 middles 4"),
    ("--units 3 --ports-per-unit 5 --middles 9", "units 3 ports_per_unit 5 middles 9"),
  )
  scenarios.run(main, settings: "--listen 127.0.0.1:8090 {options}".words().list(), () => {
    register([14, 3, 10])
    shown = send("guest", "show\n")
    expect shown.starts_with("switch {shape} rearrange on guarantee on\n")
    expect shown.ends_with("\nports 3 10 14\nok show\n")
  })
}

test "a watcher sees each move, and the end of a retirement" with scenarios {
  with_switch(() => {
    sign_in()
    block_1_to_3()
    expect send("ann", "watch on\nrearrange off\n")
      == "ok watch on\nevent rearrange off\nok rearrange off\n"
    _ = send("p1", "dial 3\n")
    expect send("ann", "rearrange on\n")
      == "event blocked from 1 to 3\nevent rearrange on\nok rearrange on\n"
    _ = send("p1", "dial 3\n")
    expect send("ann", "retire middle 1\n").lines() == [
      "event moved 3 middle 1 to 0",
      "event call 4 from 1 to 3 entry 0 middle 1 exit 1",
      "event unit middle 1 retiring calls 1",
      "ok middle 1 retiring calls 1 moved 0 dropped 0",
    ]
    _ = send("p0", "hangup 1\n")
    _ = send("p6", "quit\n")
    expect send("ann", "watch off\n").lines() == [
      "event ended 1 hangup",
      "event ended 3 disconnected",
      "event moved 4 middle 1 to 0",
      "event unit middle 1 retired calls 0",
      "ok watch off",
    ]
    _ = send("p1", "hangup 4\n")
    expect receive("ann") == ""
  })
}

test "a watcher sees the calls that `rearrange on` takes off a retiring unit" with scenarios {
  with_switch(middles: 3, () => {
    sign_in()
    block_1_to_3()
    expect send("p1", "dial 3\n") == "ok call 4 middle 2 moved 0\n"
    _ = send("ann", "rearrange off\nretire middle 2\nwatch on\n")
    expect send("ann", "rearrange on\n").lines() == [
      "event rearrange on",
      "event moved 3 middle 1 to 0",
      "event moved 4 middle 2 to 1",
      "event unit middle 2 retired calls 0",
      "ok rearrange on",
    ]
  })
}

test "a comparison repeats for a seed, and leaves the live switch alone" with scenarios {
  with_switch(() => {
    sign_in()
    block_1_to_3()
    before = send("ann", "show\nstats\n")
    reply = send("ann", "compare 500 100 1\n")
    [off, on, "ok compare"] = reply.lines() else panic("not a comparison")
    expect off.starts_with("tally off dials 500 blocked ") and not off.contains("blocked 0 ")
    expect on.starts_with("tally on dials 500 blocked 0 ")
    expect send("ann", "compare 500 100 1\n") == reply
    expect send("ann", "compare 500 100 2\n") != reply
    expect send("ann", "show\nstats\n") == before
  })
}

test "a comparison gives the figures in README.md's lesson" with scenarios {
  with_switch(() => {
    sign_in()
    expect write_bytes("ann", "compare 10000 100 1\n", 1m).bytes().utf8_lossy().lines() == [
      "tally off dials 10000 blocked 308 (3.08%) rearranged 0 moves 0 longest_chain 0",
      "tally on dials 10000 blocked 0 (0.00%) rearranged 235 moves 235 longest_chain 1",
      "ok compare",
    ]
    for number in 0..4 { _ = send("ann", "retire entry {number}\n") }
    expect send("ann", "compare 10 100 1\n") == "error too_few_ports\n"
  })
}

test "a newcomer can ask for help" with scenarios {
  with_switch(() => {
    reply = send("guest", "help\nregister 0\n")
    expect reply.starts_with("help for callers: register PORT, ")
    for usage in [
      "place FROM TO [via MIDDLE]",
      "clear CALL|all",
      "explain FROM TO",
      "matrix",
      " pin CALL",
      "unpin CALL",
    ] {
      expect reply.contains(usage)
    }

    expect reply.ends_with("\nok help\nok port 0\n")
  })
}

test "a backlog of data survives the failure of the unit that it crossed" with scenarios {
  with_switch(() => {
    sign_in()
    count = send_until_held()
    expect send("ann", "fail middle 0\n") == "ok middle 0 failed calls 0 moved 1 dropped 0\n"
    expect receive("p2") == List.filled_by(count, number => numbered_line("data", number)).join("")
    expect receive("p0") == "ok sent 1\n"
  })
}

test "a sender that's held up hears at once that its call was dropped" with scenarios {
  with_switch(() => {
    sign_in()
    count = send_until_held()
    _ = send("ann", "fail exit 1\n")
    expect receive("p0") == "ended 1 unit_failed\nerror no_such_call\n"
    accepted = List.filled_by(count - 1, number => numbered_line("data", number)).join("")
    expect receive("p2") == accepted + "ended 1 unit_failed\n"
  })
}

fn expect_ok(socket: net.Conn, line: Str) {
  socket.add("{line}\n")
  expect socket.next() is some(reply) and reply.starts_with("ok ")
}

// Has each of the first `count` ports call one of the next `count`, and send until it's held up.
// The calls last for as long as the sockets that this returns.
fn stall_calls(count: Int, callees_watch: Bool = false) -> List<net.Conn> {
  var sockets = List<net.Conn>()
  for port in 0..2 * count {
    sockets.push(net.connect("127.0.0.1", 8090))
    expect_ok(sockets[port], "register {port}")
  }

  for port in 0..count { expect_ok(sockets[port], "dial {count + port}") }
  for port in 0..count {
    if callees_watch {
      _ = sockets[count + port].next()  // This is the notice of its call.
      for line in ["instructor {token}", "watch on"] { expect_ok(sockets[count + port], line) }
    }

    sockets[port].add("send {port + 1} {"x".repeat(8000)}\n".repeat(22))
  }

  wait(1s)
  sockets
}

test "an instructor can fail a unit whose 64 calls all have a backlog" with scenarios {
  with_switch(middles: 128, units: 64, ports_per_unit: 64, () => {
    sign_in()
    _stalled = stall_calls(64)
    expect send("ann", "fail entry 0\n") == "ok entry 0 failed calls 0 moved 0 dropped 64\n"
  })
}

// Every event here goes to 200 full outboxes.
test "others' backlogs make no command fail, and keep no client from leaving" with scenarios {
  set_time_limit(120s)
  with_switch(middles: 128, units: 64, ports_per_unit: 64, () => {
    sign_in()
    register([4000, 4001, 4002, 4003])
    _stalled = stall_calls(200, callees_watch: true)
    for (client, line, reply) in [
      ("p4000", "dial 4001", "ok call 201 middle 0 moved 0"),
      ("p4000", "send 201 hello", "ok sent 201"),
      ("p4000", "hangup 201", "ok hangup 201"),
      ("p4000", "dial 4001", "ok call 202 middle 0 moved 0"),
      ("p4002", "dial 4003", "ok call 203 middle 1 moved 0"),
      ("p4002", "show", "ok show"),
      ("p4002", "quit", "ok quit"),
      ("ann", "rearrange off", "ok rearrange off"),
      ("ann", "retire middle 100", "ok middle 100 retired calls 0 moved 0 dropped 0"),
      ("ann", "restore middle 100", "ok middle 100 working calls 0 moved 0 dropped 0"),
      ("ann", "fail middle 0", "ok middle 0 failed calls 0 moved 5 dropped 0"),
      ("ann", "fail exit 4", "ok exit 4 failed calls 0 moved 0 dropped 64"),
      ("ann", "place 4010 4011", "ok call 204 middle 2 moved 0"),
      ("ann", "place 4012 4013 via 9", "ok call 205 middle 9 moved 0"),
      ("ann", "clear 204", "ok clear 1"),
      ("ann", "clear all", "ok clear 1"),
      ("ann", "stats", "ok stats"),
      ("ann", "compare 20 1 1", "ok compare"),
    ] {
      expect send(client, "{line}\n").lines().last() == reply
    }

    close("p4000")
    wait(1s)
    expect receive("p4001").ends_with("\nended 202 disconnected\n")
    expect receive("p4003").ends_with("\nended 203 disconnected\n")
    for port in [4000, 4002] {
      expect send("next-{port}", "register {port}\n") == "ok port {port}\n"
    }
  })
}

test "an instructor that closes its sending side still gets its comparison" with scenarios {
  with_switch(() => {
    socket = net.connect("127.0.0.1", 8090)
    socket.add("instructor {token}\ncompare 500 100 1\nstats reset\n")
    Net.shutdown(socket)
    expect read_to_end(socket).ends_with("\nok compare\nok stats reset\n")
  })
}

test "instructors that compare at once each get their own figures" with scenarios {
  with_switch(() => {
    lines = List.filled_by(3, i => "instructor {token}\ncompare {i + 4} 100 1\n")
    alone = List.filled_by(3, i => send("first-{i}", lines[i]))
    expect alone.all(reply => reply.ends_with("\nok compare\n"))
    expect simulate(only: [], () => tasks.map_index(3, i => send("next-{i}", lines[i]))) == alone
  })
}

test "an instructor can sign in with a token of several words" with scenarios {
  phrase = "correct horse battery staple"
  scenarios.run(main, settings: ["INSTRUCTORS=ann:{phrase}", "--listen", "127.0.0.1:8090"], () => {
    expect send("ann", "instructor {phrase}\n") == "ok instructor\n"
    for i, wrong in ["correct", "{phrase} too", "correct  horse battery staple"] {
      expect_last("guest-{i}", "instructor {wrong}\n", "error wrong_token\n")
    }
  })
}

test "anyone can see the matrix, whose cells are in numerical order" with scenarios {
  with_switch(middles: 11, () => {
    sign_in()
    register([0, 1, 2, 3, 4, 6])
    for middle in 0..10 { _ = send("ann", "retire middle {middle}\n") }
    expect send("p0", "dial 2\n") == "ok call 1 middle 10 moved 0\n"
    _ = send("ann", "restore middle 9\n")
    expect send("p1", "dial 3\n") == "ok call 2 middle 9 moved 0\n"
    expect send("p6", "dial 4\n") == "ok call 3 middle 9 moved 0\n"
    expect send("ann", "retire middle 10\n") == "ok middle 10 retiring calls 1 moved 0 dropped 0\n"
    expect send("guest", "matrix\n").lines()
      == ["row 0: - 9,10 - -", "row 1: - - - -", "row 2: - - - -", "row 3: - - 9 -", "ok matrix"]
  })
}

test "anyone can ask what a dial would do, which changes nothing" with scenarios {
  with_switch(() => {
    sign_in()
    block_1_to_3()
    before = send("ann", "watch on\nshow\nstats\n").trim_prefix("ok watch on\n")
    links = "entry 0 free 1\nexit 1 free 0\n"
    expect send("guest", "explain 1 3\n")
      == "{links}move 3 middle 1 to 0\nok explain middle 1 moved 1\n"
    expect send("guest", "explain 5 7\n")
      == "entry 2 free 0 1\nexit 3 free 0 1\nok explain middle 0 moved 0\n"
    _ = send("ann", "rearrange off\n")
    expect send("guest", "explain 1 3\n") == "{links}ok explain blocked rearrange_off\n"
    expect send("ann", "rearrange on\nshow\nstats\n")
      == "event rearrange on\nok rearrange on\n{before}"
    expect send("p1", "dial 3\n") == "ok call 4 middle 1 moved 1\n"
  })
}

test "a refused explain gives the first reason that applies" with scenarios {
  with_switch(() => {
    sign_in()
    block_1_to_3()
    _ = send("ann", "retire entry 0\nretire exit 2\n")
    for (ports, reason) in [
      ("8 8", "no_such_port"),
      ("8 0", "no_such_port"),
      ("0 8", "no_such_port"),
      ("0 0", "own_port"),
      ("0 4", "in_call"),
      ("4 3", "in_call"),
      ("1 4", "busy"),
      ("1 3", "out_of_service"),
      ("3 5", "out_of_service"),
    ] {
      expect send("guest", "explain {ports}\n") == "error {reason}\n"
    }
  })
}

test "a practice call holds its ports, has no data, and outlasts its instructor" with scenarios {
  with_switch(() => {
    sign_in()
    expect_last("ann", "place 0 4\nquit\n", "ok call 1 middle 0 moved 0\nok quit\n")
    expect send("p1", "register 0\nregister 4\n") == "error port_taken\n".repeat(2)
    register([1, 2])
    expect send("p1", "dial 0\ndial 4\n") == "error busy\n".repeat(2)
    expect send("p1", "send 1 hello\nhangup 1\n") == "error no_such_call\n".repeat(2)
    expect send("p1", "dial 2\ndial 4\n") == "ok call 2 middle 1 moved 0\nerror in_call\n"
    expect send("guest", "show\n").lines().last_items(4) == [
      "ports 1 2",
      "call 1 from 0 to 4 entry 0 middle 0 exit 2 practice",
      "call 2 from 1 to 2 entry 0 middle 1 exit 1",
      "ok show",
    ]
  })
}

test "a practice call moves and is dropped like any other, but isn't counted" with scenarios {
  with_switch(() => {
    sign_in()
    before = send("ann", "stats\ncompare 500 100 1\n")
    expect send("ann", "watch on\nplace 0 4\nfail middle 0\nplace 1 2\nfail exit 2\n").lines() == [
      "ok watch on",
      "event call 1 from 0 to 4 entry 0 middle 0 exit 2 practice",
      "ok call 1 middle 0 moved 0",
      "event moved 1 middle 0 to 1",
      "event unit middle 0 failed calls 0",
      "ok middle 0 failed calls 0 moved 1 dropped 0",
      "event blocked from 1 to 2",
      "error blocked",
      "event ended 1 unit_failed",
      "event unit exit 2 failed calls 0",
      "ok exit 2 failed calls 0 moved 0 dropped 1",
    ]
    register([0, 4])
    _ = send("ann", "restore middle 0\nrestore exit 2\nplace 1 2\n")
    expect send("ann", "stats\ncompare 500 100 1\n") == before
  })
}

test "a refused place gives the first reason that applies, and changes nothing" with scenarios {
  with_switch(() => {
    sign_in()
    register([7])
    _ = send("ann", "place 0 4\nretire entry 0\nretire exit 2\nwatch on\n")
    before = send("ann", "show\n")
    for (words, reason) in [
      ("8 7", "no_such_port"),
      ("7 8", "no_such_port"),
      ("7 7", "port_taken"),
      ("0 7", "port_taken"),
      ("7 0", "port_taken"),
      ("0 0", "own_port"),
      ("0 4", "in_call"),
      ("4 3", "in_call"),
      ("1 4", "busy"),
      ("1 3", "out_of_service"),
      ("3 5", "out_of_service"),
    ] {
      expect send("ann", "place {words}\nplace {words} via 0\n") == "error {reason}\n".repeat(2)
      expect send("ann", "place {words} via 2\n")
        == if reason == "out_of_service" { "error no_such_unit\n" } else { "error {reason}\n" }
    }

    expect send("ann", "show\n") == before
    expect send("ann", "place 2 3\n").ends_with("\nok call 2 middle 0 moved 0\n")
  })
}

test "of two instructors and a caller that want one port at once, one gets it" with scenarios {
  with_switch(() => {
    for name in ["c0", "c1"] { _ = send(name, "instructor {token}\n") }
    lines = ["place 0 4\n", "place 4 2\n", "register 4\n"]
    replies = simulate(only: [], () => tasks.map_index(3, i => send("c{i}", lines[i])))
    placed = "ok call 1 middle 0 moved 0\n"
    taken = "error port_taken\n"
    expect replies == [placed, "error in_call\n", taken]
      or replies == ["error busy\n", placed, taken]
      or replies == [taken, taken, "ok port 4\n"]
  })
}

test "a place with via needs that unit working and both its links free" with scenarios {
  with_switch(middles: 3, () => {
    sign_in()
    _ = send("ann", "place 0 4 via 1\nretire middle 2\nwatch on\n")
    expect send("ann", "place 1 2 via 1\nplace 2 5 via 1\n") == "error link_busy\n".repeat(2)
    expect send("ann", "place 1 2 via 2\n") == "error out_of_service\n"
    expect send("ann", "place 5 1 via 1\n").lines()
      == ["event call 2 from 5 to 1 entry 2 middle 1 exit 0 practice", "ok call 2 middle 1 moved 0"]
  })
}

test "a place makes the moves that explain gave, within one unit too" with scenarios {
  with_switch(ports_per_unit: 4, () => {
    sign_in()
    lay_out(two_chains)
    expect send("ann", "explain 2 3\n").lines() == [
      "entry 0 free 1",
      "exit 0 free 0",
      "move 1 middle 1 to 0",
      "move 2 middle 0 to 1",
      "ok explain middle 1 moved 2",
    ]
    expect send("ann", "watch on\nplace 2 3\n").lines() == [
      "ok watch on",
      "event moved 1 middle 1 to 0",
      "event moved 2 middle 0 to 1",
      "event call 6 from 2 to 3 entry 0 middle 1 exit 0 practice",
      "ok call 6 middle 1 moved 2",
    ]
    expect send("ann", "matrix\n").lines()
      == ["row 0: 1 - 0 -", "row 1: 0 1 - -", "row 2: - - 1 0", "row 3: - - - -", "ok matrix"]
  })
}

test "any instructor can clear a practice call, once" with scenarios {
  with_switch(middles: 4, units: 2, ports_per_unit: 4, () => {
    sign_in()
    _ = send("ann", "place 0 4 via 3\nplace 1 5 via 1\n")
    expect send("ann", "matrix\n") == "row 0: - 1,3\nrow 1: - -\nok matrix\n"
    expect send("ann", "explain 2 6\n")
      == "entry 0 free 0 2\nexit 1 free 0 2\nok explain middle 0 moved 0\n"
    expect send("ann", "clear 1\nclear 1\n") == "ok clear 1\nerror no_such_call\n"
    register([0, 4])
    expect send("bob", "instructor {token}\nclear 2\nclear all\n")
      == "ok instructor\nok clear 1\nok clear 0\n"
  })
}

// If calls left between one ending and the next, call 2 would move before it was cleared.
test "calls leave a retiring unit only once all practice calls are cleared" with scenarios {
  with_switch(ports_per_unit: 4, () => {
    sign_in()
    _ = send("ann", "place 0 4 via 0\nplace 1 8 via 1\nretire middle 1\nretire exit 1\nwatch on\n")
    expect send("ann", "clear all\n").lines() == [
      "event ended 1 cleared",
      "event ended 2 cleared",
      "event unit middle 1 retired calls 0",
      "event unit exit 1 retired calls 0",
      "ok clear 2",
    ]
  })
}

// Sends a line, and expects these lines back. " / " separates them.
fn expect_reply(connection: Str, line: Str, reply: Str) {
  expect send(connection, "{line}\n") == "{reply.replace(" / ", "\n")}\n"
}

test "a whole lesson is set up, explained and cleared" with scenarios {
  with_switch(() => {
    sign_in()
    expect_reply("ann", "place 0 4", "ok call 1 middle 0 moved 0")
    expect_reply("ann", "place 6 2 via 1", "ok call 2 middle 1 moved 0")
    expect send("ann", "show\n").lines().has("call 2 from 6 to 2 entry 3 middle 1 exit 1 practice")
    expect_reply(
      "ann",
      "matrix",
      "row 0: - - 0 - / row 1: - - - - / row 2: - - - - / row 3: - 1 - - / ok matrix",
    )

    links = "entry 0 free 1 / exit 1 free 0"
    expect_reply("ann", "rearrange off", "ok rearrange off")
    expect_reply("ann", "explain 1 3", "{links} / ok explain blocked rearrange_off")
    expect_reply("ann", "place 1 3", "error blocked")
    expect_reply("ann", "rearrange on", "ok rearrange on")
    expect_reply("ann", "place 1 3 via 0", "error link_busy")
    expect_reply(
      "guest",
      "explain 1 3",
      "{links} / move 2 middle 1 to 0 / ok explain middle 1 moved 1",
    )

    register([1, 3])
    expect_reply("ann", "watch on", "ok watch on")
    expect_reply("p1", "dial 3", "ok call 3 middle 1 moved 1")
    expect send("ann", "stats\n").lines() == [
      "event moved 2 middle 1 to 0",
      "event call 3 from 1 to 3 entry 0 middle 1 exit 1",
      "tally off dials 0 blocked 0 (0.00%) rearranged 0 moves 0 longest_chain 0",
      "tally on dials 1 blocked 0 (0.00%) rearranged 1 moves 1 longest_chain 1",
      "ok stats",
    ]

    expect_reply("p5", "register 4", "error port_taken")
    register([5])
    expect_reply("p5", "dial 4", "error busy")
    expect_reply("p5", "hangup 1", "error no_such_call")
    expect_reply("p5", "clear all", "error not_instructor")
    expect_reply("ann", "place 7 5", "error port_taken")
    expect_reply("ann", "place 7 0", "error busy")
    expect_reply("ann", "clear 3", "error not_practice")
    expect_reply("ann", "clear 9", "error no_such_call")

    expect_reply(
      "ann",
      "retire middle 1",
      "event unit middle 1 retiring calls 1 / ok middle 1 retiring calls 1 moved 0 dropped 0",
    )
    expect_reply(
      "ann",
      "explain 7 5",
      "entry 3 free none / exit 2 free none / ok explain blocked entry_full",
    )
    expect send("ann", "clear all\n").lines() == [
      "event ended 1 cleared",
      "event ended 2 cleared",
      "event moved 3 middle 1 to 0",
      "event unit middle 1 retired calls 0",
      "ok clear 2",
    ]
    expect_reply("p1", "send 3 hello", "ok sent 3")
    expect receive("p3") == "incoming 3 from 1\ndata 3 hello\n"

    _ = send("ann", "watch off\nrestore middle 1\n")
    expect_last("ann", "place 0 4\nquit\n", "ok call 4 middle 1 moved 0\nok quit\n")
    expect_reply("ann-again", "instructor {token}", "ok instructor")
    expect_reply("ann-again", "fail middle 1", "ok middle 1 failed calls 0 moved 0 dropped 1")
    register([4])
    expect_reply("ann-again", "place 6 7 via 1", "error out_of_service")
    expect_reply("ann-again", "place 6 7 via 2", "error no_such_unit")
    expect_reply(
      "ann-again",
      "explain 6 2",
      "entry 3 free 0 / exit 1 free none / ok explain blocked exit_full",
    )
  })
}

test "data stays whole and in order while a place and a clear move its call" with scenarios {
  with_switch(() => {
    sign_in()
    register([2, 6])
    lay_out([(0, 4, 0), (7, 1, 0)])
    expect_reply("p6", "dial 2", "ok call 3 middle 1 moved 0")
    expect receive("p2") == "incoming 3 from 6\n"
    expect_reply("ann", "clear 2", "ok clear 1")
    race_with_data(3, [("p6", "p2")], () => {
      replies = send("ann", "place 1 3\nretire middle 0\nclear all\n")
      expect replies.starts_with("ok call 4 middle 1 moved 1\n")
    })

    expect send("ann", "show\n")
      .ends_with("\nports 2 6\ncall 3 from 6 to 2 entry 3 middle 1 exit 1\nok show\n")
  })
}

fn shown_calls(connection: Str) -> List<Text> {
  shown = send(connection, "show\n")
  shown.lines().filter(line => line.starts_with("call ")).map(line => "{line}")
}

test "a pin lasts until any instructor unpins it, or its call ends" with scenarios {
  with_switch(() => {
    sign_in()
    line = "call 1 from 0 to 4 entry 0 middle 0 exit 2 practice"
    expect_reply("ann", "place 0 4", "ok call 1 middle 0 moved 0")
    expect_last("ann", "unpin 1\npin 1\npin 1\nquit\n", "ok unpin 1\nok pin 1\nok pin 1\nok quit\n")
    expect_reply("bob", "unpin 1", "error not_instructor")
    expect shown_calls("bob") == ["{line} pinned"]

    expect_reply("bob", "instructor {token}", "ok instructor")
    expect_reply("bob", "unpin 1", "ok unpin 1")
    expect shown_calls("bob") == [line]

    expect send("bob", "pin 1\nclear 1\npin 1\nplace 0 4\n")
      == "ok pin 1\nok clear 1\nerror no_such_call\nok call 2 middle 0 moved 0\n"
    expect shown_calls("bob") == ["call 2 from 0 to 4 entry 0 middle 0 exit 2 practice"]
  })
}

test "pinned calls move off a retiring or failing unit, and keep their pins" with scenarios {
  with_switch(middles: 3, () => {
    sign_in()
    _ = send("ann", "place 0 4 via 0\nplace 6 2 via 1\nplace 1 3 via 2\n")
    _ = send("ann", "pin 1\npin 2\npin 3\nwatch on\n")
    (verb, state) = each(("retire", "retired"), ("fail", "failed"))
    expect send("ann", "{verb} middle 2\n").lines() == [
      "event moved 2 middle 1 to 0",
      "event moved 3 middle 2 to 1",
      "event unit middle 2 {state} calls 0",
      "ok middle 2 {state} calls 0 moved 2 dropped 0",
    ]
    expect shown_calls("ann") == [
      "call 1 from 0 to 4 entry 0 middle 0 exit 2 practice pinned",
      "call 2 from 6 to 2 entry 3 middle 0 exit 1 practice pinned",
      "call 3 from 1 to 3 entry 0 middle 1 exit 1 practice pinned",
    ]
  })
}

test "data stays whole and in order while instructors pin and unpin its call" with scenarios {
  with_switch(() => {
    sign_in()
    expect_reply("bob", "instructor {token}", "ok instructor")
    connect_0_to_2()
    race_with_data(1, [("p0", "p2")], () => {
      replies = tasks.all(() => send("ann", "pin 1\n"), () => send("bob", "unpin 1\npin 1\n"))
      expect replies == ("ok pin 1\n", "ok unpin 1\nok pin 1\n")
    })

    expect shown_calls("ann") == ["call 1 from 0 to 2 entry 0 middle 0 exit 1 pinned"]
  })
}

test "a dial moves the chain that holds no pinned call" with scenarios {
  with_switch(() => {
    sign_in()
    _ = send("ann", "place 0 4\nplace 6 2 via 1\n")
    links = "entry 0 free 1 / exit 1 free 0"
    expect_reply(
      "ann",
      "explain 1 3",
      "{links} / move 2 middle 1 to 0 / ok explain middle 1 moved 1",
    )
    expect send("ann", "pin 2\npin 2\n") == "ok pin 2\n".repeat(2)
    expect shown_calls("ann").has("call 2 from 6 to 2 entry 3 middle 1 exit 1 practice pinned")
    expect_reply(
      "ann",
      "explain 1 3",
      "{links} / move 1 middle 0 to 1 / ok explain middle 0 moved 1",
    )

    expect_last("ann", "quit\n", "ok quit\n")
    expect send("ann-again", "instructor {token}\nwatch on\n") == "ok instructor\nok watch on\n"
    register([1, 3])
    expect_reply("p1", "dial 3", "ok call 3 middle 0 moved 1")
    expect receive("ann-again").lines()
      == ["event moved 1 middle 0 to 1", "event call 3 from 1 to 3 entry 0 middle 0 exit 1"]
    expect receive("p3") == "incoming 3 from 1\n"

    expect send("p1", "pin 3\nunpin 9\n") == "error not_instructor\n".repeat(2)
    expect_reply("ann-again", "pin 9", "error no_such_call")
    expect_reply("ann-again", "unpin 1", "ok unpin 1")
    expect_reply("ann-again", "pin 3", "ok pin 3")
    expect receive("p1") == "" and receive("p3") == ""
    expect shown_calls("ann-again").has("call 3 from 1 to 3 entry 0 middle 0 exit 1 pinned")
    expect_reply("p1", "send 3 hello", "ok sent 3")
    expect_reply("p3", "hangup 3", "data 3 hello / ok hangup 3")
    expect_reply("ann-again", "unpin 3", "event ended 3 hangup / error no_such_call")
    expect_reply(
      "ann-again",
      "clear all",
      "event ended 1 cleared / event ended 2 cleared / ok clear 2",
    )
  })
}

// For a call from port 2 to 3, with four ports to a unit, one chain is calls 1 and 2, and the other
// is calls 3, 4 and 5.
const two_chains: List<(Int, Int, Int)> = [(4, 0, 1), (5, 6, 0), (1, 8, 0), (9, 10, 1), (11, 12, 0)]

test "a pin at the far end of the shorter chain makes the longer one move" with scenarios {
  with_switch(ports_per_unit: 4, () => {
    sign_in()
    lay_out(two_chains, pins: [2])
    expect send("ann", "explain 2 3\n").lines() == [
      "entry 0 free 1",
      "exit 0 free 0",
      "move 3 middle 0 to 1",
      "move 4 middle 1 to 0",
      "move 5 middle 0 to 1",
      "ok explain middle 0 moved 3",
    ]
    expect_reply("ann", "place 2 3", "ok call 6 middle 0 moved 3")
  })
}

test "a call is blocked if every chain holds a pinned call" with scenarios {
  with_switch(ports_per_unit: 4, () => {
    sign_in()
    lay_out(two_chains, pins: [2, 5])
    expect_reply("ann", "watch on", "ok watch on")
    links = "entry 0 free 1 / exit 0 free 0"
    expect_reply("ann", "explain 2 3", "{links} / ok explain blocked pinned")
    expect_reply("ann", "place 2 3", "event blocked from 2 to 3 / error blocked")
    register([2, 3])
    expect_reply("p2", "dial 3", "error blocked")
    expect_reply("ann", "watch off", "event blocked from 2 to 3 / ok watch off")

    expect_reply("ann", "rearrange off", "ok rearrange off")
    expect_reply("ann", "explain 2 3", "{links} / ok explain blocked rearrange_off")
    expect send("ann", "rearrange on\nunpin 2\n") == "ok rearrange on\nok unpin 2\n"
    expect_reply("p2", "dial 3", "ok call 6 middle 1 moved 2")
    expect send("ann", "stats\n").lines() == [
      "tally off dials 0 blocked 0 (0.00%) rearranged 0 moves 0 longest_chain 0",
      "tally on dials 2 blocked 1 (50.00%) rearranged 1 moves 2 longest_chain 2",
      "ok stats",
    ]
  })
}

test "while the guarantee is on, a pinned call moves if every chain holds one" with scenarios {
  with_switch(() => {
    sign_in()
    _ = send("ann", "place 0 4\nplace 6 2 via 1\n")
    before = send("ann", "matrix\ncompare 500 100 1\n")
    expect send("ann", "pin 1\npin 2\n") == "ok pin 1\nok pin 2\n"
    expect send("ann", "matrix\ncompare 500 100 1\n") == before
    expect send("ann", "show\n").contains(" guarantee on\n")
    expect_reply(
      "ann",
      "explain 1 3",
      "entry 0 free 1 / exit 1 free 0 / move 2 middle 1 to 0 / ok explain middle 1 moved 1",
    )
    register([1, 3])
    expect_reply("p1", "dial 3", "ok call 3 middle 1 moved 1")
    expect shown_calls("ann") == [
      "call 1 from 0 to 4 entry 0 middle 0 exit 2 practice pinned",
      "call 2 from 6 to 2 entry 3 middle 0 exit 1 practice pinned",
      "call 3 from 1 to 3 entry 0 middle 1 exit 1",
    ]
  })
}

test "pins block a call only while too few middle units work" with scenarios {
  with_switch(middles: 3, ports_per_unit: 3, () => {
    sign_in()
    _ = send("ann", "place 0 6 via 0\nplace 9 3 via 1\npin 1\npin 2\nretire middle 2\n")
    expect send("ann", "explain 2 5\n").ends_with("\nok explain blocked pinned\n")
    _ = send("ann", "restore middle 2\nplace 10 4 via 2\nplace 1 7 via 2\n")
    expect send("ann", "explain 2 5\n").ends_with("\nok explain middle 1 moved 1\n")
  })
}

// Reads at README.md's 32 KB a second, for this long or until the relay closes the connection.
fn read_slowly(socket: net.Conn, time: Duration) -> Text {
  var bytes = List<u8>()
  tasks.limit_waits(time, () => {
    while Net.read(socket, edit bytes, 8000) is :ok(size) { _ = tasks.sleep(1s * size / 32_000) }
  })

  bytes.utf8_lossy()
}

// Has port 0 call port 2 and stream 1.2 MB to it, while `callee` plays port 2. Port 0 reads all of
// its own output at once, and this returns that.
fn with_stream(callee: fn(net.Conn)) -> Text {
  (a, b) = (net.connect("127.0.0.1", 8090), net.connect("127.0.0.1", 8090))
  expect_ok(a, "register 0")
  expect_ok(b, "register 2")
  expect_ok(b, "instructor {token}")
  expect_ok(a, "dial 2")
  expect b.next() == "incoming 1 from 0\n".bytes
  (_, heard, _) = tasks.race(
    () => {
      callee(b)
      wait(1s)  // Port 0's last lines may still be on their way.
    },
    () => {
      var bytes = List<u8>()
      while Net.read(a, edit bytes, 65_536) is :ok(_) {}
      _ = tasks.sleep(forever)
      bytes.utf8_lossy()
    },
    () => {
      for number in 0..150 { _ = Net.write(a, numbered_line("send", number)) }
      _ = tasks.sleep(forever)
    },
  )
  heard
}

// Every way in which a connection deals with a line, but for a `compare`.
table Chatter | line: Str        | last_reply: Str {
  send        | "send 1 hello\n" | "ok sent 1\n"
  matrix      | "matrix\n"       | "ok matrix\n"
  pin         | "pin 1\n"        | "ok pin 1\n"
  help        | "help\n"         | "ok help\n"
  refused     | "dial 7\n"       | "error nobody_there\n"
  typo        | "hello\n"        | "error bad_command\n"
  blank       | "\n"             | ""
}

fn last_replies(output: Str) -> Text {
  replies = output.lines().filter(line => line.starts_with("ok ") or line.starts_with("error "))
  replies.map(line => "{line}\n").join("")
}

type Repeats = Int where 1 <= it <= 50

test "a slow reader's commands run at once, however much it's being sent" (
  chatter: [Chatter; 4],
  repeats: Repeats,
) with scenarios {
  with_switch(() => {
    heard = with_stream(b => {
      var output = read_slowly(b, 3s)
      _ = Net.write(b, chatter.map(kind => kind.line).join("").repeat(repeats) + "hangup 1\n")
      output.add(read_slowly(b, 1s))
      expect shown_calls("guest") == []

      output.add(read_slowly(b, 20s))
      expect last_replies(output)
        == chatter.map(kind => kind.last_reply).join("").repeat(repeats) + "ok hangup 1\n"
    })

    data = "data 1 hello\n".repeat(repeats * chatter.count(kind => kind is :send))
    expect heard.replace("ok sent 1\n", "").replace("error no_such_call\n", "")
      == "{data}ended 1 hangup\n"
  })
}

test "a watcher's commands run at once, though it's behind on its events" with scenarios {
  with_switch(() => {
    register([0])
    sign_in()
    watcher = net.connect("127.0.0.1", 8090)
    for line in ["register 2", "instructor {token}", "watch on"] { expect_ok(watcher, line) }
    for _ in 0..10 { _ = send("ann", "rearrange on\n".repeat(1000)) }
    watcher.add("dial 0\nsend 1 hello\nhangup 1\n")
    expect receive("p0") == "incoming 1 from 2\ndata 1 hello\nended 1 hangup\n"
    expect read_slowly(watcher, 20s).contains("\nevent missed ")
  })
}

test "a client that never reads is owed only so much, and is then disconnected" with scenarios {
  with_switch(() => {
    socket = net.connect("127.0.0.1", 8090)
    expect_ok(socket, "register 0")
    lines = each("help\n", "show\n", "oops\n").repeat(100_000)
    expect tasks.limit_waits(30s, () => Net.write(socket, lines)) is :timed_out
    expect_reply("next", "register 0", "error port_taken")
    wait(35s)
    expect_reply("next", "register 0", "ok port 0")
  })
}

// Every way in which a caller that goes on reading can end its connection.
table Parting | last_line: Str {
  half_close  | ""
  quit        | "ok quit\n"
  wrong_token | "error wrong_token\n"
  long_line   | "bye line_too_long\n"
}

fn Parting.begin(self, socket: net.Conn) {
  match self {
    :half_close => Net.shutdown(socket)
    :quit => _ = Net.write(socket, "quit\n")
    :wrong_token => _ = Net.write(socket, "instructor guess\n")
    :long_line => _ = Net.write(socket, "x".repeat(9000) + "\n")
  }
}

type Milliseconds = Int where 1 <= it <= 5000

test "however and whenever a receiver leaves, it gets every line that got `ok sent`" (
  after: Milliseconds,
  sends_on: Bool,
) with scenarios {
  parting = each(Parting.all)
  with_switch(() => {
    var output = ""
    heard = with_stream(b => {
      output.add(read_slowly(b, 1ms * after))
      parting.begin(b)
      if sends_on and parting is not :half_close {
        expect Net.write(b, "send 1 too late\n".repeat(20_000)) is :sent
      }

      output.add(read_slowly(b, 1m))
    })

    count = heard.count("ok sent 1\n")
    expect heard.starts_with("ok sent 1\n".repeat(count) + "ended 1 disconnected\n")
    expect output.count("data 1 ") == count
    expect output
      == List.filled_by(count, number => numbered_line("data", number)).join("") + parting.last_line
  })
}

test "a client that leaves with a backlog frees its port at once" with scenarios {
  with_switch(() => {
    _ = with_stream(b => {
      wait(1s)
      each(Parting.all).begin(b)
      wait(100ms)
      expect_reply("next", "register 2", "ok port 2")

      // It still has only a minute to read.
      wait(65s)
      expect Net.peek(b) is :broken
    })
  })
}

test "a shutdown lets a receiver finish its backlog, though it has just sent a line"
    with scenarios {
  with_switch(() => {
    var output = ""
    heard = with_stream(b => {
      wait(1s)
      _ = Net.write(b, each("", "\n"))
      wait(1s)
      (_, rest) = tasks.all(send_sigterm, () => {
        _ = tasks.sleep(1s)
        read_to_end(b) catch _ { "" }
      })

      output = rest
    })

    lines = List.filled_by(heard.count("ok sent 1\n"), number => numbered_line("data", number))
    expect output.replace("ended 1 disconnected\n", "") == lines.join("") + "bye shutting_down\n"
  })
}

test "a comparison needs enough dials to reach its load" with scenarios {
  with_switch(middles: 28, units: 64, ports_per_unit: 64, () => {
    expect_reply("ann", "compare 1000 100 3", "error not_instructor")
    sign_in()
    expect_reply("ann", "compare 1000 100 3", "error too_few_dials need 2048")
    expect_reply("ann", "compare 2047 100 3", "error too_few_dials need 2048")
    expect_reply("ann", "compare 1000 50 3", "error too_few_dials need 1024")
    expect write_bytes("ann", "compare 2048 100 3\n", 1m).bytes().utf8_lossy().lines() == [
      "tally off dials 2048 blocked 368 (17.97%) rearranged 0 moves 0 longest_chain 0",
      "tally on dials 2048 blocked 322 (15.72%) rearranged 94 moves 649 longest_chain 33",
      "ok compare",
    ]

    _ = send("ann", "retire entry 0\n")
    expect_reply("ann", "compare 1000 100 3", "error too_few_dials need 2016")
  })
}

type Load = Int where 1 <= it <= 100
type Ports = Int where 1 <= it <= 20

// With one working unit and one middle unit, a call that's offered during another is blocked. So
// the figures show how many were offered at once.
test "the shortest comparison that's allowed just reaches its load" (ports: Ports, load: Load)
    with scenarios {
  with_switch(middles: 1, units: 2, ports_per_unit: ports, () => {
    sign_in()
    _ = send("ann", each("retire entry 1\n", "fail exit 0\n"))
    if ports == 1 {
      return expect_reply("ann", "compare 1 {load} 3", "error too_few_ports")
    }

    var calls = 1
    while 2 * (calls + 1) * 100 <= ports * load { calls += 1 }
    for dials in 1..calls {
      expect_reply("ann", "compare {dials} {load} 3", "error too_few_dials need {calls}")
    }

    expect send("ann", "compare {calls} {load} 3\n")
      .starts_with("tally off dials {calls} blocked {calls - 1} ")
  })
}

// Has Ann place these calls on an empty switch, each as (from, to, via), and pin those in `pins`.
fn lay_out(calls: [(Int, Int, Int)], pins: [Int] = []) {
  for i, (from, to, via) in calls {
    expect_reply("ann", "place {from} {to} via {via}", "ok call {i + 1} middle {via} moved 0")
  }

  for id in pins { expect_reply("ann", "pin {id}", "ok pin {id}") }
}

test "a place moves a chain between other middle units, to spare a pinned call" with scenarios {
  with_switch(middles: 3, ports_per_unit: 3, () => {
    sign_in()
    lay_out([(0, 3, 0), (6, 9, 1), (7, 10, 2)], pins: [1, 2])
    expect_reply(
      "ann",
      "explain 1 11",
      "entry 0 free 1 2 / exit 3 free 0 / move 3 middle 2 to 0 / ok explain middle 2 moved 1",
    )
    expect_reply("ann", "place 1 11", "ok call 4 middle 2 moved 1")
  })
}

test "pins block a dial only if they're in the chains of every pair" with scenarios {
  with_switch(middles: 3, ports_per_unit: 4, () => {
    sign_in()
    lay_out([(0, 4, 0), (8, 12, 1), (9, 13, 2)], pins: [1, 2, 3])
    expect send("ann", "explain 1 14\n").ends_with("\nok explain blocked pinned\n")
    expect_reply("ann", "unpin 3", "ok unpin 3")
    register([1, 14])
    expect_reply("p1", "dial 14", "ok call 4 middle 2 moved 1")
    expect shown_calls("ann").has("call 3 from 9 to 13 entry 2 middle 0 exit 3 practice")
  })
}

test "pairs are tried in order, and the first one's chain moves if all are pinned" with scenarios {
  with_switch(middles: 4, ports_per_unit: 4, () => {
    sign_in()
    lay_out([(0, 4, 0), (1, 8, 1), (9, 12, 2), (10, 13, 3)], pins: [1])
    for (id, moves) in [
      (3, "move 2 middle 1 to 2 / ok explain middle 1 moved 1"),
      (2, "move 4 middle 3 to 0 / ok explain middle 3 moved 1"),
      (4, "move 3 middle 2 to 0 / ok explain middle 2 moved 1"),
    ] {
      expect_reply("ann", "pin {id}", "ok pin {id}")
      expect_reply("ann", "explain 2 14", "entry 0 free 2 3 / exit 3 free 0 1 / {moves}")
    }
  })
}
