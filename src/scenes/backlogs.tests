// Clients that have stopped reading, and the commands that wait for them.
import net
import tasks
import server/scenarios { checkpoint, close, send_sigterm, wait }
import ../main {
  connect_0_to_2, expect_ok, expect_reply, numbered_line, read_to_end, receive, register, send,
  sign_in, token, with_switch,
}

// Has port 0 call port 2, which doesn't read, and send until it's held up. Returns how many lines
// it sent, counting the one that's held.
fn send_until_held() -> Int {
  connect_0_to_2()
  for number in 0..100 {
    reply = send("p0", numbered_line("send", number))
    if reply == "" { return number + 1 }
    expect reply == "ok sent 1\n"
  }

  panic("the sender was never held up")
}

// Leaves port 2 idle, with a full outbox.
fn leave_backlog() {
  register([0, 2])
  expect send("p0", "dial 2\n") == "ok call 1 middle 0 moved 0\n"
  for id in 1..100 {
    expect send("p0", "send {id} {"x".repeat(8000)}\n") == "ok sent {id}\n"
    if send("p0", "hangup {id}\ndial 2\n") == "ok hangup {id}\n" { return }
  }

  panic("the dial was never held up")
}

// Has each of the first `count` ports call one of the next `count`, and send until it's held up.
// The calls last for as long as the sockets that this returns.
fn stall_calls(count: Int, callees_watch: Bool = false) -> List<net.Conn> {
  var sockets = List<net.Conn>()
  for port in 0..2 * count {
    sockets.push(net.connect("127.0.0.1", 8090))
    expect_ok(sockets[port], "register {port}")
  }

  for port in 0..count { expect_ok(sockets[port], "dial {count + port}") }
  for port in 0..count {
    if callees_watch {
      _ = sockets[count + port].next()  // This is the notice of its call.
      for line in ["instructor {token}", "watch on"] { expect_ok(sockets[count + port], line) }
    }

    sockets[port].add("send {port + 1} {"x".repeat(8000)}\n".repeat(22))
  }

  wait(1s)
  sockets
}

test "a sender waits for a slow receiver, and nothing is lost" with scenarios {
  with_switch(() => {
    count = send_until_held()
    expect send("p0", "hangup 1\n") == ""
    expected = List.filled_by(count, number => numbered_line("data", number)).join("")
    expect receive("p2") == expected + "ended 1 hangup\n"
    expect receive("p0") == "ok sent 1\nok hangup 1\n"
  })
}

test "a receiver that never reads is disconnected, which frees its sender" with scenarios {
  with_switch(() => {
    _ = send_until_held()
    wait(2m)
    expect receive("p0") == "ended 1 disconnected\nerror no_such_call\n"
  })
}

test "a receiver has a minute to read" with scenarios {
  with_switch(() => {
    _ = send_until_held()
    wait(50s)
    expect receive("p0") == ""
    wait(15s)
    expect receive("p0") == "ended 1 disconnected\nerror no_such_call\n"
  })
}

test "a sender that closes its sending side while it's held up loses nothing" with scenarios {
  with_switch(() => {
    register([2])
    socket = net.connect("127.0.0.1", 8090)
    socket.add("register 0\ndial 2\n")
    for number in 0..22 { socket.add(numbered_line("send", number)) }
    Net.shutdown(socket)
    wait(10s)
    expect send("guest", "show\n").contains("\ncall 1 from 0 to 2 ")  // It's still held up.

    data = List.filled_by(22, number => numbered_line("data", number)).join("")
    expect receive("p2") == "incoming 1 from 0\n{data}ended 1 disconnected\n"
    expect read_to_end(socket)
      == "ok port 0\nok call 1 middle 0 moved 0\n" + "ok sent 1\n".repeat(22)
  })
}

test "a sender that's held up still gets its own output" with scenarios {
  with_switch(() => {
    sign_in()
    _ = send("p0", "instructor {token}\nwatch on\n")
    register([0, 2])
    _ = send("p0", "dial 2\n")
    for number in 0..100 {
      if send("p0", numbered_line("send", number)) == "" { break }
    }

    _ = send("ann", "rearrange off\n")
    expect receive("p0") == "event rearrange off\n"
    _ = receive("p2")
    expect receive("p0") == "ok sent 1\n"
  })
}

test "a shutdown doesn't wait forever for a sender that's held up" with scenarios {
  with_switch(() => {
    _ = send_until_held()
    since = checkpoint()
    send_sigterm()
    expect since.exit_codes() == [0]
    expect receive("p0") == "bye shutting_down\n"
  })
}

test "a backlog of data survives the failure of the unit that it crossed" with scenarios {
  with_switch(() => {
    sign_in()
    count = send_until_held()
    expect send("ann", "fail middle 0\n") == "ok middle 0 failed calls 0 moved 1 dropped 0\n"
    expect receive("p2") == List.filled_by(count, number => numbered_line("data", number)).join("")
    expect receive("p0") == "ok sent 1\n"
  })
}

test "a sender that's held up hears at once that its call was dropped" with scenarios {
  with_switch(() => {
    sign_in()
    count = send_until_held()
    _ = send("ann", "fail exit 1\n")
    expect receive("p0") == "ended 1 unit_failed\nerror no_such_call\n"
    accepted = List.filled_by(count - 1, number => numbered_line("data", number)).join("")
    expect receive("p2") == accepted + "ended 1 unit_failed\n"
  })
}

test "a dial waits for an idle port to catch up on its reading" with scenarios {
  with_switch(() => {
    leave_backlog()
    expect receive("p2").ends_with(" from 0\n")
    expect receive("p0").starts_with("ok call ")
  })
}

test "of callers that wait for one port, one gets through and the others hear so" with scenarios {
  with_switch(() => {
    leave_backlog()
    register([4, 6])
    for caller in ["p4", "p6"] { expect send(caller, "dial 2\n") == "" }
    _ = receive("p2")
    replies = ["p0", "p4", "p6"].map(caller => receive(caller)).sorted()
    expect replies[..2] == ["error busy\n", "error busy\n"] and replies[2].starts_with("ok call ")
  })
}

test "a dial that waits for a port is answered when that port's client leaves" with scenarios {
  with_switch(() => {
    leave_backlog()
    close("p2")
    wait(1s)
    expect receive("p0") == "error nobody_there\n"
  })
}

test "a caller whose dial is held up can be dialed" with scenarios {
  with_switch(() => {
    leave_backlog()
    register([4])
    id = send("p4", "dial 0\n").words().get(2)?.to_int() else panic("no call")
    expect receive("p0") == "incoming {id} from 4\nerror in_call\n"
  })
}

test "a client that never reads is owed only so much, and is then disconnected" with scenarios {
  with_switch(() => {
    socket = net.connect("127.0.0.1", 8090)
    expect_ok(socket, "register 0")
    lines = each("help\n", "show\n", "oops\n").repeat(100_000)
    expect tasks.limit_waits(30s, () => Net.write(socket, lines)) is :timed_out
    expect_reply("next", "register 0", "error port_taken")
    wait(35s)
    expect_reply("next", "register 0", "ok port 0")
  })
}

test "an instructor can fail a unit whose 64 calls all have a backlog" with scenarios {
  with_switch(middles: 128, units: 64, ports_per_unit: 64, () => {
    sign_in()
    _stalled = stall_calls(64)
    expect send("ann", "fail entry 0\n") == "ok entry 0 failed calls 0 moved 0 dropped 64\n"
  })
}

// Every event here goes to 200 full outboxes.
test "others' backlogs make no command fail, and keep no client from leaving" with scenarios {
  set_time_limit(120s)
  with_switch(middles: 128, units: 64, ports_per_unit: 64, () => {
    sign_in()
    register([4000, 4001, 4002, 4003])
    _stalled = stall_calls(200, callees_watch: true)
    for (client, line, reply) in [
      ("p4000", "dial 4001", "ok call 201 middle 0 moved 0"),
      ("p4000", "send 201 hello", "ok sent 201"),
      ("p4000", "hangup 201", "ok hangup 201"),
      ("p4000", "dial 4001", "ok call 202 middle 0 moved 0"),
      ("p4002", "dial 4003", "ok call 203 middle 1 moved 0"),
      ("p4002", "show", "ok show"),
      ("p4002", "quit", "ok quit"),
      ("ann", "rearrange off", "ok rearrange off"),
      ("ann", "retire middle 100", "ok middle 100 retired calls 0 moved 0 dropped 0"),
      ("ann", "restore middle 100", "ok middle 100 working calls 0 moved 0 dropped 0"),
      ("ann", "fail middle 0", "ok middle 0 failed calls 0 moved 5 dropped 0"),
      ("ann", "fail exit 4", "ok exit 4 failed calls 0 moved 0 dropped 64"),
      ("ann", "place 4010 4011", "ok call 204 middle 2 moved 0"),
      ("ann", "place 4012 4013 via 9", "ok call 205 middle 9 moved 0"),
      ("ann", "clear 204", "ok clear 1"),
      ("ann", "clear all", "ok clear 1"),
      ("ann", "stats", "ok stats"),
      ("ann", "compare 20 1 1", "ok compare"),
    ] {
      expect send(client, "{line}\n").lines().last() == reply
    }

    close("p4000")
    wait(1s)
    expect receive("p4001").ends_with("\nended 202 disconnected\n")
    expect receive("p4003").ends_with("\nended 203 disconnected\n")
    for port in [4000, 4002] {
      expect send("next-{port}", "register {port}\n") == "ok port {port}\n"
    }
  })
}
