// Getting a port, what counts as a line, and the ways in which a connection ends.
import net
import tasks
import server/scenarios { checkpoint, close, send_sigterm, wait }
import ../main {
  expect_last, expect_ok, expect_reply, read_to_end, receive, register, send, sign_in, with_switch,
}

test "a port has one owner, until it leaves" with scenarios {
  with_switch(() => {
    expect send("a", "register 8\nregister 5\n") == "error no_such_port\nok port 5\n"
    expect send("a", "register 0\n") == "error already_registered\n"
    expect send("b", "register 5\r\n") == "error port_taken\n"
    close("a")
    wait(1s)
    expect send("b", "register 5\n") == "ok port 5\n"
    expect_last("b", "quit\n", "ok quit\n")
    expect send("c", "register 5\n") == "ok port 5\n"
  })
}

test "of clients that register at once, one gets the port" with scenarios {
  with_switch(() => {
    replies = simulate(only: [], () => tasks.map_index(3, i => send("client-{i}", "register 1\n")))
    expect replies.sorted() == ["error port_taken\n", "error port_taken\n", "ok port 1\n"]
  })
}

test "a newcomer can ask for help" with scenarios {
  with_switch(() => {
    reply = send("guest", "help\nregister 0\n")
    expect reply.starts_with("help for callers: register PORT, ")
    for usage in [
      "place FROM TO [via MIDDLE]",
      "clear CALL|all",
      "explain FROM TO",
      "matrix",
      " pin CALL",
      "unpin CALL",
    ] {
      expect reply.contains(usage)
    }

    expect reply.ends_with("\nok help\nok port 0\n")
  })
}

test "a bad line closes a guest's connection, but not a caller's" with scenarios {
  with_switch(() => {
    expect_last("guest", "hello\nregister 0\n", "error bad_command\n")
    expect send("a", "\nregister 0\nhello\n") == "ok port 0\nerror bad_command\n"
    expect_last("a", "x".repeat(8193) + "\n", "bye line_too_long\n")
  })
}

test "a line may have 8,192 bytes, and what came before a longer one is answered" with scenarios {
  with_switch(() => {
    register([0, 2])
    expect send("p0", "dial 2\n") == "ok call 1 middle 0 moved 0\n"
    payload = "x".repeat(8192 - "send 1 ".size)
    end = each("\n", "\r\n")
    expect_last(
      "p0",
      "send 1 {payload}{end}send 1 {payload}y{end}",
      "ok sent 1\nbye line_too_long\n",
    )
    expect receive("p2") == "incoming 1 from 0\ndata 1 {payload}\nended 1 disconnected\n"
  })
}

test "a last line that has no line end isn't run" with scenarios {
  with_switch(() => {
    register([2])
    socket = net.connect("127.0.0.1", 8090)
    for line in ["register 0", "dial 2"] { expect_ok(socket, line) }
    socket.add("send 1 whole\nsend 1 cut")
    Net.shutdown(socket)
    expect read_to_end(socket) == "ok sent 1\n"
    expect receive("p2") == "incoming 1 from 0\ndata 1 whole\nended 1 disconnected\n"
  })
}

test "a command may have leading zeros, and extra spaces unless it's a `send`" with scenarios {
  with_switch(() => {
    register([0])
    expect_reply("p7", "  register   007  ", "ok port 7")
    expect_reply("p0", "DIAL 7", "error bad_command")
    expect_reply("p0", "dial 7", "ok call 1 middle 0 moved 0")
    for line in [" send 1 x", "send  1 x"] { expect_reply("p0", line, "error bad_command") }
    expect_reply("p0", "send 01 y", "ok sent 1")
    expect receive("p7") == "incoming 1 from 0\ndata 1 y\n"
  })
}

test "a guest has five silent minutes, and a caller or an instructor any number" with scenarios {
  with_switch(() => {
    sign_in()
    register([0])
    (line, refusal) = each(("dial 0", "not_registered"), ("register 0", "port_taken"))
    expect_reply("guest", line, "error {refusal}")
    wait(295s)
    expect receive("guest") == ""
    wait(10s)
    expect_last("guest", "", "bye idle\n")
    wait(1h)
    expect send("ann", "hello\nwatch on\n") == "error bad_command\nok watch on\n"
    expect_reply("p0", "register 0", "error already_registered")
  })
}

test "a shutdown doesn't wait for an idle caller" with scenarios {
  with_switch(() => {
    expect send("a", "register 0\n") == "ok port 0\n"
    since = checkpoint()
    send_sigterm()
    expect since.exit_codes() == [0]
    expect checkpoint().at - since.at < 1000
    expect receive("a") == "bye shutting_down\n"
  })
}
