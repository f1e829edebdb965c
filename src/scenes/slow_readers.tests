// Clients that read more slowly than their output comes, and how they leave.
import net
import tasks
import server/scenarios { send_sigterm, wait }
import ../main {
  expect_ok, expect_reply, numbered_line, read_to_end, receive, register, send, shown_calls,
  sign_in, token, with_switch,
}

// Reads at README.md's 32 KB a second, for this long or until the relay closes the connection.
fn read_slowly(socket: net.Conn, time: Duration) -> Text {
  var bytes = List<u8>()
  tasks.limit_waits(time, () => {
    while Net.read(socket, edit bytes, 8000) is :ok(size) { _ = tasks.sleep(1s * size / 32_000) }
  })

  bytes.utf8_lossy()
}

// Has port 0 call port 2 and stream 1.2 MB to it, while `callee` plays port 2. Port 0 reads all of
// its own output at once, and this returns that.
fn with_stream(callee: fn(net.Conn)) -> Text {
  (a, b) = (net.connect("127.0.0.1", 8090), net.connect("127.0.0.1", 8090))
  expect_ok(a, "register 0")
  expect_ok(b, "register 2")
  expect_ok(b, "instructor {token}")
  expect_ok(a, "dial 2")
  expect b.next() == "incoming 1 from 0\n".bytes
  (_, heard, _) = tasks.race(
    () => {
      callee(b)
      wait(1s)  // Port 0's last lines may still be on their way.
    },
    () => {
      var bytes = List<u8>()
      while Net.read(a, edit bytes, 65_536) is :ok(_) {}
      _ = tasks.sleep(forever)
      bytes.utf8_lossy()
    },
    () => {
      for number in 0..150 { _ = Net.write(a, numbered_line("send", number)) }
      _ = tasks.sleep(forever)
    },
  )
  heard
}

fn last_replies(output: Str) -> Text {
  replies = output.lines().filter(line => line.starts_with("ok ") or line.starts_with("error "))
  replies.map(line => "{line}\n").join("")
}

// Every way in which a connection deals with a line, but for a `compare`.
table Chatter | line: Str        | last_reply: Str {
  send        | "send 1 hello\n" | "ok sent 1\n"
  matrix      | "matrix\n"       | "ok matrix\n"
  pin         | "pin 1\n"        | "ok pin 1\n"
  help        | "help\n"         | "ok help\n"
  refused     | "dial 7\n"       | "error nobody_there\n"
  typo        | "hello\n"        | "error bad_command\n"
  blank       | "\n"             | ""
}

// Every way in which a caller that goes on reading can end its connection.
table Parting | last_line: Str {
  half_close  | ""
  quit        | "ok quit\n"
  wrong_token | "error wrong_token\n"
  long_line   | "bye line_too_long\n"
}

fn Parting.begin(self, socket: net.Conn) {
  match self {
    :half_close => Net.shutdown(socket)
    :quit => _ = Net.write(socket, "quit\n")
    :wrong_token => _ = Net.write(socket, "instructor guess\n")
    :long_line => _ = Net.write(socket, "x".repeat(9000) + "\n")
  }
}

type Repeats = Int where 1 <= it <= 50

type Milliseconds = Int where 1 <= it <= 5000

test "a slow reader's commands run at once, however much it's being sent" (
  chatter: [Chatter; 4],
  repeats: Repeats,
) with scenarios {
  with_switch(() => {
    heard = with_stream(b => {
      var output = read_slowly(b, 3s)
      _ = Net.write(b, chatter.map(kind => kind.line).join("").repeat(repeats) + "hangup 1\n")
      output.add(read_slowly(b, 1s))
      expect shown_calls("guest") == []

      output.add(read_slowly(b, 20s))
      expect last_replies(output)
        == chatter.map(kind => kind.last_reply).join("").repeat(repeats) + "ok hangup 1\n"
    })

    data = "data 1 hello\n".repeat(repeats * chatter.count(kind => kind is :send))
    expect heard.replace("ok sent 1\n", "").replace("error no_such_call\n", "")
      == "{data}ended 1 hangup\n"
  })
}

test "a watcher's commands run at once, though it's behind on its events" with scenarios {
  with_switch(() => {
    register([0])
    sign_in()
    watcher = net.connect("127.0.0.1", 8090)
    for line in ["register 2", "instructor {token}", "watch on"] { expect_ok(watcher, line) }
    for _ in 0..10 { _ = send("ann", "rearrange on\n".repeat(1000)) }
    watcher.add("dial 0\nsend 1 hello\nhangup 1\n")
    expect receive("p0") == "incoming 1 from 2\ndata 1 hello\nended 1 hangup\n"
    expect read_slowly(watcher, 20s).contains("\nevent missed ")
  })
}

test "however and whenever a receiver leaves, it gets every line that got `ok sent`" (
  after: Milliseconds,
  sends_on: Bool,
) with scenarios {
  parting = each(Parting.all)
  with_switch(() => {
    var output = ""
    heard = with_stream(b => {
      output.add(read_slowly(b, 1ms * after))
      parting.begin(b)
      if sends_on and parting is not :half_close {
        expect Net.write(b, "send 1 too late\n".repeat(20_000)) is :sent
      }

      output.add(read_slowly(b, 1m))
    })

    count = heard.count("ok sent 1\n")
    expect heard.starts_with("ok sent 1\n".repeat(count) + "ended 1 disconnected\n")
    expect output.count("data 1 ") == count
    expect output
      == List.filled_by(count, number => numbered_line("data", number)).join("") + parting.last_line
  })
}

test "the goodbye for a long line comes last, even after `event missed`" with scenarios {
  with_switch(() => {
    sign_in()
    watcher = net.connect("127.0.0.1", 8090)
    for line in ["instructor {token}", "watch on"] { expect_ok(watcher, line) }
    for _ in 0..10 { _ = send("ann", "rearrange on\n".repeat(1000)) }
    Parting.long_line.begin(watcher)
    wait(1s)
    output = read_to_end(watcher)
    expect output.lines().last_items(2) is [missed, "bye line_too_long"]
      and missed.starts_with("event missed ")
  })
}

test "a client that leaves with a backlog frees its port at once" with scenarios {
  with_switch(() => {
    _ = with_stream(b => {
      wait(1s)
      each(Parting.all).begin(b)
      wait(100ms)
      expect_reply("next", "register 2", "ok port 2")

      // It still has only a minute to read.
      wait(65s)
      expect Net.peek(b) is :broken
    })
  })
}

test "a shutdown lets a receiver finish its backlog, though it has just sent a line"
    with scenarios {
  with_switch(() => {
    var output = ""
    heard = with_stream(b => {
      wait(1s)
      _ = Net.write(b, each("", "\n"))
      wait(1s)
      (_, rest) = tasks.all(send_sigterm, () => {
        _ = tasks.sleep(1s)
        read_to_end(b) catch _ { "" }
      })

      output = rest
    })

    lines = List.filled_by(heard.count("ok sent 1\n"), number => numbered_line("data", number))
    expect output.replace("ended 1 disconnected\n", "") == lines.join("") + "bye shutting_down\n"
  })
}
