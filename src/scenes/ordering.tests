// Races in which a call's data has to stay whole and in order.
import tasks
import server/scenarios
import ../main {
  block_1_to_3, connect_0_to_2, expect_reply, lay_out, receive, register, send, shown_calls,
  sign_in, token, with_switch,
}

// Sends four lines along a call in each of `directions`, as (sender, receiver), while `disturb`
// runs. Expects each end to get its replies and its data, in order, and nothing else.
fn race_with_data(call: Int, directions: [(Str, Str)], disturb: concurrent fn()) {
  lines = List.filled_by(4, i => "{call} line {i}\n")
  stream = lines.map(line => "send {line}").join("")
  (replies, _) = simulate(
    only: [],
    () => tasks.all(() => tasks.map(directions, ((sender, _)) => send(sender, stream)), disturb),
  )

  var heard = Map<Text, Text>()
  for i, (sender, _) in directions {
    expect replies[i].count("ok sent {call}\n") == 4
    heard[sender] = replies[i].replace("ok sent {call}\n", "")
  }

  data = lines.map(line => "data {line}").join("")
  for (_, receiver) in directions {
    early = heard.swap_remove(receiver) else ""
    expect early + receive(receiver) == data
  }

  expect heard.all((_, rest) => rest == "")
}

test "data stays whole and in order while its call is moved" with scenarios {
  with_switch(() => {
    block_1_to_3()
    race_with_data(3, [("p6", "p2")], () => {
      expect_reply("p1", "dial 3", "ok call 4 middle 1 moved 1")
    })

    expect_reply("p6", "send 3 last", "ok sent 3")
    expect receive("p2") == "data 3 last\n"
  })
}

test "both ends' data stays in order while an instructor keeps moving their call" with scenarios {
  with_switch(() => {
    sign_in()
    connect_0_to_2()
    race_with_data(1, [("p0", "p2"), ("p2", "p0")], () => {
      replies = send("ann", "fail middle 0\nrestore middle 0\nretire middle 1\n")
      expect replies.count(" moved 1 dropped 0\n") == 2
    })
  })
}

test "data stays whole and in order while a place and a clear move its call" with scenarios {
  with_switch(() => {
    sign_in()
    register([2, 6])
    lay_out([(0, 4, 0), (7, 1, 0)])
    expect_reply("p6", "dial 2", "ok call 3 middle 1 moved 0")
    expect receive("p2") == "incoming 3 from 6\n"
    expect_reply("ann", "clear 2", "ok clear 1")
    race_with_data(3, [("p6", "p2")], () => {
      replies = send("ann", "place 1 3\nretire middle 0\nclear all\n")
      expect replies.starts_with("ok call 4 middle 1 moved 1\n")
    })

    expect send("ann", "show\n")
      .ends_with("\nports 2 6\ncall 3 from 6 to 2 entry 3 middle 1 exit 1\nok show\n")
  })
}

test "data stays whole and in order while instructors pin and unpin its call" with scenarios {
  with_switch(() => {
    sign_in()
    expect_reply("bob", "instructor {token}", "ok instructor")
    connect_0_to_2()
    race_with_data(1, [("p0", "p2")], () => {
      replies = tasks.all(() => send("ann", "pin 1\n"), () => send("bob", "unpin 1\npin 1\n"))
      expect replies == ("ok pin 1\n", "ok unpin 1\nok pin 1\n")
    })

    expect shown_calls("ann") == ["call 1 from 0 to 2 entry 0 middle 0 exit 1 pinned"]
  })
}
