// Pinning calls, and how a new call works around them.
import server/scenarios
import ../main {
  expect_last, expect_reply, lay_out, receive, register, send, shown_calls, sign_in, token,
  two_chains, with_switch,
}

test "a pin lasts until any instructor unpins it, or its call ends" with scenarios {
  with_switch(() => {
    sign_in()
    line = "call 1 from 0 to 4 entry 0 middle 0 exit 2 practice"
    expect_reply("ann", "place 0 4", "ok call 1 middle 0 moved 0")
    expect_last("ann", "unpin 1\npin 1\npin 1\nquit\n", "ok unpin 1\nok pin 1\nok pin 1\nok quit\n")
    expect_reply("bob", "unpin 1", "error not_instructor")
    expect shown_calls("bob") == ["{line} pinned"]

    expect_reply("bob", "instructor {token}", "ok instructor")
    expect_reply("bob", "unpin 1", "ok unpin 1")
    expect shown_calls("bob") == [line]

    expect send("bob", "pin 1\nclear 1\npin 1\nplace 0 4\n")
      == "ok pin 1\nok clear 1\nerror no_such_call\nok call 2 middle 0 moved 0\n"
    expect shown_calls("bob") == ["call 2 from 0 to 4 entry 0 middle 0 exit 2 practice"]
  })
}

test "pinned calls move off a retiring or failing unit, and keep their pins" with scenarios {
  with_switch(middles: 3, () => {
    sign_in()
    _ = send("ann", "place 0 4 via 0\nplace 6 2 via 1\nplace 1 3 via 2\n")
    _ = send("ann", "pin 1\npin 2\npin 3\nwatch on\n")
    (verb, state) = each(("retire", "retired"), ("fail", "failed"))
    expect send("ann", "{verb} middle 2\n").lines() == [
      "event moved 2 middle 1 to 0",
      "event moved 3 middle 2 to 1",
      "event unit middle 2 {state} calls 0",
      "ok middle 2 {state} calls 0 moved 2 dropped 0",
    ]
    expect shown_calls("ann") == [
      "call 1 from 0 to 4 entry 0 middle 0 exit 2 practice pinned",
      "call 2 from 6 to 2 entry 3 middle 0 exit 1 practice pinned",
      "call 3 from 1 to 3 entry 0 middle 1 exit 1 practice pinned",
    ]
  })
}

test "a dial moves the chain that holds no pinned call" with scenarios {
  with_switch(() => {
    sign_in()
    _ = send("ann", "place 0 4\nplace 6 2 via 1\n")
    links = "entry 0 free 1 / exit 1 free 0"
    expect_reply(
      "ann",
      "explain 1 3",
      "{links} / move 2 middle 1 to 0 / ok explain middle 1 moved 1",
    )
    expect send("ann", "pin 2\npin 2\n") == "ok pin 2\n".repeat(2)
    expect shown_calls("ann").has("call 2 from 6 to 2 entry 3 middle 1 exit 1 practice pinned")
    expect_reply(
      "ann",
      "explain 1 3",
      "{links} / move 1 middle 0 to 1 / ok explain middle 0 moved 1",
    )

    expect_last("ann", "quit\n", "ok quit\n")
    expect send("ann-again", "instructor {token}\nwatch on\n") == "ok instructor\nok watch on\n"
    register([1, 3])
    expect_reply("p1", "dial 3", "ok call 3 middle 0 moved 1")
    expect receive("ann-again").lines()
      == ["event moved 1 middle 0 to 1", "event call 3 from 1 to 3 entry 0 middle 0 exit 1"]
    expect receive("p3") == "incoming 3 from 1\n"

    expect send("p1", "pin 3\nunpin 9\n") == "error not_instructor\n".repeat(2)
    expect_reply("ann-again", "pin 9", "error no_such_call")
    expect_reply("ann-again", "unpin 1", "ok unpin 1")
    expect_reply("ann-again", "pin 3", "ok pin 3")
    expect receive("p1") == "" and receive("p3") == ""
    expect shown_calls("ann-again").has("call 3 from 1 to 3 entry 0 middle 0 exit 1 pinned")
    expect_reply("p1", "send 3 hello", "ok sent 3")
    expect_reply("p3", "hangup 3", "data 3 hello / ok hangup 3")
    expect_reply("ann-again", "unpin 3", "event ended 3 hangup / error no_such_call")
    expect_reply(
      "ann-again",
      "clear all",
      "event ended 1 cleared / event ended 2 cleared / ok clear 2",
    )
  })
}

test "a pin at the far end of the shorter chain makes the longer one move" with scenarios {
  with_switch(ports_per_unit: 4, () => {
    sign_in()
    lay_out(two_chains, pins: [2])
    expect send("ann", "explain 2 3\n").lines() == [
      "entry 0 free 1",
      "exit 0 free 0",
      "move 3 middle 0 to 1",
      "move 4 middle 1 to 0",
      "move 5 middle 0 to 1",
      "ok explain middle 0 moved 3",
    ]
    expect_reply("ann", "place 2 3", "ok call 6 middle 0 moved 3")
  })
}

test "a place moves a chain between other middle units, to spare a pinned call" with scenarios {
  with_switch(middles: 3, ports_per_unit: 3, () => {
    sign_in()
    lay_out([(0, 3, 0), (6, 9, 1), (7, 10, 2)], pins: [1, 2])
    expect_reply(
      "ann",
      "explain 1 11",
      "entry 0 free 1 2 / exit 3 free 0 / move 3 middle 2 to 0 / ok explain middle 2 moved 1",
    )
    expect_reply("ann", "place 1 11", "ok call 4 middle 2 moved 1")
  })
}

test "pairs are tried in order, and the first one's chain moves if all are pinned" with scenarios {
  with_switch(middles: 4, ports_per_unit: 4, () => {
    sign_in()
    lay_out([(0, 4, 0), (1, 8, 1), (9, 12, 2), (10, 13, 3)], pins: [1])
    for (id, moves) in [
      (3, "move 2 middle 1 to 2 / ok explain middle 1 moved 1"),
      (2, "move 4 middle 3 to 0 / ok explain middle 3 moved 1"),
      (4, "move 3 middle 2 to 0 / ok explain middle 2 moved 1"),
    ] {
      expect_reply("ann", "pin {id}", "ok pin {id}")
      expect_reply("ann", "explain 2 14", "entry 0 free 2 3 / exit 3 free 0 1 / {moves}")
    }
  })
}

test "a call is blocked if every chain holds a pinned call" with scenarios {
  with_switch(ports_per_unit: 4, () => {
    sign_in()
    lay_out(two_chains, pins: [2, 5])
    expect_reply("ann", "watch on", "ok watch on")
    links = "entry 0 free 1 / exit 0 free 0"
    expect_reply("ann", "explain 2 3", "{links} / ok explain blocked pinned")
    expect_reply("ann", "place 2 3", "event blocked from 2 to 3 / error blocked")
    register([2, 3])
    expect_reply("p2", "dial 3", "error blocked")
    expect_reply("ann", "watch off", "event blocked from 2 to 3 / ok watch off")

    expect_reply("ann", "rearrange off", "ok rearrange off")
    expect_reply("ann", "explain 2 3", "{links} / ok explain blocked rearrange_off")
    expect send("ann", "rearrange on\nunpin 2\n") == "ok rearrange on\nok unpin 2\n"
    expect_reply("p2", "dial 3", "ok call 6 middle 1 moved 2")
    expect send("ann", "stats\n").lines() == [
      "tally off dials 0 blocked 0 (0.00%) rearranged 0 moves 0 longest_chain 0",
      "tally on dials 2 blocked 1 (50.00%) rearranged 1 moves 2 longest_chain 2",
      "ok stats",
    ]
  })
}

test "pins block a dial only if they're in the chains of every pair" with scenarios {
  with_switch(middles: 3, ports_per_unit: 4, () => {
    sign_in()
    lay_out([(0, 4, 0), (8, 12, 1), (9, 13, 2)], pins: [1, 2, 3])
    expect send("ann", "explain 1 14\n").ends_with("\nok explain blocked pinned\n")
    expect_reply("ann", "unpin 3", "ok unpin 3")
    register([1, 14])
    expect_reply("p1", "dial 14", "ok call 4 middle 2 moved 1")
    expect shown_calls("ann").has("call 3 from 9 to 13 entry 2 middle 0 exit 3 practice")
  })
}

test "pins block a call only while too few middle units work" with scenarios {
  with_switch(middles: 3, ports_per_unit: 3, () => {
    sign_in()
    _ = send("ann", "place 0 6 via 0\nplace 9 3 via 1\npin 1\npin 2\nretire middle 2\n")
    expect send("ann", "explain 2 5\n").ends_with("\nok explain blocked pinned\n")
    _ = send("ann", "restore middle 2\nplace 10 4 via 2\nplace 1 7 via 2\n")
    expect send("ann", "explain 2 5\n").ends_with("\nok explain middle 1 moved 1\n")
  })
}

test "while the guarantee is on, a pinned call moves if every chain holds one" with scenarios {
  with_switch(() => {
    sign_in()
    _ = send("ann", "place 0 4\nplace 6 2 via 1\n")
    before = send("ann", "matrix\ncompare 500 100 1\n")
    expect send("ann", "pin 1\npin 2\n") == "ok pin 1\nok pin 2\n"
    expect send("ann", "matrix\ncompare 500 100 1\n") == before
    expect send("ann", "show\n").contains(" guarantee on\n")
    expect_reply(
      "ann",
      "explain 1 3",
      "entry 0 free 1 / exit 1 free 0 / move 2 middle 1 to 0 / ok explain middle 1 moved 1",
    )
    register([1, 3])
    expect_reply("p1", "dial 3", "ok call 3 middle 1 moved 1")
    expect shown_calls("ann") == [
      "call 1 from 0 to 4 entry 0 middle 0 exit 2 practice pinned",
      "call 2 from 6 to 2 entry 3 middle 0 exit 1 practice pinned",
      "call 3 from 1 to 3 entry 0 middle 1 exit 1",
    ]
  })
}
