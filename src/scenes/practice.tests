// Placing and clearing practice calls.
import tasks
import server/scenarios
import ../main { expect_last, lay_out, register, send, sign_in, token, two_chains, with_switch }

test "a practice call holds its ports, has no data, and outlasts its instructor" with scenarios {
  with_switch(() => {
    sign_in()
    expect_last("ann", "place 0 4\nquit\n", "ok call 1 middle 0 moved 0\nok quit\n")
    expect send("p1", "register 0\nregister 4\n") == "error port_taken\n".repeat(2)
    register([1, 2])
    expect send("p1", "dial 0\ndial 4\n") == "error busy\n".repeat(2)
    expect send("p1", "send 1 hello\nhangup 1\n") == "error no_such_call\n".repeat(2)
    expect send("p1", "dial 2\ndial 4\n") == "ok call 2 middle 1 moved 0\nerror in_call\n"
    expect send("guest", "show\n").lines().last_items(4) == [
      "ports 1 2",
      "call 1 from 0 to 4 entry 0 middle 0 exit 2 practice",
      "call 2 from 1 to 2 entry 0 middle 1 exit 1",
      "ok show",
    ]
  })
}

test "a practice call moves and is dropped like any other, but isn't counted" with scenarios {
  with_switch(() => {
    sign_in()
    before = send("ann", "stats\ncompare 500 100 1\n")
    expect send("ann", "watch on\nplace 0 4\nfail middle 0\nplace 1 2\nfail exit 2\n").lines() == [
      "ok watch on",
      "event call 1 from 0 to 4 entry 0 middle 0 exit 2 practice",
      "ok call 1 middle 0 moved 0",
      "event moved 1 middle 0 to 1",
      "event unit middle 0 failed calls 0",
      "ok middle 0 failed calls 0 moved 1 dropped 0",
      "event blocked from 1 to 2",
      "error blocked",
      "event ended 1 unit_failed",
      "event unit exit 2 failed calls 0",
      "ok exit 2 failed calls 0 moved 0 dropped 1",
    ]
    register([0, 4])
    _ = send("ann", "restore middle 0\nrestore exit 2\nplace 1 2\n")
    expect send("ann", "stats\ncompare 500 100 1\n") == before
  })
}

test "a refused place gives the first reason that applies, and changes nothing" with scenarios {
  with_switch(() => {
    sign_in()
    register([7])
    _ = send("ann", "place 0 4\nretire entry 0\nretire exit 2\nwatch on\n")
    before = send("ann", "show\n")
    for (words, reason) in [
      ("8 7", "no_such_port"),
      ("7 8", "no_such_port"),
      ("7 7", "port_taken"),
      ("0 7", "port_taken"),
      ("7 0", "port_taken"),
      ("0 0", "own_port"),
      ("0 4", "in_call"),
      ("4 3", "in_call"),
      ("1 4", "busy"),
      ("1 3", "out_of_service"),
      ("3 5", "out_of_service"),
    ] {
      expect send("ann", "place {words}\nplace {words} via 0\n") == "error {reason}\n".repeat(2)
      expect send("ann", "place {words} via 2\n")
        == if reason == "out_of_service" { "error no_such_unit\n" } else { "error {reason}\n" }
    }

    expect send("ann", "show\n") == before
    expect send("ann", "place 2 3\n").ends_with("\nok call 2 middle 0 moved 0\n")
  })
}

test "of two instructors and a caller that want one port at once, one gets it" with scenarios {
  with_switch(() => {
    for name in ["c0", "c1"] { _ = send(name, "instructor {token}\n") }
    lines = ["place 0 4\n", "place 4 2\n", "register 4\n"]
    replies = simulate(only: [], () => tasks.map_index(3, i => send("c{i}", lines[i])))
    placed = "ok call 1 middle 0 moved 0\n"
    taken = "error port_taken\n"
    expect replies == [placed, "error in_call\n", taken]
      or replies == ["error busy\n", placed, taken]
      or replies == [taken, taken, "ok port 4\n"]
  })
}

test "a place with via needs that unit working and both its links free" with scenarios {
  with_switch(middles: 3, () => {
    sign_in()
    _ = send("ann", "place 0 4 via 1\nretire middle 2\nwatch on\n")
    expect send("ann", "place 1 2 via 1\nplace 2 5 via 1\n") == "error link_busy\n".repeat(2)
    expect send("ann", "place 1 2 via 2\n") == "error out_of_service\n"
    expect send("ann", "place 5 1 via 1\n").lines()
      == ["event call 2 from 5 to 1 entry 2 middle 1 exit 0 practice", "ok call 2 middle 1 moved 0"]
  })
}

test "a place makes the moves that explain gave, within one unit too" with scenarios {
  with_switch(ports_per_unit: 4, () => {
    sign_in()
    lay_out(two_chains)
    expect send("ann", "explain 2 3\n").lines() == [
      "entry 0 free 1",
      "exit 0 free 0",
      "move 1 middle 1 to 0",
      "move 2 middle 0 to 1",
      "ok explain middle 1 moved 2",
    ]
    expect send("ann", "watch on\nplace 2 3\n").lines() == [
      "ok watch on",
      "event moved 1 middle 1 to 0",
      "event moved 2 middle 0 to 1",
      "event call 6 from 2 to 3 entry 0 middle 1 exit 0 practice",
      "ok call 6 middle 1 moved 2",
    ]
    expect send("ann", "matrix\n").lines()
      == ["row 0: 1 - 0 -", "row 1: 0 1 - -", "row 2: - - 1 0", "row 3: - - - -", "ok matrix"]
  })
}

test "any instructor can clear a practice call, once" with scenarios {
  with_switch(middles: 4, units: 2, ports_per_unit: 4, () => {
    sign_in()
    _ = send("ann", "place 0 4 via 3\nplace 1 5 via 1\n")
    expect send("ann", "matrix\n") == "row 0: - 1,3\nrow 1: - -\nok matrix\n"
    expect send("ann", "explain 2 6\n")
      == "entry 0 free 0 2\nexit 1 free 0 2\nok explain middle 0 moved 0\n"
    expect send("ann", "clear 1\nclear 1\n") == "ok clear 1\nerror no_such_call\n"
    register([0, 4])
    expect send("bob", "instructor {token}\nclear 2\nclear all\n")
      == "ok instructor\nok clear 1\nok clear 0\n"
  })
}

// If calls left between one ending and the next, call 2 would move before it was cleared.
test "calls leave a retiring unit only once all practice calls are cleared" with scenarios {
  with_switch(ports_per_unit: 4, () => {
    sign_in()
    _ = send("ann", "place 0 4 via 0\nplace 1 8 via 1\nretire middle 1\nretire exit 1\nwatch on\n")
    expect send("ann", "clear all\n").lines() == [
      "event ended 1 cleared",
      "event ended 2 cleared",
      "event unit middle 1 retired calls 0",
      "event unit exit 1 retired calls 0",
      "ok clear 2",
    ]
  })
}
