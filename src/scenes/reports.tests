// Asking about the switch with `show`, `matrix` and `explain`.
import server/scenarios
import ../main { block_1_to_3, expect_reply, register, send, sign_in, with_switch }

test "anyone can see the switch" with scenarios {
  with_switch(() => {
    sign_in()
    block_1_to_3()
    _ = send("ann", "fail exit 3\nretire entry 0\n")
    expect send("guest", "show\n").lines() == [
      "switch units 4 ports_per_unit 2 middles 2 rearrange on guarantee on",
      "unit entry 0 retiring calls 1",
      "unit middle 0 working calls 1",
      "unit middle 1 working calls 1",
      "unit exit 3 failed calls 0",
      "ports 0 1 2 3 4 6 7",
      "call 1 from 0 to 4 entry 0 middle 0 exit 2",
      "call 3 from 6 to 2 entry 3 middle 1 exit 1",
      "ok show",
    ]
    _ = send("ann", "retire middle 1\n")
    expect send("guest", "show\n").contains("rearrange on guarantee off\n")
  })
}

test "anyone can see the matrix, whose cells are in numerical order" with scenarios {
  with_switch(middles: 11, () => {
    sign_in()
    register([0, 1, 2, 3, 4, 6])
    for middle in 0..10 { _ = send("ann", "retire middle {middle}\n") }
    expect send("p0", "dial 2\n") == "ok call 1 middle 10 moved 0\n"
    _ = send("ann", "restore middle 9\n")
    expect send("p1", "dial 3\n") == "ok call 2 middle 9 moved 0\n"
    expect send("p6", "dial 4\n") == "ok call 3 middle 9 moved 0\n"
    expect send("ann", "retire middle 10\n") == "ok middle 10 retiring calls 1 moved 0 dropped 0\n"
    expect send("guest", "matrix\n").lines()
      == ["row 0: - 9,10 - -", "row 1: - - - -", "row 2: - - - -", "row 3: - - 9 -", "ok matrix"]
  })
}

test "a switch with one unit in each stage shows its one call" with scenarios {
  with_switch(middles: 1, units: 1, () => {
    sign_in()
    expect_reply("ann", "place 1 0", "ok call 1 middle 0 moved 0")
    expect send("ann", "show\n").lines() == [
      "switch units 1 ports_per_unit 2 middles 1 rearrange on guarantee off",
      "unit middle 0 working calls 1",
      "ports",
      "call 1 from 1 to 0 entry 0 middle 0 exit 0 practice",
      "ok show",
    ]
    expect_reply("ann", "matrix", "row 0: 0 / ok matrix")
  })
}

test "anyone can ask what a dial would do, which changes nothing" with scenarios {
  with_switch(() => {
    sign_in()
    block_1_to_3()
    before = send("ann", "watch on\nshow\nstats\n").trim_prefix("ok watch on\n")
    links = "entry 0 free 1\nexit 1 free 0\n"
    expect send("guest", "explain 1 3\n")
      == "{links}move 3 middle 1 to 0\nok explain middle 1 moved 1\n"
    expect send("guest", "explain 5 7\n")
      == "entry 2 free 0 1\nexit 3 free 0 1\nok explain middle 0 moved 0\n"
    _ = send("ann", "rearrange off\n")
    expect send("guest", "explain 1 3\n") == "{links}ok explain blocked rearrange_off\n"
    expect send("ann", "rearrange on\nshow\nstats\n")
      == "event rearrange on\nok rearrange on\n{before}"
    expect send("p1", "dial 3\n") == "ok call 4 middle 1 moved 1\n"
  })
}

test "a refused explain gives the first reason that applies" with scenarios {
  with_switch(() => {
    sign_in()
    block_1_to_3()
    _ = send("ann", "retire entry 0\nretire exit 2\n")
    for (ports, reason) in [
      ("8 8", "no_such_port"),
      ("8 0", "no_such_port"),
      ("0 8", "no_such_port"),
      ("0 0", "own_port"),
      ("0 4", "in_call"),
      ("4 3", "in_call"),
      ("1 4", "busy"),
      ("1 3", "out_of_service"),
      ("3 5", "out_of_service"),
    ] {
      expect send("guest", "explain {ports}\n") == "error {reason}\n"
    }
  })
}
