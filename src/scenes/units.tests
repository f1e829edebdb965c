// Retiring, failing and restoring units, and what a watcher sees of that.
import server/scenarios
import ../main {
  block_1_to_3, expect_reply, lay_out, receive, register, send, sign_in, with_switch,
}

test "a call carries on while its unit retires" with scenarios {
  with_switch(() => {
    sign_in()
    register([0, 1, 2, 4])
    expect send("p0", "dial 2\n") == "ok call 1 middle 0 moved 0\n"
    expect send("p1", "dial 4\n") == "ok call 2 middle 1 moved 0\n"
    expect send("ann", "retire middle 2\nretire entry 4\n") == "error no_such_unit\n".repeat(2)
    expect send("ann", "retire middle 0\n") == "ok middle 0 retiring calls 1 moved 0 dropped 0\n"
    expect send("p0", "send 1 before\n") == "ok sent 1\n"
    expect send("p1", "hangup 2\ndial 4\n") == "ok hangup 2\nerror blocked\n"
    expect send("ann", "retire middle 0\n") == "ok middle 0 retired calls 0 moved 0 dropped 0\n"
    expect send("p0", "send 1 after\n") == "ok sent 1\n"
    expect receive("p2") == "incoming 1 from 0\ndata 1 before\ndata 1 after\n"
    expect send("ann", "restore middle 0\n") == "ok middle 0 working calls 0 moved 0 dropped 0\n"
    expect send("p1", "dial 4\n") == "ok call 3 middle 0 moved 0\n"
  })
}

test "a failure moves the calls that it can, and tells both ends of the others" with scenarios {
  with_switch(() => {
    sign_in()
    register([0, 1, 2, 4, 6, 7])
    expect send("p0", "dial 2\n") == "ok call 1 middle 0 moved 0\n"
    expect send("p1", "dial 4\n") == "ok call 2 middle 1 moved 0\n"
    expect send("p6", "dial 7\nsend 3 a\n") == "ok call 3 middle 0 moved 0\nok sent 3\n"
    expect send("p0", "send 1 last\n") == "ok sent 1\n"
    expect send("ann", "fail middle 0\n") == "ok middle 0 failed calls 0 moved 1 dropped 1\n"
    expect send("p0", "send 1 lost\n") == "ended 1 unit_failed\nerror no_such_call\n"
    expect receive("p2") == "incoming 1 from 0\ndata 1 last\nended 1 unit_failed\n"
    expect send("p6", "send 3 b\n") == "ok sent 3\n"
    expect receive("p7") == "incoming 3 from 6\ndata 3 a\ndata 3 b\n"

    expect send("ann", "fail entry 0\n") == "ok entry 0 failed calls 0 moved 0 dropped 1\n"
    expect send("p0", "dial 2\n") == "error out_of_service\n"
    expect send("p2", "dial 0\n") == "ok call 4 middle 1 moved 0\n"
  })
}

test "a watcher sees each move, and the end of a retirement" with scenarios {
  with_switch(() => {
    sign_in()
    block_1_to_3()
    expect send("ann", "watch on\nrearrange off\n")
      == "ok watch on\nevent rearrange off\nok rearrange off\n"
    _ = send("p1", "dial 3\n")
    expect send("ann", "rearrange on\n")
      == "event blocked from 1 to 3\nevent rearrange on\nok rearrange on\n"
    _ = send("p1", "dial 3\n")
    expect send("ann", "retire middle 1\n").lines() == [
      "event moved 3 middle 1 to 0",
      "event call 4 from 1 to 3 entry 0 middle 1 exit 1",
      "event unit middle 1 retiring calls 1",
      "ok middle 1 retiring calls 1 moved 0 dropped 0",
    ]
    _ = send("p0", "hangup 1\n")
    _ = send("p6", "quit\n")
    expect send("ann", "watch off\n").lines() == [
      "event ended 1 hangup",
      "event ended 3 disconnected",
      "event moved 4 middle 1 to 0",
      "event unit middle 1 retired calls 0",
      "ok watch off",
    ]
    _ = send("p1", "hangup 4\n")
    expect receive("ann") == ""
  })
}

test "a watcher sees the calls that `rearrange on` takes off a retiring unit" with scenarios {
  with_switch(middles: 3, () => {
    sign_in()
    block_1_to_3()
    expect send("p1", "dial 3\n") == "ok call 4 middle 2 moved 0\n"
    _ = send("ann", "rearrange off\nretire middle 2\nwatch on\n")
    expect send("ann", "rearrange on\n").lines() == [
      "event rearrange on",
      "event moved 3 middle 1 to 0",
      "event moved 4 middle 2 to 1",
      "event unit middle 2 retired calls 0",
      "ok rearrange on",
    ]
  })
}

test "a failed unit can be retired, and only a change in its state is an event" with scenarios {
  with_switch(() => {
    sign_in()
    _ = send("ann", "watch on\nfail middle 1\n")
    for (verb, state) in [("retire", "retired"), ("restore", "working")] {
      unit = "middle 1 {state} calls 0"
      expect_reply("ann", "{verb} middle 1", "event unit {unit} / ok {unit} moved 0 dropped 0")
    }

    expect_reply("ann", "restore middle 1", "ok middle 1 working calls 0 moved 0 dropped 0")
  })
}

test "watching twice is like watching once, and every `rearrange` is an event" with scenarios {
  with_switch(() => {
    sign_in()
    for _ in 0..2 { expect_reply("ann", "watch on", "ok watch on") }
    expect_reply("ann", "rearrange on", "event rearrange on / ok rearrange on")
    expect_reply("ann", "clear all", "ok clear 0")
    expect_reply("ann", "watch off", "ok watch off")
    expect_reply("ann", "rearrange off", "ok rearrange off")
  })
}

test "an older practice call gets the room that a pinned callers' call needs" with scenarios {
  with_switch(middles: 3, () => {
    sign_in()
    register([1, 6])
    _ = send("ann", "retire middle 2\n")
    lay_out([(0, 4, 0)])
    expect_reply("p1", "dial 6", "ok call 2 middle 1 moved 0")
    _ = send("ann", "pin 2\nretire middle 0\nretire middle 1\nwatch on\n")
    expect send("ann", "restore middle 2\n").lines() == [
      "event moved 1 middle 0 to 2",
      "event unit middle 0 retired calls 0",
      "event unit middle 2 working calls 1",
      "ok middle 2 working calls 1 moved 1 dropped 0",
    ]
    expect send("ann", "fail middle 1\n").lines() == [
      "event ended 2 unit_failed",
      "event unit middle 1 failed calls 0",
      "ok middle 1 failed calls 0 moved 0 dropped 1",
    ]
    expect receive("p1") == "ended 2 unit_failed\n"
    expect receive("p6") == "incoming 2 from 1\nended 2 unit_failed\n"
  })
}
