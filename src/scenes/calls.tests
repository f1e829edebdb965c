// Dialing, sending and hanging up.
import tasks
import server/scenarios { close, wait, write_bytes }
import ../main { connect_0_to_2, receive, register, send, with_switch }

test "either end can hang up, and the other is told" with scenarios {
  with_switch(() => {
    register([0, 2])
    expect send("p0", "dial 2\n") == "ok call 1 middle 0 moved 0\n"
    expect send("p2", "hangup 1\n") == "incoming 1 from 0\nok hangup 1\n"
    expect send("p0", "dial 2\nhangup 2\n")
      == "ended 1 hangup\nok call 2 middle 0 moved 0\nok hangup 2\n"
    expect receive("p2") == "incoming 2 from 0\nended 2 hangup\n"
  })
}

test "a caller that disconnects ends its call" with scenarios {
  with_switch(() => {
    register([0, 2, 4])
    expect send("p0", "dial 2\n") == "ok call 1 middle 0 moved 0\n"
    close("p0")
    wait(1s)
    expect receive("p2") == "incoming 1 from 0\nended 1 disconnected\n"
    expect send("p4", "dial 0\ndial 2\n") == "error nobody_there\nok call 2 middle 0 moved 0\n"
  })
}

test "a refused dial or hangup says why" with scenarios {
  with_switch(() => {
    expect send("guest", "dial 0\nhangup 1\n") == "error not_registered\n".repeat(2)
    register([0, 2, 4])
    expect send("p0", "dial 8\ndial 1\n") == "error no_such_port\nerror nobody_there\n"
    expect send("p0", "dial 0\ndial 2\n") == "error own_port\nok call 1 middle 0 moved 0\n"
    expect send("p0", "dial 4\nhangup 2\n") == "error in_call\nerror no_such_call\n"
    expect send("p4", "dial 0\ndial 2\nhangup 1\n")
      == "error busy\nerror busy\nerror no_such_call\n"
  })
}

test "of callers that dial one port at once, one gets through" with scenarios {
  with_switch(() => {
    register([0, 1, 2, 5])
    replies = simulate(only: [], () => tasks.map_index(3, i => send("p{i}", "dial 5\n")))
    expect replies.sorted() == ["error busy\n", "error busy\n", "ok call 1 middle 0 moved 0\n"]
  })
}

test "data goes both ways, and only along its own call" with scenarios {
  with_switch(() => {
    register([0, 2, 4])
    expect send("p0", "send 1 early\n") == "error no_such_call\n"
    expect send("p0", "dial 2\nsend 1 hi there\n") == "ok call 1 middle 0 moved 0\nok sent 1\n"
    expect send("p4", "send 1 intruder\n") == "error no_such_call\n"
    expect send("p2", "send 1 \n") == "incoming 1 from 0\ndata 1 hi there\nok sent 1\n"
    expect receive("p0") == "data 1 \n"

    // Port 0 sends on, unaware that it has been hung up on and dialed by someone else.
    expect send("p2", "hangup 1\n") == "ok hangup 1\n"
    expect send("p4", "dial 0\n") == "ok call 2 middle 0 moved 0\n"
    expect send("p0", "send 1 secret\n")
      == "ended 1 hangup\nincoming 2 from 4\nerror no_such_call\n"
    expect receive("p4") == ""
  })
}

test "a payload needn't be text" with scenarios {
  with_switch(() => {
    connect_0_to_2()
    payload: List<u8> = [0, 255, 27, ' ', 128]
    _ = write_bytes("p0", concat(["send 1 ", payload, "\n"]), 1s)
    expect write_bytes("p2", "", 1s).bytes() == concat(["data 1 ", payload, "\n"])
  })
}
