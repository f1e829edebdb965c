// Counting blocked dials with `stats` and `compare`.
import net
import tasks
import server/scenarios { write_bytes }
import ../main {
  block_1_to_3, expect_reply, read_to_end, receive, send, sign_in, token, with_switch,
}

test "blocking is counted separately with rearrangement off and on" with scenarios {
  with_switch(() => {
    sign_in()
    block_1_to_3()
    expect send("ann", "stats reset\nrearrange off\n") == "ok stats reset\nok rearrange off\n"
    expect send("p1", "dial 3\ndial 2\n") == "error blocked\nerror busy\n"
    expect receive("p3") == ""
    expect send("ann", "rearrange on\n") == "ok rearrange on\n"
    expect send("p1", "dial 3\n") == "ok call 4 middle 1 moved 1\n"
    expect send("ann", "stats\n").lines() == [
      "tally off dials 1 blocked 1 (100.00%) rearranged 0 moves 0 longest_chain 0",
      "tally on dials 1 blocked 0 (0.00%) rearranged 1 moves 1 longest_chain 1",
      "ok stats",
    ]
  })
}

test "a comparison repeats for a seed, and leaves the live switch alone" with scenarios {
  with_switch(() => {
    sign_in()
    block_1_to_3()
    before = send("ann", "show\nstats\n")
    reply = send("ann", "compare 500 100 1\n")
    [off, on, "ok compare"] = reply.lines() else panic("not a comparison")
    expect off.starts_with("tally off dials 500 blocked ") and not off.contains("blocked 0 ")
    expect on.starts_with("tally on dials 500 blocked 0 ")
    expect send("ann", "compare 500 100 1\n") == reply
    expect send("ann", "compare 500 100 2\n") != reply
    expect send("ann", "show\nstats\n") == before
  })
}

test "a comparison gives the figures in README.md's lesson" with scenarios {
  with_switch(() => {
    sign_in()
    expect write_bytes("ann", "compare 10000 100 1\n", 1m).bytes().utf8_lossy().lines() == [
      "tally off dials 10000 blocked 308 (3.08%) rearranged 0 moves 0 longest_chain 0",
      "tally on dials 10000 blocked 0 (0.00%) rearranged 235 moves 235 longest_chain 1",
      "ok compare",
    ]
    for number in 0..4 { _ = send("ann", "retire entry {number}\n") }
    expect send("ann", "compare 10 100 1\n") == "error too_few_ports\n"
  })
}

test "a comparison needs enough dials to reach its load" with scenarios {
  with_switch(middles: 28, units: 64, ports_per_unit: 64, () => {
    expect_reply("ann", "compare 1000 100 3", "error not_instructor")
    sign_in()
    expect_reply("ann", "compare 1000 100 3", "error too_few_dials need 2048")
    expect_reply("ann", "compare 2047 100 3", "error too_few_dials need 2048")
    expect_reply("ann", "compare 1000 50 3", "error too_few_dials need 1024")
    expect write_bytes("ann", "compare 2048 100 3\n", 1m).bytes().utf8_lossy().lines() == [
      "tally off dials 2048 blocked 368 (17.97%) rearranged 0 moves 0 longest_chain 0",
      "tally on dials 2048 blocked 322 (15.72%) rearranged 94 moves 649 longest_chain 33",
      "ok compare",
    ]

    _ = send("ann", "retire entry 0\n")
    expect_reply("ann", "compare 1000 100 3", "error too_few_dials need 2016")
  })
}

type Load = Int where 1 <= it <= 100
type Ports = Int where 1 <= it <= 20

// With one working unit and one middle unit, a call that's offered during another is blocked. So
// the figures show how many were offered at once.
test "the shortest comparison that's allowed just reaches its load" (ports: Ports, load: Load)
    with scenarios {
  with_switch(middles: 1, units: 2, ports_per_unit: ports, () => {
    sign_in()
    _ = send("ann", each("retire entry 1\n", "fail exit 0\n"))
    if ports == 1 {
      return expect_reply("ann", "compare 1 {load} 3", "error too_few_ports")
    }

    var calls = 1
    while 2 * (calls + 1) * 100 <= ports * load { calls += 1 }
    for dials in 1..calls {
      expect_reply("ann", "compare {dials} {load} 3", "error too_few_dials need {calls}")
    }

    expect send("ann", "compare {calls} {load} 3\n")
      .starts_with("tally off dials {calls} blocked {calls - 1} ")
  })
}

test "an instructor that closes its sending side still gets its comparison" with scenarios {
  with_switch(() => {
    socket = net.connect("127.0.0.1", 8090)
    socket.add("instructor {token}\ncompare 500 100 1\nstats reset\n")
    Net.shutdown(socket)
    expect read_to_end(socket).ends_with("\nok compare\nok stats reset\n")
  })
}

test "instructors that compare at once each get their own figures" with scenarios {
  with_switch(() => {
    lines = List.filled_by(3, i => "instructor {token}\ncompare {i + 4} 100 1\n")
    alone = List.filled_by(3, i => send("first-{i}", lines[i]))
    expect alone.all(reply => reply.ends_with("\nok compare\n"))
    expect simulate(only: [], () => tasks.map_index(3, i => send("next-{i}", lines[i]))) == alone
  })
}
