// Whole lessons, from start to finish.
import server/scenarios
import ../main {
  expect_last, expect_reply, receive, register, send, sign_in, token, with_relay, with_switch,
}

const readme: [u8] = embed "../../README.md"

test "README.md's first lesson runs as shown" with scenarios {
  text = readme.utf8_lossy()
  lesson = text.split_text("\n## ").first_where(part => part.starts_with("A first lesson"))
    else panic("there's no lesson")
  shown = lesson.lines().filter_map(line => line.strip_prefix("    "))
  expect shown[0] == "stet build" and shown.last() == "     ok compare"

  with_relay(shown[1].replace("tmp/main --listen 127.0.0.1:9000", "").words().list(), () => {
    var expected = Map<Text, Text>(), heard = Map<Text, Text>(), name = ""
    for line in shown[2..] {
      (label, rest) = (line[..5].trim(), "{line[5..]}\n")
      if not label.is_empty() { name = label.trim_suffix(">") }
      if label.ends_with(">") {
        heard.get_or_insert(name, "").add(send(name, rest))
      } else {
        expected.get_or_insert(name, "").add(rest)
      }
    }

    for client, lines in expected { expect heard[client] + receive(client) == lines }
  })
}

test "a whole lesson is set up, explained and cleared" with scenarios {
  with_switch(() => {
    sign_in()
    expect_reply("ann", "place 0 4", "ok call 1 middle 0 moved 0")
    expect_reply("ann", "place 6 2 via 1", "ok call 2 middle 1 moved 0")
    expect send("ann", "show\n").lines().has("call 2 from 6 to 2 entry 3 middle 1 exit 1 practice")
    expect_reply(
      "ann",
      "matrix",
      "row 0: - - 0 - / row 1: - - - - / row 2: - - - - / row 3: - 1 - - / ok matrix",
    )

    links = "entry 0 free 1 / exit 1 free 0"
    expect_reply("ann", "rearrange off", "ok rearrange off")
    expect_reply("ann", "explain 1 3", "{links} / ok explain blocked rearrange_off")
    expect_reply("ann", "place 1 3", "error blocked")
    expect_reply("ann", "rearrange on", "ok rearrange on")
    expect_reply("ann", "place 1 3 via 0", "error link_busy")
    expect_reply(
      "guest",
      "explain 1 3",
      "{links} / move 2 middle 1 to 0 / ok explain middle 1 moved 1",
    )

    register([1, 3])
    expect_reply("ann", "watch on", "ok watch on")
    expect_reply("p1", "dial 3", "ok call 3 middle 1 moved 1")
    expect send("ann", "stats\n").lines() == [
      "event moved 2 middle 1 to 0",
      "event call 3 from 1 to 3 entry 0 middle 1 exit 1",
      "tally off dials 0 blocked 0 (0.00%) rearranged 0 moves 0 longest_chain 0",
      "tally on dials 1 blocked 0 (0.00%) rearranged 1 moves 1 longest_chain 1",
      "ok stats",
    ]

    expect_reply("p5", "register 4", "error port_taken")
    register([5])
    expect_reply("p5", "dial 4", "error busy")
    expect_reply("p5", "hangup 1", "error no_such_call")
    expect_reply("p5", "clear all", "error not_instructor")
    expect_reply("ann", "place 7 5", "error port_taken")
    expect_reply("ann", "place 7 0", "error busy")
    expect_reply("ann", "clear 3", "error not_practice")
    expect_reply("ann", "clear 9", "error no_such_call")

    expect_reply(
      "ann",
      "retire middle 1",
      "event unit middle 1 retiring calls 1 / ok middle 1 retiring calls 1 moved 0 dropped 0",
    )
    expect_reply(
      "ann",
      "explain 7 5",
      "entry 3 free none / exit 2 free none / ok explain blocked entry_full",
    )
    expect send("ann", "clear all\n").lines() == [
      "event ended 1 cleared",
      "event ended 2 cleared",
      "event moved 3 middle 1 to 0",
      "event unit middle 1 retired calls 0",
      "ok clear 2",
    ]
    expect_reply("p1", "send 3 hello", "ok sent 3")
    expect receive("p3") == "incoming 3 from 1\ndata 3 hello\n"

    _ = send("ann", "watch off\nrestore middle 1\n")
    expect_last("ann", "place 0 4\nquit\n", "ok call 4 middle 1 moved 0\nok quit\n")
    expect_reply("ann-again", "instructor {token}", "ok instructor")
    expect_reply("ann-again", "fail middle 1", "ok middle 1 failed calls 0 moved 0 dropped 1")
    register([4])
    expect_reply("ann-again", "place 6 7 via 1", "error out_of_service")
    expect_reply("ann-again", "place 6 7 via 2", "error no_such_unit")
    expect_reply(
      "ann-again",
      "explain 6 2",
      "entry 3 free 0 / exit 1 free none / ok explain blocked exit_full",
    )
  })
}
