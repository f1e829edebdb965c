// Who may give instructions.
import server/scenarios
import ../main { expect_last, register, send, sign_in, token, with_relay, with_switch }

test "only an instructor can give instructions" with scenarios {
  with_switch(() => {
    sign_in()
    register([0])
    for instruction in [
      "rearrange off", "fail entry 0", "retire middle 0", "restore exit 0", "watch on",
      "compare 10 50 1", "stats", "stats reset", "place 2 4", "place 0 8", "place 2 4 via 0",
      "clear 1", "clear all", "pin 1", "unpin 1",
    ] {
      expect send("p0", "{instruction}\n") == "error not_instructor\n"
      expect send("guest", "{instruction}\n") == "error not_instructor\n"
    }

    expect_last("p0", "instructor guess\nrearrange off\n", "error wrong_token\n")
  })
}

test "with no tokens set, nobody is an instructor" with scenarios {
  with_relay([], () => {
    expect_last("ann", "instructor {token}\n", "error wrong_token\n")
  })
}

test "an instructor can sign in with a token of several words" with scenarios {
  phrase = "correct horse battery staple"
  with_relay(["INSTRUCTORS=ann:{phrase}"], () => {
    expect send("ann", "instructor {phrase}\n") == "ok instructor\n"
    for i, wrong in ["correct", "{phrase} too", "correct  horse battery staple"] {
      expect_last("guest-{i}", "instructor {wrong}\n", "error wrong_token\n")
    }
  })
}
