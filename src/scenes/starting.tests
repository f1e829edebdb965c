// The options with which the relay starts.
import server/scenarios { CommandResult, run_command }
import ../main { register, send, with_relay }

test "each option sets its own part of the switch, and ports are shown in order" with scenarios {
  (options, shape) = each(
    ("", "units 4 ports_per_unit 4 middles 4"),
    ("--units 3 --ports-per-unit 5 --middles 9", "units 3 ports_per_unit 5 middles 9"),
  )
  with_relay(options.words().list(), () => {
    register([14, 3, 10])
    shown = send("guest", "show\n")
    expect shown.starts_with("switch {shape} rearrange on guarantee on\n")
    expect shown.ends_with("\nports 3 10 14\nok show\n")
  })
}

test "the relay refuses a size that's out of range" with scenarios {
  (option, size, most) =
    each(("--units", 65, 64), ("--ports-per-unit", 65, 64), ("--middles", 0, 128))
  scenarios.run(main.main, autostart: false, () => {
    expect run_command("--listen 127.0.0.1:8090 {option} {size}")
      == CommandResult { exit_code: 2, stdout: "", stderr: "error: {option} must be 1 to {most}\n" }
  })
}
