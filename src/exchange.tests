test "a watcher that falls behind holds nobody up, and is told how much it missed" {
  var state = Exchange(Shape { units: 2, ports_per_unit: 1, middles: 1 })
  var tx = Tx.for_test()
  (watcher, caller, callee) = (state.join(), state.join(), state.join())
  state.make_instructor(edit tx, watcher)
  expect state.run(edit tx, watcher, :instruct(:watch(true))) is :done
  expect state.run(edit tx, caller, :register(0)) is :done
  expect state.run(edit tx, callee, :register(1)) is :done
  _ = state.take_output(edit tx, watcher)

  for id in 1..=1500 {
    expect state.run(edit tx, caller, :dial(1)) is :done
    expect state.run(edit tx, caller, :hang_up(id)) is :done
    for client in [caller, callee] { _ = state.take_output(edit tx, client) }
  }

  events = state.take_output(edit tx, watcher).utf8_lossy().lines().map(line => "{line}")
  seen = events.size - 1
  expect events.last() == "event missed {3000 - seen}"
  expect not state.has_output(watcher)

  // Once the watcher has left, events go nowhere.
  state.leave(edit tx, watcher)
  expect state.run(edit tx, caller, :dial(1)) is :done
}
