// Counts how dials fared, so that blocking can be compared with rearrangement on and off.

pub type Tally {
  pub readonly direct: Int = 0,      // found a free path
  pub readonly rearranged: Int = 0,  // connected after other calls moved
  pub readonly blocked: Int = 0,
  pub readonly moves: Int = 0,
  pub readonly longest_chain: Int = 0,
}

pub data Comparison { off: Tally = Tally(), on: Tally = Tally() }

pub fn Tally.new() -> Tally { Tally {} }

pub fn Tally.add_connected(edit self, moves: Size) {
  if moves == 0 { @direct += 1 } else { @rearranged += 1 }
  @moves += moves
  @longest_chain = max(@longest_chain, moves)
}

pub fn Tally.add_blocked(edit self) { @blocked += 1 }

pub fn Tally.dials(self) -> Int { @direct + @rearranged + @blocked }

fn Tally.line(self) -> Text {
  percent = if @dials() == 0 { 0.0 } else { 100.0 * F64(@blocked) / F64(@dials()) }
  "dials {@dials()} blocked {@blocked} ({percent.to_fixed(2)}%) rearranged {@rearranged}"
    + " moves {@moves} longest_chain {@longest_chain}"
}

pub fn Comparison.side(self, rearranges: Bool) -> edit Tally {
  if rearranges { @on } else { @off }
}

pub fn Comparison.lines(self) -> Text { "tally off {@off.line()}\ntally on {@on.line()}\n" }

test "a tally adds up its dials" {
  var tally = Tally()
  expect tally.line() == "dials 0 blocked 0 (0.00%) rearranged 0 moves 0 longest_chain 0"
  for moves in [0, 0, 3, 1, 0] { tally.add_connected(moves) }
  tally.add_blocked()
  expect tally.line() == "dials 6 blocked 1 (16.67%) rearranged 2 moves 4 longest_chain 3"
}
