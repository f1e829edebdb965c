// The lines that a client can send, and the reasons why one can be refused.

pub type Command = register(port: Int) | dial(port: Int) | hang_up(call: Int) | quit

pub type Refusal =
  | bad_command
  | no_such_port
  | port_taken
  | already_registered
  | not_registered
  | nobody_there
  | no_such_call

pub fn parse(line: [u8]) -> Command? {
  match (try line.utf8()).words().list() {
    ["register", port] => :register(try parse_number(port))
    ["dial", port] => :dial(try parse_number(port))
    ["hangup", call] => :hang_up(try parse_number(call))
    ["quit"] => :quit
    else => none
  }
}

fn parse_number(word: [u8]) -> Int? { Int.of(try word.to_u64()) }

expect parse("register 12") == :register(12)
expect parse(each("", "register", "register -1", "register 1 2", "register x", "quit 1")) is none
expect parse("register 9223372036854775808") is none

test "no line makes the parser panic" (line: List<u8>) { _ = parse(line) }
