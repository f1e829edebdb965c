// The lines that a client can send.
import ./fabric { Condition }
import ./shape { Stage, Unit }
import ./traffic { DialCount, Percent, Trial }

// A connection's own task deals with a request, unless it's a Command, which is for the exchange.
pub type Request = command(Command) | sign_in(token: Text) | compare(Trial) | help | quit

pub type Command =
  | register(port: Int)
  | dial(port: Int)
  | send(call: Int, payload: List<u8>)
  | hang_up(call: Int)
  | show
  | explain(from: Int, to: Int)
  | matrix
  | instruct(Instruction)

// What only an instructor may ask for.
pub type Instruction =
  | rearrange(Bool)
  | set_condition(Unit, Condition)
  | place(from: Int, to: Int, via: Int?)
  | clear(call: Int)
  | clear_all
  | set_pinned(call: Int, is_pinned: Bool)
  | watch(Bool)
  | stats
  | reset_stats

pub const help = """
  help for callers: register PORT, dial PORT, send CALL DATA, hangup CALL, show, quit
  help for anyone: explain FROM TO, matrix
  help for instructors: instructor TOKEN, rearrange on|off, watch on|off, stats [reset]
  help for instructors: fail|retire|restore entry|middle|exit NUMBER, compare DIALS LOAD SEED
  help for instructors: place FROM TO [via MIDDLE], clear CALL|all, pin CALL, unpin CALL
  """

pub fn parse(line: [u8]) -> Request? {
  // A payload is all that follows the call's number, byte for byte.
  claim if result is some(:command(:send(call, payload))) {
    line.starts_with("send ")
      and line[5..].cut(' ') is (number, some(rest))
      and number.to_u64() == call
      and payload == rest
      and not payload.has('\r')
  }

  // No payload is refused, unless it has a CR.
  claim if line.starts_with("send ")
      and line[5..].cut(' ') is (number, some(rest))
      and number.to_u64() is some(call)
      and call <= Int.max_value()
      and not rest.has('\r') {
    result is some(:command(:send(_, _)))
  }

  if line.strip_prefix("send ") is some(rest) { return :command(try parse_send(rest)) }

  text = (try line.utf8()).trim()
  words = text.words().list()
  match words {
    ["instructor", _, ..] => :sign_in(text.trim_prefix("instructor").trim_start())
    ["compare", dials, load, seed] => :compare(try parse_trial(dials, load, seed))
    ["help"] => :help
    ["quit"] => :quit
    ["register", port] => :command(:register(try parse_number(port)))
    ["dial", port] => :command(:dial(try parse_number(port)))
    ["hangup", call] => :command(:hang_up(try parse_number(call)))
    ["show"] => :command(:show)
    ["explain", from, to] => :command(:explain(try parse_number(from), try parse_number(to)))
    ["matrix"] => :command(:matrix)
    else => :command(:instruct(try parse_instruction(words)))
  }
}

fn parse_instruction(words: [Str]) -> Instruction? {
  match words {
    ["rearrange", "on"] => :rearrange(true)
    ["rearrange", "off"] => :rearrange(false)
    ["fail", stage, number] => :set_condition(try parse_unit(stage, number), :failed)
    ["retire", stage, number] => :set_condition(try parse_unit(stage, number), :retiring)
    ["restore", stage, number] => :set_condition(try parse_unit(stage, number), :working)
    ["place", from, to] => :place(try parse_number(from), try parse_number(to), none)
    ["place", from, to, "via", middle] =>
      :place(try parse_number(from), try parse_number(to), try parse_number(middle))
    ["clear", "all"] => :clear_all
    ["clear", call] => :clear(try parse_number(call))
    ["pin", call] => :set_pinned(try parse_number(call), true)
    ["unpin", call] => :set_pinned(try parse_number(call), false)
    ["watch", "on"] => :watch(true)
    ["watch", "off"] => :watch(false)
    ["stats"] => :stats
    ["stats", "reset"] => :reset_stats
    else => none
  }
}

// A payload is any bytes but a line's end. Many clients would take a CR for one, so it could make
// the rest of the payload pass for a notice from the switch.
fn parse_send(rest: [u8]) -> Command? {
  (call, after_call) = rest.cut(' ')
  payload = try after_call
  if payload.has('\r') { return none }
  :send(try parse_number(call), payload)
}

fn parse_trial(dials: Str, load: Str, seed: Str) -> Trial? {
  Trial {
    dials: try DialCount.of(try parse_number(dials)),
    load: try Percent.of(try parse_number(load)),
    seed: try parse_number(seed),
  }
}

fn parse_unit(stage: Str, number: Str) -> Unit? {
  Unit { stage: try Stage.from_name(stage), number: try parse_number(number) }
}

fn parse_number(word: [u8]) -> Int? { Int.of(try word.to_u64()) }

expect parse("register 12") == :command(:register(12))
expect parse(each("", "register", "register -1", "register 1 2", "register x", "quit 1")) is none
expect parse("send 3  a b ") == :command(:send(3, " a b ".bytes))
expect parse(each("send 3", "send x y", "send 3 a\rended 3 hangup")) is none

expect parse(each("compare 0 1 1", "compare 100001 1 1", "compare 1 0 1", "compare 1 101 1"))
  is none

expect parse(each("explain 1", "explain 1 2 3", "explain 1 -2", "matrix 1")) is none

expect parse(each("place 1", "place 1 2 3", "place 1 2 via", "place 1 2 via x", "place 1 2 by 3"))
  is none

expect parse(each("clear", "clear -1", "clear some", "clear all 1")) is none
expect parse(each("pin", "pin all", "pin -1", "pin 1 2", "unpin", "unpin all")) is none
expect parse("compare 7 8 9") == :compare(Trial { dials: 7, load: 8, seed: 9 })
expect parse("register 9223372036854775808") is none

test "no line makes the parser panic" (line: List<u8>) { _ = parse(line) }

test "any token is read whole, without the blanks around it" (start: Text, end: Text) {
  token = "a{start}{each("", " ", "  ", "\t", " instructor ")}{end}z"
  blank = each("", " \t")
  expect parse("{blank}instructor {blank}{token}{blank}") == :sign_in(token)
  expect parse("{blank}instructor{blank}") is none
}
