// The lines that a client has yet to be sent.
//
// An outbox holds a call's data, so its bytes are private: the only way to read them is to take
// them all out. Nothing that the exchange says to anybody else can then quote them.

// Once a client has this many bytes waiting, whoever would add data or a call to them has to wait.
const full_size = 64 << 10

// Its own commands wait at this many. Nobody else can fill the room between the two, which is
// enough for the replies to a client that echoes a full outbox of the shortest lines.
const size_for_replies = 192 << 10

pub type Outbox { bytes: List<u8> = [] }

pub fn Outbox.new() -> Outbox { Outbox {} }

pub spec fn Outbox.contents(self) -> [u8] { @bytes }

pub fn Outbox.is_empty(self) -> Bool { @bytes.is_empty() }

pub fn Outbox.is_full(self) -> Bool { @bytes.size >= full_size }

pub fn Outbox.has_room_for_reply(self) -> Bool { @bytes.size < size_for_replies }

pub fn Outbox.add_line(edit self, line: [u8]) {
  @bytes.extend(line)
  @bytes.push('\n')
}

pub fn Outbox.take_all(edit self) -> List<u8> { replace(edit @bytes, []) }

test "an outbox is full from 64 KB, until it's emptied" {
  var outbox = Outbox()
  outbox.add_line("x".repeat(65_534))
  expect not outbox.is_full()
  outbox.add_line("")
  expect outbox.is_full()
  expect outbox.take_all() == "x".repeat(65_534) + "\n\n"
  expect outbox.is_empty() and not outbox.is_full()
}

test "an outbox takes its own client's replies until it has 192 KB" {
  var outbox = Outbox()
  outbox.add_line("x".repeat(196_606))
  expect outbox.has_room_for_reply()
  outbox.add_line("")
  expect not outbox.has_room_for_reply()
}
