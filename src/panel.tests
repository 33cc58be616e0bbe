// Lets a test play a control panel, on a server that `main.with_server` has started. A connection
// is opened when its name is first used, and stays open.
import server/scenarios { write_bytes }
import ./wire { hex }

// ## Bytes and frames

// Returns what arrives within a second.
pub fn send(connection: Str, bytes: [u8]) -> List<u8> {
  copy write_bytes(connection, bytes, 1s).bytes()
}

pub fn is_closed(connection: Str) -> Bool { write_bytes(connection, [], 1s).is_closed() }

// Puts a header on a request or a reply.
pub fn framed(digits: Str) -> List<u8> {
  hex("0001 0000 {(hex(digits).size + 1).hex(4)} 01 {digits}")
}

// Sends a request in a frame, and returns what's in the reply's frame.
pub fn ask(connection: Str, request: Str) -> List<u8> {
  reply = send(connection, framed(request))
  expect reply != []
  expect reply.starts_with(hex("0001 0000 {(reply.size - 6).hex(4)} 01"))
  reply[7..]
}

// ## Reads

// Reads a whole table, and returns its values. The last may have just one register.
fn read_table(connection: Str, function: Str, count: Int) -> List<Int> {
  reply = ask(connection, "{function} 0000 {count.hex(4)}")
  expect reply.size == 2 + 2 * count and reply.starts_with(hex("{function} {(2 * count).hex(2)}"))

  var values = List<Int>()
  for bytes in reply[2..].chunks(4) {
    var value = 0
    for byte in bytes { value = 256 * value + byte }
    values.push(value)
  }

  values
}

// The target, the rate, the flow and the mode.
pub fn holding(connection: Str = "panel") -> List<Int> { read_table(connection, "03", 7) }

// The moisture, the need, the rate and the status.
pub fn input(connection: Str = "panel") -> List<Int> { read_table(connection, "04", 8) }

// ## Writes

// These come from README.md and not from the code, so that one slip can't be in both.
pub table Writable | address: Int | registers: Int {
  target           | 0            | 2
  rate             | 2            | 2
  flow             | 4            | 2
  mode             | 6            | 1
}

// The request that writes these values with function 16, to `first` and those after it.
pub fn write_request(first: Writable, values: [Int]) -> Text {
  var digits = ""
  for i, value in values {
    digits.add(value.hex(4 * Writable.all[Int(first) + i].registers))
  }

  "10 {first.address.hex(4)} {(digits.size / 4).hex(4)} {(digits.size / 2).hex(2)} {digits}"
}

// Expects the write to be confirmed.
pub fn write(first: Writable, values: [Int], connection: Str = "panel") {
  request = write_request(first, values)
  expect ask(connection, request) == hex(request)[..5]
}

pub fn expect_illegal_value(first: Writable, values: [Int]) {
  expect ask("panel", write_request(first, values)) == hex("90 03")
}

// A frame that sets the target and the rate, for tests that split it or hold it up, and its reply.
pub const write_frame = framed(write_request(:target, [165_000, 500_001]))
pub const write_confirmed = framed("10 0000 0004")

// What `holding` returns before and after that frame, on a server with the usual options.
pub const before_write: List<Int> = [160_000, 450_000, 0, 0]
pub const after_write: List<Int> = [165_000, 500_001, 0, 0]

// ## The stop button

// A stop is confirmed by the same bytes.
pub const stop_request = "06 000a 0001"
pub const stop_frame = framed(stop_request)

pub fn press_stop(connection: Str = "panel") {
  expect ask(connection, stop_request) == hex(stop_request)
}

pub fn let_go(connection: Str = "panel") {
  expect ask(connection, "06 000a 0000") == hex("06 000a 0000")
}
