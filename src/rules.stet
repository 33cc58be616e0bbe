// What README.md and NOTES.md promise, in terms of raw bytes, for the other modules' claims.
// It spells out each case and shares nothing with the code, so that one slip can't be in both.
import ./mill { Mill }

// ## README.md's numbers

// These are for claims alone. The code has its own addresses and codes, and mustn't use these.

pub table Input | address: Int {
  moisture      | 0
  need          | 2
  rate          | 4
  status        | 6
}

pub table Holding | address: Int | registers: Int {
  target          | 0            | 2
  rate            | 2            | 2
  flow            | 4            | 2
  mode            | 6            | 1
  button          | 10           | 1
}

table Status    | code: Int {
  manual        | 0
  within_limits | 1
  below_limits  | 2
  above_limits  | 3
}

// Values of the mode.
const manual = 0
pub const automatic = 1

// Values of the button.
const released = 0
const pressed = 1

// Exception codes.
pub const no_exception = 0
const illegal_function = 1
const illegal_address = 2
const illegal_value = 3

pub type Function = read_holding | read_input | write_single | write_multiple | other

// The function of a request or a reply. An exception's is `other`.
pub spec fn function(bytes: [u8]) -> Function {
  match byte_at(bytes, 0) {
    3 => :read_holding
    4 => :read_input
    6 => :write_single
    16 => :write_multiple
    else => :other
  }
}

// ## Bytes

// A number is 0 where the bytes run out. `is_well_formed` says that they don't.
spec fn byte_at(bytes: [u8], at: Int) -> Int { Int(bytes.get(at) else 0) }

pub spec fn word_at(bytes: [u8], at: Int) -> Int {
  256 * byte_at(bytes, at) + byte_at(bytes, at + 1)
}

pub spec fn value_at(bytes: [u8], at: Int) -> Int {
  65_536 * word_at(bytes, at) + word_at(bytes, at + 2)
}

pub spec fn holding_at(bytes: [u8], at: Int, value: Holding) -> Int {
  if value.registers == 1 { word_at(bytes, at) } else { value_at(bytes, at) }
}

// ## Frames

// How many bytes follow a header's first six.
pub spec fn length(frame: [u8]) -> Int { word_at(frame, 4) }

pub spec fn starts_with_header(bytes: [u8]) -> Bool {
  bytes.size >= 7 and word_at(bytes, 2) == 0 and 2 <= length(bytes) <= 262
}

// Whether the bytes are one whole frame, and no more.
pub spec fn is_frame(bytes: [u8]) -> Bool {
  starts_with_header(bytes) and bytes.size == 6 + length(bytes)
}

// ## Values, in counts

pub spec fn need(flow: Int, moisture: Int, target: Int) -> Int {
  opaque
  if flow == 0 or moisture >= target { return 0 }
  if target >= 1_000_000 { return 4_294_967_295 }

  // Adding a half and rounding down gives the nearest count, with a half going up.
  (numerator, denominator) = (1_000 * flow * (target - moisture), 1_000_000 - target)
  min((2 * numerator + denominator) / (2 * denominator), 4_294_967_295)
}

spec fn need_of(mill: Mill, moisture: Int) -> Int {
  need(mill.wheat_flow.units, moisture, mill.target_moisture.units)
}

spec fn status(mill: Mill, moisture: Int) -> Status {
  if mill.dosing is :manual(_) { return :manual }
  if need_of(mill, moisture) < mill.limits.min.dosing_rate.units { return :below_limits }
  if need_of(mill, moisture) > mill.limits.max.dosing_rate.units { return :above_limits }
  :within_limits
}

// The dosing rate in force.
pub spec fn rate(mill: Mill, moisture: Int) -> Int {
  if mill.dosing is :manual(kept) { return kept.units }
  match status(mill, moisture) {
    :below_limits => mill.limits.min.dosing_rate.units
    :above_limits => mill.limits.max.dosing_rate.units
    else => need_of(mill, moisture)
  }
}

pub spec fn holding(mill: Mill, moisture: Int, value: Holding) -> Int {
  match value {
    :target => mill.target_moisture.units
    :rate => rate(mill, moisture)
    :flow => mill.wheat_flow.units
    :mode => if mill.dosing is :manual(_) { manual } else { automatic }
    :button => released
  }
}

pub spec fn input(mill: Mill, moisture: Int, value: Input) -> Int {
  match value {
    :moisture => moisture
    :need => need_of(mill, moisture)
    :rate => rate(mill, moisture)
    :status => status(mill, moisture).code
  }
}

// Whether the water is off, whatever the moisture.
pub spec fn is_stopped(mill: Mill) -> Bool { mill.dosing is :manual(kept) and kept.units == 0 }

// ## Requests

pub spec fn start(request: [u8]) -> Int { word_at(request, 1) }
pub spec fn count(request: [u8]) -> Int { word_at(request, 3) }

pub spec fn is_write(request: [u8]) -> Bool { function(request) is :write_single | :write_multiple }

spec fn is_well_formed(request: [u8]) -> Bool {
  match function(request) {
    :read_holding | :read_input => request.size == 5 and 1 <= count(request) <= 125
    :write_single => request.size == 5
    :write_multiple => 1 <= count(request) <= 123
      and byte_at(request, 5) == 2 * count(request)
      and request.size == 6 + 2 * count(request)
    :other => false
  }
}

// A request starts where a value starts, and ends where one ends. The button comes only by itself.
spec fn covers_whole_values(request: [u8]) -> Bool {
  end = start(request) + count(request)
  match function(request) {
    :read_holding | :write_multiple => any first in Holding.all {
      first.address == start(request) and any last in Holding.all {
        last.address + last.registers == end and (first is :button) == (last is :button)
      }
    }
    :read_input => Input.all.any(first => first.address == start(request))
      and Input.all.any(last => last.address + 2 == end)
    :write_single => covers(request, :mode) or covers(request, :button)
    :other => false
  }
}

spec fn covers_address(request: [u8], address: Int) -> Bool {
  if function(request) is :write_single { return address == start(request) }
  start(request) <= address < start(request) + count(request)
}

// Whether a request's addresses include the one where this value starts.
pub spec fn covers(request: [u8], value: Holding) -> Bool { covers_address(request, value.address) }

// What a write of whole values sends for this one.
pub spec fn sent(write: [u8], value: Holding) -> Int {
  if function(write) is :write_single { return word_at(write, 3) }
  at = 6 + 2 * (value.address - start(write))
  holding_at(write, at, value)
}

pub spec fn writes(request: [u8], value: Holding, number: Int) -> Bool {
  is_write(request) and covers(request, value) and sent(request, value) == number
}

pub spec fn is_stop(request: [u8]) -> Bool { writes(request, :button, pressed) }

// What a write sends for this value, or else what was there just before it.
pub spec fn sent_or_kept(mill: Mill, moisture: Int, write: [u8], value: Holding) -> Int {
  if covers(write, value) { sent(write, value) } else { holding(mill, moisture, value) }
}

spec fn has_legal_values(mill: Mill, moisture: Int, write: [u8]) -> Bool {
  (low, high) = (mill.limits.min, mill.limits.max)
  if is_stop(write) { return low.dosing_rate.units == 0 }
  if covers(write, :button) { return sent(write, :button) == released }

  target = sent_or_kept(mill, moisture, write, :target)
  flow = sent_or_kept(mill, moisture, write, :flow)
  mode = sent_or_kept(mill, moisture, write, :mode)
  low.target_moisture.units <= target <= high.target_moisture.units
    and low.wheat_flow.units <= flow <= high.wheat_flow.units
    and (mode == manual or mode == automatic)
    and (not covers(write, :rate)
      or (mode == manual and low.dosing_rate.units <= sent(write, :rate) <= high.dosing_rate.units))
}

// The exception code that a request deserves. With `no_exception`, it has to be carried out.
pub spec fn exception_code(mill: Mill, moisture: Int, request: [u8]) -> Int {
  if function(request) is :other { return illegal_function }
  if not is_well_formed(request) { return illegal_value }
  if not covers_whole_values(request) { return illegal_address }
  if is_write(request) and not has_legal_values(mill, moisture, request) { return illegal_value }
  no_exception
}

// Whether all four bytes of a value are in a write, as its first value, its second or its third.
pub spec fn carries(write: [u8], value: Int) -> Bool {
  (write.size >= 10 and value_at(write, 6) == value)
    or (write.size >= 14 and value_at(write, 10) == value)
    or (write.size >= 18 and value_at(write, 14) == value)
}

// ## Replies

pub spec fn confirms_write(reply: [u8], request: [u8]) -> Bool {
  is_write(request) and function(reply) == function(request)
}

// Whether a reply to a read has two bytes for each register that was asked for.
pub spec fn has_read_layout(reply: [u8], read: [u8]) -> Bool {
  function(reply) == function(read)
    and byte_at(reply, 1) == 2 * count(read)
    and reply.size == 2 + 2 * count(read)
}

// Whether a reply has this number for this value, if the read asked for it.
pub spec fn shows_holding(reply: [u8], read: [u8], value: Holding, number: Int) -> Bool {
  at = 2 + 2 * (value.address - start(read))
  not covers(read, value) or number == holding_at(reply, at, value)
}

pub spec fn shows_input(reply: [u8], read: [u8], value: Input, number: Int) -> Bool {
  at = 2 + 2 * (value.address - start(read))
  not covers_address(read, value.address) or number == value_at(reply, at)
}
