// What README.md and NOTES.md promise, in terms of raw bytes, for the other modules' claims.
// It spells out each case and shares nothing with the code, so that one slip can't be in both.
import ./mill { Mill }

// A number is 0 where the bytes run out. `is_well_formed` says that they don't.
spec fn byte_at(bytes: [u8], at: Int) -> Int { Int(bytes.get(at) else 0) }

pub spec fn word_at(bytes: [u8], at: Int) -> Int {
  256 * byte_at(bytes, at) + byte_at(bytes, at + 1)
}

pub spec fn value_at(bytes: [u8], at: Int) -> Int {
  65_536 * word_at(bytes, at) + word_at(bytes, at + 2)
}

// ## Frames

// How many bytes follow a header's first six.
pub spec fn length(frame: [u8]) -> Int { word_at(frame, 4) }

pub spec fn starts_with_header(bytes: [u8]) -> Bool {
  bytes.size >= 7 and word_at(bytes, 2) == 0 and 2 <= length(bytes) <= 262
}

// Whether the bytes are one whole frame, and no more.
pub spec fn is_frame(bytes: [u8]) -> Bool {
  starts_with_header(bytes) and bytes.size == 6 + length(bytes)
}

// ## Values, in counts

pub spec fn need(flow: Int, moisture: Int, target: Int) -> Int {
  opaque
  if flow == 0 or moisture >= target { return 0 }
  if target >= 1_000_000 { return 4_294_967_295 }

  // Adding a half and rounding down gives the nearest count, with a half going up.
  (numerator, denominator) = (1_000 * flow * (target - moisture), 1_000_000 - target)
  min((2 * numerator + denominator) / (2 * denominator), 4_294_967_295)
}

spec fn need_of(mill: Mill, moisture: Int) -> Int {
  need(mill.setpoints.wheat_flow.units, moisture, mill.setpoints.target_moisture.units)
}

spec fn status(mill: Mill, moisture: Int) -> Int {
  if mill.mode is :manual { return 0 }
  if need_of(mill, moisture) < mill.limits.min.dosing_rate.units { return 2 }
  if need_of(mill, moisture) > mill.limits.max.dosing_rate.units { return 3 }
  1
}

// The dosing rate in force.
pub spec fn rate(mill: Mill, moisture: Int) -> Int {
  match status(mill, moisture) {
    0 => mill.setpoints.dosing_rate.units
    1 => need_of(mill, moisture)
    2 => mill.limits.min.dosing_rate.units
    else => mill.limits.max.dosing_rate.units
  }
}

// The value that starts at this address of each table.
pub spec fn holding(mill: Mill, moisture: Int, address: Int) -> Int {
  match address {
    0 => mill.setpoints.target_moisture.units
    2 => rate(mill, moisture)
    4 => mill.setpoints.wheat_flow.units
    6 => if mill.mode is :manual { 0 } else { 1 }
    else => 0  // the stop button
  }
}

pub spec fn input(mill: Mill, moisture: Int, address: Int) -> Int {
  match address {
    0 => moisture
    2 => need_of(mill, moisture)
    4 => rate(mill, moisture)
    else => status(mill, moisture)
  }
}

// Whether the water is off, whatever the moisture.
pub spec fn is_stopped(mill: Mill) -> Bool {
  mill.mode is :manual and mill.setpoints.dosing_rate.units == 0
}

// ## Requests

spec fn function(request: [u8]) -> Int { byte_at(request, 0) }
pub spec fn start(request: [u8]) -> Int { word_at(request, 1) }
pub spec fn count(request: [u8]) -> Int { word_at(request, 3) }

spec fn is_well_formed(request: [u8]) -> Bool {
  match function(request) {
    3 | 4 => request.size == 5 and 1 <= count(request) <= 125
    6 => request.size == 5
    16 => 1 <= count(request) <= 123
      and byte_at(request, 5) == 2 * count(request)
      and request.size == 6 + 2 * count(request)
    else => false
  }
}

spec fn covers_whole_values(request: [u8]) -> Bool {
  end = start(request) + count(request)
  match function(request) {
    3 | 16 => (start(request) is 0 | 2 | 4 | 6 and end is 2 | 4 | 6 | 7)
      or (start(request) == 10 and end == 11)
    4 => start(request) is 0 | 2 | 4 | 6 and end is 2 | 4 | 6 | 8
    else => start(request) is 6 | 10
  }
}

// Whether a request reads or writes the register at this address.
pub spec fn covers(request: [u8], address: Int) -> Bool {
  if function(request) == 6 { return address == start(request) }
  start(request) <= address < start(request) + count(request)
}

// What a write of whole values sends for the one at this address.
pub spec fn sent(write: [u8], address: Int) -> Int {
  if function(write) == 6 { return word_at(write, 3) }
  at = 6 + 2 * (address - start(write))
  if address is 6 | 10 { word_at(write, at) } else { value_at(write, at) }
}

// Whether a request writes this value to this address.
pub spec fn writes(request: [u8], address: Int, value: Int) -> Bool {
  function(request) is 6 | 16 and covers(request, address) and sent(request, address) == value
}

pub spec fn is_stop(request: [u8]) -> Bool { writes(request, 10, 1) }

// What a write sends for this address, or else what was there just before it.
pub spec fn sent_or_kept(mill: Mill, moisture: Int, write: [u8], address: Int) -> Int {
  if covers(write, address) { sent(write, address) } else { holding(mill, moisture, address) }
}

spec fn has_legal_values(mill: Mill, moisture: Int, write: [u8]) -> Bool {
  (low, high) = (mill.limits.min, mill.limits.max)
  if is_stop(write) { return low.dosing_rate.units == 0 }
  if covers(write, 10) { return sent(write, 10) == 0 }

  target = sent_or_kept(mill, moisture, write, 0)
  flow = sent_or_kept(mill, moisture, write, 4)
  mode = sent_or_kept(mill, moisture, write, 6)
  low.target_moisture.units <= target <= high.target_moisture.units
    and low.wheat_flow.units <= flow <= high.wheat_flow.units
    and mode is 0 | 1
    and (not covers(write, 2)
      or (mode == 0 and low.dosing_rate.units <= sent(write, 2) <= high.dosing_rate.units))
}

// The exception code that a request deserves, or 0 if it has to be carried out.
pub spec fn exception_code(mill: Mill, moisture: Int, request: [u8]) -> Int {
  if function(request) is not 3 | 4 | 6 | 16 { return 1 }
  if not is_well_formed(request) { return 3 }
  if not covers_whole_values(request) { return 2 }
  if function(request) is 6 | 16 and not has_legal_values(mill, moisture, request) { return 3 }
  0
}

// Whether a reply to a read has two bytes for each register that was asked for.
pub spec fn has_read_layout(reply: [u8], read: [u8]) -> Bool {
  function(reply) == function(read)
    and byte_at(reply, 1) == 2 * count(read)
    and reply.size == 2 + 2 * count(read)
}

// Whether a reply has this value for the one at this address, if the read asked for that.
pub spec fn shows(reply: [u8], read: [u8], address: Int, value: Int) -> Bool {
  at = 2 + 2 * (address - start(read))
  is_one_register = function(read) == 3 and address is 6 | 10
  not covers(read, address)
    or value == (if is_one_register { word_at(reply, at) } else { value_at(reply, at) })
}

// Whether all four bytes of a value are in a write, as its first value, its second or its third.
pub spec fn carries(write: [u8], value: Int) -> Bool {
  (write.size >= 10 and value_at(write, 6) == value)
    or (write.size >= 14 and value_at(write, 10) == value)
    or (write.size >= 18 and value_at(write, 14) == value)
}
