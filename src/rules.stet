// What README.md and NOTES.md promise, in terms of raw bytes, for the other modules' claims.
// It spells out each case and shares nothing with the code, so that one slip can't be in both.
import ./mill { Mill }

// A number is 0 where the bytes run out. `is_well_formed` says that they don't.
spec fn byte_at(bytes: [u8], at: Int) -> Int { Int(bytes.get(at) else 0) }

pub spec fn word_at(bytes: [u8], at: Int) -> Int {
  256 * byte_at(bytes, at) + byte_at(bytes, at + 1)
}

pub spec fn value_at(bytes: [u8], at: Int) -> Int {
  65_536 * word_at(bytes, at) + word_at(bytes, at + 2)
}

// ## Frames

// How many bytes follow a header's first six.
pub spec fn length(frame: [u8]) -> Int { word_at(frame, 4) }

pub spec fn starts_with_header(bytes: [u8]) -> Bool {
  bytes.size >= 7 and word_at(bytes, 2) == 0 and 2 <= length(bytes) <= 262
}

// Whether the bytes are one whole frame, and no more.
pub spec fn is_frame(bytes: [u8]) -> Bool {
  starts_with_header(bytes) and bytes.size == 6 + length(bytes)
}

// ## Requests

spec fn function(request: [u8]) -> Int { byte_at(request, 0) }
pub spec fn start(request: [u8]) -> Int { word_at(request, 1) }
pub spec fn count(request: [u8]) -> Int { word_at(request, 3) }

spec fn is_well_formed(request: [u8]) -> Bool {
  match function(request) {
    3 | 4 => request.size == 5 and 1 <= count(request) <= 125
    6 => request.size == 5
    16 => 1 <= count(request) <= 123
      and byte_at(request, 5) == 2 * count(request)
      and request.size == 6 + 2 * count(request)
    else => false
  }
}

spec fn covers_whole_values(request: [u8]) -> Bool {
  match function(request) {
    3 | 16 => (start(request), count(request)) is (0, 2) | (2, 2) | (0, 4)
    4 => (start(request), count(request)) is (0, 2)
    else => false
  }
}

// What each setpoint would be after a write of whole values.
pub spec fn target_after(mill: Mill, write: [u8]) -> Int {
  if start(write) == 0 { value_at(write, 6) } else { mill.setpoints.target_moisture.units }
}

pub spec fn dosing_after(mill: Mill, write: [u8]) -> Int {
  match (start(write), count(write)) {
    (2, 2) => value_at(write, 6)
    (0, 4) => value_at(write, 10)
    else => mill.setpoints.dosing_rate.units
  }
}

spec fn is_within_limits(mill: Mill, write: [u8]) -> Bool {
  (low, high) = (mill.limits.min, mill.limits.max)
  low.target_moisture.units <= target_after(mill, write) <= high.target_moisture.units
    and low.dosing_rate.units <= dosing_after(mill, write) <= high.dosing_rate.units
}

// The exception code that a request deserves, or 0 if it has to be carried out.
pub spec fn exception_code(mill: Mill, request: [u8]) -> Int {
  if function(request) is not 3 | 4 | 6 | 16 { return 1 }
  if not is_well_formed(request) { return 3 }
  if not covers_whole_values(request) { return 2 }
  if function(request) == 16 and not is_within_limits(mill, request) { return 3 }
  0
}

// Whether a reply to a read has one value for each pair of registers that was asked for.
pub spec fn has_read_layout(reply: [u8], read: [u8]) -> Bool {
  function(reply) == function(read)
    and byte_at(reply, 1) == 2 * count(read)
    and reply.size == 2 + 2 * count(read)
}

// Whether all four bytes of a value are in a write, as its first value or its second.
pub spec fn carries(write: [u8], value: Int) -> Bool {
  (write.size >= 10 and value_at(write, 6) == value)
    or (write.size >= 14 and value_at(write, 10) == value)
}
