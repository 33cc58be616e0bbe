// Modbus requests and replies, apart from what any register means.
must not panic

import ./frame { Pdu }

// The most registers that Modbus lets one request read or write.
const max_read_count = 125
const max_write_count = 123

// Why a request was refused.
pub table Exception    | code: u8 {
  illegal_function     | 1
  illegal_data_address | 2
  illegal_data_value   | 3
}

// A run of adjacent registers.
pub data Span { start: u16, count: u16 }

pub fn Span.contains(self, other: Span) -> Bool {
  @start <= other.start and Int(other.start) + other.count <= Int(@start) + @count
}

// Where one number is. If it takes two registers, its high word is in the first.
pub type Place = Span where it.count is 1 | 2

// How many bytes into this span's contents a place starts.
fn Span.offset_of(self, place: Place) -> Int { 2 * (Int(place.start) - @start) }

// The contents have two bytes for each register, high byte first.
pub data Write { span: Span, contents: List<u8> } where contents.size == 2 * Int(span.count)

// Returns none if the write doesn't cover this place.
pub fn Write.get(self, place: Place) -> u32? {
  at = @span.offset_of(place)
  if place.count == 1 { u32(try @contents.be16(at)) } else { @contents.be32(at) }
}

pub type Request = read_holding(Span) | read_input(Span) | write(Write)

// Checks a request's function and then its form. Modbus puts both before any check of addresses.
pub fn parse_request(pdu: Pdu) -> Request fails Exception {
  match pdu[0] {
    0x03 => :read_holding(parse_read(pdu))
    0x04 => :read_input(parse_read(pdu))
    0x06 => :write(parse_single_write(pdu))
    0x10 => :write(parse_multiple_write(pdu))
    else => fail Exception.illegal_function
  }
}

fn parse_read(pdu: Pdu) -> Span fails Exception {
  span = Span { start: word_at(pdu, 1), count: word_at(pdu, 3) }
  if pdu.size != 5 or not (1 <= span.count <= max_read_count) { fail Exception.illegal_data_value }
  span
}

fn parse_single_write(pdu: Pdu) -> Write fails Exception {
  if pdu.size != 5 { fail Exception.illegal_data_value }
  Write { span: Span { start: word_at(pdu, 1), count: 1 }, contents: pdu[3..] }
}

fn parse_multiple_write(pdu: Pdu) -> Write fails Exception {
  span = Span { start: word_at(pdu, 1), count: word_at(pdu, 3) }
  if not (1 <= span.count <= max_write_count) { fail Exception.illegal_data_value }

  byte_count = 2 * Int(span.count)
  if pdu.size != 6 + byte_count or pdu[5] != byte_count { fail Exception.illegal_data_value }
  Write { span, contents: pdu[6..] }
}

// Modbus counts a request of the wrong length as an illegal data value.
fn word_at(pdu: Pdu, at: Size) -> u16 fails Exception {
  pdu.be16(at) else fail Exception.illegal_data_value
}

// A reply to a read has a function code and a byte count, and then the span's contents.
pub data ReadReply { span: Span, pdu: Pdu } where pdu.size == 2 + 2 * Int(span.count)

// Each register holds 0 until it's set.
pub fn ReadReply.new(function: u8, span: Span) -> ReadReply {
  require span.count <= max_read_count

  byte_count = 2 * Int(span.count)
  var pdu = List.filled(2 + byte_count, u8(0))
  pdu[0] = function
  pdu[1] = u8(byte_count)
  ReadReply { span, pdu }
}

// Works the number out only if the read asked for this place.
pub fn ReadReply.set(edit self, place: Place, number: fn() -> Int) {
  if not @span.contains(place) { return }

  at = 2 + @span.offset_of(place)
  if place.count == 1 {
    @pdu.store_be16(at, u16(number()))
  } else {
    @pdu.store_be32(at, u32(number()))
  }
}

// Either kind of write is confirmed by repeating the start of its request.
pub fn write_reply(request: Pdu) -> Pdu { request.first_items(5) }

pub fn exception_reply(function: u8, exception: Exception) -> Pdu {
  [function | 0x80, exception.code]
}
