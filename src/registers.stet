// The register map, and what each request does to it. A value takes two registers, with its high
// word in the first, which has an even address.
must not panic

import ./frame { Pdu }
import ./modbus { Exception, Span }
import ./units { Percent }

// Carries out a request, and returns its reply or its refusal.
pub fn answer(moisture: Percent, request: Pdu) -> Pdu {
  carry_out(moisture, request) catch exception { modbus.exception_reply(request[0], exception) }
}

fn carry_out(moisture: Percent, request: Pdu) -> Pdu fails Exception {
  match modbus.parse_request(request) {
    :read_input(span) => modbus.read_reply(request[0], read(input_registers(moisture), span))
  }
}

// The contents of the input registers, at two bytes each.
fn input_registers(moisture: Percent) -> [u8; 4] { u32(moisture.units).be_bytes() }

fn read(registers: [u8], span: Span) -> [u8] fails Exception {
  (start, end) = locate_whole_values(registers, span)
  registers[start..end]
}

// Returns where a span's bytes start and end, if it covers only whole values that exist. Reads
// are held to that too, since two reads of a half each could have a change between them.
fn locate_whole_values(registers: [u8], span: Span) -> (Size, Size) fails Exception {
  start = 2 * Int(span.start)
  end = start + 2 * Int(span.count)
  splits_a_value = span.start % 2 != 0 or span.count % 2 != 0
  if splits_a_value or end > registers.size { fail Exception.illegal_data_address }
  (start, end)
}
