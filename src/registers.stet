// The register map, and what each request does to it. A value takes two registers, with its high
// word in the first, which has an even address.
must not panic

import ./frame { Pdu }
import ./mill { Mill, Setpoints }
import ./modbus { Exception, Span }
import ./units { Percent }

// Carries out a request, and returns its reply or its refusal.
pub fn answer(mill: Mill, moisture: Percent, request: Pdu) -> Pdu {
  carry_out(mill, moisture, request) catch exception {
    modbus.exception_reply(request[0], exception)
  }
}

fn carry_out(mill: Mill, moisture: Percent, request: Pdu) -> Pdu fails Exception {
  match modbus.parse_request(request) {
    :read_holding(span) =>
      modbus.read_reply(request[0], read(holding_registers(mill.setpoints), span))
    :read_input(span) => modbus.read_reply(request[0], read(input_registers(moisture), span))
  }
}

// The contents of the input registers, at two bytes each.
fn input_registers(moisture: Percent) -> [u8; 4] { u32(moisture.units).be_bytes() }

// The contents of the holding registers, at two bytes each.
fn holding_registers(setpoints: Setpoints) -> List<u8> {
  var registers = List<u8>()
  registers.put_be32(u32(setpoints.target_moisture.units))
  registers.put_be32(u32(setpoints.dosing_rate.units))
  registers
}

fn read(registers: [u8], span: Span) -> [u8] fails Exception {
  (start, end) = locate_whole_values(registers, span)
  registers[start..end]
}

// Returns where a span's bytes start and end, if it covers only whole values that exist. Reads
// are held to that too, since two reads of a half each could have a change between them.
fn locate_whole_values(registers: [u8], span: Span) -> (Size, Size) fails Exception {
  start = 2 * Int(span.start)
  end = start + 2 * Int(span.count)
  splits_a_value = span.start % 2 != 0 or span.count % 2 != 0
  if splits_a_value or end > registers.size { fail Exception.illegal_data_address }
  (start, end)
}
