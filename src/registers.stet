// The register map, and what each request does to it. A value takes two registers, with its high
// word in the first, which has an even address.
must not panic

import ./frame { Pdu }
import ./mill { Mill, Setpoints }
import ./modbus { Exception, Span, Write }
import ./units { LitersPerHour, Percent }

// Carries out a request, and returns its reply or its refusal.
pub fn answer(edit mill: Mill, moisture: Percent, request: Pdu) -> Pdu {
  carry_out(edit mill, moisture, request) catch exception {
    modbus.exception_reply(request[0], exception)
  }
}

fn carry_out(edit mill: Mill, moisture: Percent, request: Pdu) -> Pdu fails Exception {
  match modbus.parse_request(request) {
    :read_holding(span) =>
      modbus.read_reply(request[0], read(holding_registers(mill.setpoints), span))
    :read_input(span) => modbus.read_reply(request[0], read(input_registers(moisture), span))
    :write(change) => {
      write(edit mill, change)
      modbus.write_reply(request)
    }
  }
}

// The contents of the input registers, at two bytes each.
fn input_registers(moisture: Percent) -> [u8; 4] { u32(moisture.units).be_bytes() }

// The contents of the holding registers, at two bytes each.
fn holding_registers(setpoints: Setpoints) -> List<u8> {
  var registers = List<u8>()
  registers.put_be32(u32(setpoints.target_moisture.units))
  registers.put_be32(u32(setpoints.dosing_rate.units))
  registers
}

// Undoes `holding_registers`. Returns none if the target is over 100%.
fn setpoints_in(registers: [u8]) -> Setpoints? {
  Setpoints {
    target_moisture: try units.percent_of_count(try registers.be32(0)),
    dosing_rate: LitersPerHour.units(try registers.be32(4)),
  }
}

fn read(registers: [u8], span: Span) -> [u8] fails Exception {
  (start, end) = locate_whole_values(registers, span)
  registers[start..end]
}

// Works out what the registers would hold afterward, and has the mill take all of that or none.
fn write(edit mill: Mill, change: Write) fails Exception {
  before = holding_registers(mill.setpoints)
  (start, end) = locate_whole_values(before, change.span)
  after = concat([before[..start], change.contents, before[end..]])

  setpoints = setpoints_in(after) else fail Exception.illegal_data_value
  if not mill.change(setpoints) { fail Exception.illegal_data_value }
}

// Returns where a span's bytes start and end, if it covers only whole values that exist. Reads
// are held to that too, since two reads of a half each could have a change between them.
fn locate_whole_values(registers: [u8], span: Span) -> (Size, Size) fails Exception {
  start = 2 * Int(span.start)
  end = start + 2 * Int(span.count)
  splits_a_value = span.start % 2 != 0 or span.count % 2 != 0
  if splits_a_value or end > registers.size { fail Exception.illegal_data_address }
  (start, end)
}
