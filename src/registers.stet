// The register map, and what each request does to it. A value takes two registers, with its high
// word in the first, which has an even address. Only the mode takes one, at the end of its table.
must not panic

import ./frame { Pdu }
import ./mill { Mill, Mode, Setpoints }
import ./modbus { Exception, Span, Write }
import ./moisture { Reading }
import ./rules { value_at }
import ./units { KilogramsPerHour, LitersPerHour, Percent }

const dosing_rate_address = 2

// The state that all connections share.
pub type Device {
  pub readonly mill: Mill,
  pub readonly fixed_moisture: Reading?,  // If there is one, it stands in for every reading.
}

// Other modules can make a Device only by this call, which main.stet has a claim about.
pub fn Device.new(mill: Mill, fixed_moisture: Reading?) -> Device {
  claim result.mill == mill and result.fixed_moisture == fixed_moisture

  Device { mill, fixed_moisture }
}

// Carries out a request, and returns its reply or its refusal. Connections call this with nothing
// in between, so these claims are about all that a panel can do to the mill.
pub fn Device.answer(edit self, reading: Percent, request: Pdu) -> Pdu {
  spec moisture = old @fixed_moisture else reading
  spec code = rules.exception_code(old @mill, request)
  spec target = old @mill.setpoints.target_moisture.units
  spec dosing = old @mill.setpoints.dosing_rate.units

  // **Refusals.** A request that deserves an exception gets the fitting one, and changes nothing.
  claim if code != 0 {
    result.size == 2
      and result[0] == (request[0] | 0x80)
      and result[1] == code
      and @mill == old @mill
  }

  // **Reads.** Any other read gets whole values as they are now.
  claim if code == 0 and request[0] == 4 {
    rules.has_read_layout(result, request) and value_at(result, 2) == moisture.units
  }

  claim if code == 0 and request[0] == 3 {
    rules.has_read_layout(result, request)
      and value_at(result, 2) == (if rules.start(request) == 0 { target } else { dosing })
      and (rules.count(request) == 2 or value_at(result, 6) == dosing)
  }

  // **Writes.** Any other write is confirmed, and stores exactly what was sent.
  claim if code == 0 and request[0] == 16 {
    result == request[..5]
      and @mill.setpoints.target_moisture.units == rules.target_after(old @mill, request)
      and @mill.setpoints.dosing_rate.units == rules.dosing_after(old @mill, request)
  }

  // **Harm.** Whatever a client sends, it can't move the limits, change a setpoint without being
  // told so, or leave one with a value that nobody sent whole.
  claim @mill.limits == old @mill.limits and @fixed_moisture == old @fixed_moisture
  claim @mill == old @mill or (request[0] == 16 and result[0] == 16)
  claim @mill.setpoints.target_moisture.units == target
    or rules.carries(request, @mill.setpoints.target_moisture.units)
  claim @mill.setpoints.dosing_rate.units == dosing
    or rules.carries(request, @mill.setpoints.dosing_rate.units)

  claim never panics  // A panic here would end the server for every panel.

  carry_out(edit @mill, @fixed_moisture else reading, request) catch exception {
    modbus.exception_reply(request[0], exception)
  }
}

fn carry_out(edit mill: Mill, moisture: Percent, request: Pdu) -> Pdu fails Exception {
  match modbus.parse_request(request) {
    :read_holding(span) =>
      modbus.read_reply(request[0], read(holding_registers(mill, moisture), span))
    :read_input(span) => modbus.read_reply(request[0], read(input_registers(mill, moisture), span))
    :write(change) => {
      write(edit mill, moisture, change)
      modbus.write_reply(request)
    }
  }
}

// The contents of the input registers, at two bytes each.
fn input_registers(mill: Mill, moisture: Percent) -> List<u8> {
  var registers = List<u8>()
  registers.put_be32(u32(moisture.units))
  registers.put_be32(u32(mill.need(moisture).units))
  registers.put_be32(u32(mill.in_force(moisture).dosing_rate.units))
  registers.put_be32(mill.status(moisture).code)
  registers
}

// The contents of the holding registers, at two bytes each.
fn holding_registers(mill: Mill, moisture: Percent) -> List<u8> {
  setpoints = mill.in_force(moisture)
  var registers = List<u8>()
  registers.put_be32(u32(setpoints.target_moisture.units))
  registers.put_be32(u32(setpoints.dosing_rate.units))
  registers.put_be32(u32(setpoints.wheat_flow.units))
  registers.put_be16(mill.mode.code)
  registers
}

// Undoes `holding_registers`. Returns none if the target is over 100%, or there's no such mode.
fn settings_in(registers: [u8]) -> (Setpoints, Mode)? {
  setpoints = Setpoints {
    target_moisture: try units.percent_of_count(try registers.be32(0)),
    dosing_rate: LitersPerHour.units(try registers.be32(4)),
    wheat_flow: KilogramsPerHour.units(try registers.be32(8)),
  }

  code = try registers.be16(12)
  (setpoints, try Mode.all.first_where(mode => mode.code == code))
}

fn read(registers: [u8], span: Span) -> [u8] fails Exception {
  (start, end) = locate_whole_values(registers, span)
  registers[start..end]
}

// Works out what the registers would hold afterward, and has the mill take all of that or none.
// That starts from the rate in force, so going to manual keeps it unless the write has another.
fn write(edit mill: Mill, moisture: Percent, change: Write) fails Exception {
  before = holding_registers(mill, moisture)
  (start, end) = locate_whole_values(before, change.span)
  after = concat([before[..start], change.contents, before[end..]])

  (setpoints, mode) = settings_in(after) else fail Exception.illegal_data_value
  covers_rate = start <= 2 * dosing_rate_address < end
  if covers_rate and mode is :automatic { fail Exception.illegal_data_value }
  if not mill.change(setpoints, mode) { fail Exception.illegal_data_value }
}

// Returns where a span's bytes start and end, if it covers only whole values that exist. Reads
// are held to that too, since two reads of a half each could have a change between them.
fn locate_whole_values(registers: [u8], span: Span) -> (Size, Size) fails Exception {
  start = 2 * Int(span.start)
  end = start + 2 * Int(span.count)
  splits_a_value = span.start % 2 != 0 or (span.count % 2 != 0 and end != registers.size)
  if splits_a_value or end > registers.size { fail Exception.illegal_data_address }
  (start, end)
}
