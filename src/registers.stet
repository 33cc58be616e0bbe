// The register map, and what each request does to it. A value takes two registers, with its high
// word in the first, which has an even address. Only the mode takes one, at the end of its table,
// and the stop button, which stands apart from the tables.
must not panic

import ./frame { Pdu }
import ./mill { Mill, Mode, Setpoints }
import ./modbus { Exception, Span, Write }
import ./moisture { Reading }
import ./rules { value_at, word_at }
import ./units { KilogramsPerHour, LitersPerHour, Percent }

const dosing_rate_address = 2

// Any other span that covers the button runs past the holding table, and is refused for that.
const stop_button = Span { start: 10, count: 1 }

// The state that all connections share.
pub type Device {
  pub readonly mill: Mill,
  pub readonly fixed_moisture: Reading?,  // If there is one, it stands in for every reading.
}

// Other modules can make a Device only by this call, which main.stet has a claim about.
pub fn Device.new(mill: Mill, fixed_moisture: Reading?) -> Device {
  claim result.mill == mill and result.fixed_moisture == fixed_moisture

  Device { mill, fixed_moisture }
}

// Carries out a request, and returns its reply or its refusal. Connections call this with nothing
// in between, so these claims are about all that a panel can do to the mill.
pub fn Device.answer(edit self, reading: Percent, request: Pdu) -> Pdu {
  spec moisture = (old @fixed_moisture else reading).units
  spec before = old @mill
  spec code = rules.exception_code(before, moisture, request)
  spec is_legal = code == rules.no_exception

  // **Refusals.** A request that deserves an exception gets the fitting one, and changes nothing.
  claim if not is_legal {
    result.size == 2 and result[0] == (request[0] | 0x80) and result[1] == code and @mill == before
  }

  // **Reads.** Any other read gets whole values, all for the one moisture and mill as they are now.
  claim if is_legal and rules.function(request) is :read_input {
    rules.has_read_layout(result, request) and every value in rules.Input.all {
      rules.shows_input(result, request, value, rules.input(before, moisture, value))
    }
  }

  claim if is_legal and rules.function(request) is :read_holding {
    rules.has_read_layout(result, request) and every value in rules.Holding.all {
      rules.shows_holding(result, request, value, rules.holding(before, moisture, value))
    }
  }

  // **Writes.** Any other write is confirmed. Unless it's a stop, it stores exactly what was sent
  // and keeps the rest. Only an automatic rate moves by itself.
  claim if is_legal and rules.is_write(request) { result == request[..5] }
  claim if is_legal and rules.is_write(request) and not rules.is_stop(request) {
    every value in rules.Holding.all {
      (value is :rate and @mill.dosing is :automatic)
        or rules.holding(@mill, moisture, value)
          == rules.sent_or_kept(before, moisture, request, value)
    }
  }

  // **Stopping.** A stop that's confirmed turns the water off. It stays off, and reads as 0, until
  // a write that's confirmed sets a rate or goes to automatic.
  claim if rules.is_stop(request) and rules.confirms_write(result, request) {
    rules.is_stopped(@mill)
  }

  claim if rules.is_stopped(before) and not rules.is_stopped(@mill) {
    rules.confirms_write(result, request)
      and (rules.covers(request, :rate) or rules.writes(request, :mode, rules.automatic))
  }

  claim if rules.is_stopped(before) and rules.function(result) is :read_holding {
    rules.shows_holding(result, request, :rate, 0)
  }

  claim if rules.is_stopped(before) and rules.function(result) is :read_input {
    rules.shows_input(result, request, :rate, 0)
  }

  // **The button.** It never changes the target or the flow, and only a stop changes anything.
  claim if rules.covers(request, :button) {
    @mill.target_moisture == before.target_moisture
      and @mill.wheat_flow == before.wheat_flow
      and (rules.is_stop(request) or @mill == before)
  }

  // **Harm.** Whatever a client sends, it can't move the limits, change a setpoint without being
  // told so, or leave one with a value that nobody sent whole.
  claim @mill.limits == before.limits and @fixed_moisture == old @fixed_moisture
  claim @mill == before or rules.confirms_write(result, request)
  claim @mill.target_moisture == before.target_moisture
    or rules.carries(request, @mill.target_moisture.units)
  claim @mill.wheat_flow == before.wheat_flow or rules.carries(request, @mill.wheat_flow.units)

  // Nor can it switch the mode with a write that's aimed at something else.
  claim (@mill.dosing is :automatic) == (before.dosing is :automatic)
    or rules.covers(request, :mode)
    or rules.is_stop(request)

  // Nor can it jolt the water: a manual rate was in force just before, was sent whole, or is the
  // 0 of a stop.
  claim if @mill.dosing is :manual(rate) {
    rate.units == rules.rate(before, moisture)
      or (rules.covers(request, :rate) and rules.carries(request, rate.units))
      or (rules.is_stop(request) and rate == 0)
  }

  claim never panics  // A panic here would end the server for every panel.

  carry_out(edit @mill, @fixed_moisture else reading, request) catch exception {
    modbus.exception_reply(request[0], exception)
  }
}

fn carry_out(edit mill: Mill, moisture: Percent, request: Pdu) -> Pdu fails Exception {
  match modbus.parse_request(request) {
    :read_holding(span) if span == stop_button => modbus.read_reply(request[0], [0, 0])
    :read_holding(span) =>
      modbus.read_reply(request[0], read(holding_registers(mill, moisture), span))
    :read_input(span) => modbus.read_reply(request[0], read(input_registers(mill, moisture), span))
    :write(change) => {
      if change.span == stop_button {
        write_stop_button(edit mill, change.contents)
      } else {
        write(edit mill, moisture, change)
      }

      modbus.write_reply(request)
    }
  }
}

// The contents of the input registers, at two bytes each.
fn input_registers(mill: Mill, moisture: Percent) -> List<u8> {
  claim result.size == 16
  claim every value in rules.Input.all {
    value_at(result, 2 * value.address) == rules.input(mill, moisture.units, value)
  }

  var registers = List<u8>()
  registers.put_be32(u32(moisture.units))
  registers.put_be32(u32(mill.need(moisture).units))
  registers.put_be32(u32(mill.in_force(moisture).dosing_rate.units))
  registers.put_be32(mill.status(moisture).code)
  registers
}

// The contents of the holding registers, at two bytes each.
fn holding_registers(mill: Mill, moisture: Percent) -> List<u8> {
  claim result.size == 14 and word_at(result, 12) == rules.holding(mill, moisture.units, :mode)
  claim every value in [rules.Holding.target, :rate, :flow] {
    value_at(result, 2 * value.address) == rules.holding(mill, moisture.units, value)
  }

  setpoints = mill.in_force(moisture)
  var registers = List<u8>()
  registers.put_be32(u32(setpoints.target_moisture.units))
  registers.put_be32(u32(setpoints.dosing_rate.units))
  registers.put_be32(u32(setpoints.wheat_flow.units))
  registers.put_be16(mill.mode().code)
  registers
}

// Undoes `holding_registers`. Returns none if the target is over 100%, or there's no such mode.
fn settings_in(registers: [u8]) -> (Setpoints, Mode)? {
  setpoints = Setpoints {
    target_moisture: try units.percent_of_count(try registers.be32(0)),
    dosing_rate: LitersPerHour.units(try registers.be32(4)),
    wheat_flow: KilogramsPerHour.units(try registers.be32(8)),
  }

  code = try registers.be16(12)
  (setpoints, try Mode.all.first_where(mode => mode.code == code))
}

fn read(registers: [u8], span: Span) -> [u8] fails Exception {
  (start, end) = locate_whole_values(registers, span)
  registers[start..end]
}

// Works out what the registers would hold afterward, and has the mill take all of that or none.
// That starts from the rate in force, so going to manual keeps it unless the write has another.
fn write(edit mill: Mill, moisture: Percent, change: Write) fails Exception {
  before = holding_registers(mill, moisture)
  (start, end) = locate_whole_values(before, change.span)
  after = concat([before[..start], change.contents, before[end..]])

  (setpoints, mode) = settings_in(after) else fail Exception.illegal_data_value
  covers_rate = start <= 2 * dosing_rate_address < end
  if covers_rate and mode is :automatic { fail Exception.illegal_data_value }
  if not mill.change(setpoints, mode) { fail Exception.illegal_data_value }
}

// A stop is held to the mill's limits like any write to the rate, so it's refused if they don't
// allow 0.
fn write_stop_button(edit mill: Mill, contents: [u8]) fails Exception {
  match contents {
    [0, 0] => {}  // The button was let go.
    [0, 1] => {
      stopped = Setpoints {
        target_moisture: mill.target_moisture,
        dosing_rate: 0,
        wheat_flow: mill.wheat_flow,
      }

      if not mill.change(stopped, :manual) { fail Exception.illegal_data_value }
    }
    else => fail Exception.illegal_data_value
  }
}

// Returns where a span's bytes start and end, if it covers only whole values that exist. Reads
// are held to that too, since two reads of a half each could have a change between them.
fn locate_whole_values(registers: [u8], span: Span) -> (Size, Size) fails Exception {
  start = 2 * Int(span.start)
  end = start + 2 * Int(span.count)
  splits_a_value = span.start % 2 != 0 or (span.count % 2 != 0 and end != registers.size)
  if splits_a_value or end > registers.size { fail Exception.illegal_data_address }
  (start, end)
}
