// The register map, and what each request does to it.
must not panic

import ./frame { Pdu }
import ./mill { Mill, Mode, Setpoints }
import ./modbus { Exception, Place, ReadReply, Span, Write }
import ./moisture { Reading }
import ./rules
import ./units { KilogramsPerHour, LitersPerHour, Percent }

// These two tables are the only code that says where a value is.
table Input   | span: Place {
  moisture    | Span { start: 0, count: 2 }
  need        | Span { start: 2, count: 2 }
  dosing_rate | Span { start: 4, count: 2 }
  status      | Span { start: 6, count: 2 }
}

// The gap before the stop button means that it can be read or written only by itself.
table Holding     | span: Place {
  target_moisture | Span { start: 0, count: 2 }
  dosing_rate     | Span { start: 2, count: 2 }
  wheat_flow      | Span { start: 4, count: 2 }
  mode            | Span { start: 6, count: 1 }
  stop_button     | Span { start: 10, count: 1 }
}

const input_spans = Input.all.map(value => value.span)
const holding_spans = Holding.all.map(value => value.span)

const button_released = 0
const button_pressed = 1

// The state that all connections share.
pub type Device {
  pub readonly mill: Mill,
  pub readonly fixed_moisture: Reading?,  // If there is one, it stands in for every reading.
}

// Other modules can make a Device only by this call, which main.stet has a claim about.
pub fn Device.new(mill: Mill, fixed_moisture: Reading?) -> Device {
  claim result.mill == mill and result.fixed_moisture == fixed_moisture

  Device { mill, fixed_moisture }
}

// Carries out a request, and returns its reply or its refusal. Connections call this with nothing
// in between, so these claims are about all that a panel can do to the mill.
pub fn Device.answer(edit self, reading: Percent, request: Pdu) -> Pdu {
  spec moisture = (old @fixed_moisture else reading).units
  spec before = old @mill
  spec code = rules.exception_code(before, moisture, request)
  spec is_legal = code == rules.no_exception

  // **Refusals.** A request that deserves an exception gets the fitting one, and changes nothing.
  claim if not is_legal {
    result.size == 2 and result[0] == (request[0] | 0x80) and result[1] == code and @mill == before
  }

  // **Reads.** Any other read gets whole values, all for the one moisture and mill as they are now.
  claim if is_legal and rules.function(request) is :read_input {
    rules.has_read_layout(result, request) and every value in rules.Input.all {
      rules.shows_input(result, request, value, rules.input(before, moisture, value))
    }
  }

  claim if is_legal and rules.function(request) is :read_holding {
    rules.has_read_layout(result, request) and every value in rules.Holding.all {
      rules.shows_holding(result, request, value, rules.holding(before, moisture, value))
    }
  }

  // **Writes.** Any other write is confirmed. Unless it's a stop, it stores exactly what was sent
  // and keeps the rest. Only an automatic rate moves by itself.
  claim if is_legal and rules.is_write(request) { result == request[..5] }
  claim if is_legal and rules.is_write(request) and not rules.is_stop(request) {
    every value in rules.Holding.all {
      (value is :rate and @mill.dosing is :automatic)
        or rules.holding(@mill, moisture, value)
          == rules.sent_or_kept(before, moisture, request, value)
    }
  }

  // **Stopping.** A stop that's confirmed turns the water off. It stays off, and reads as 0, until
  // a write that's confirmed sets a rate or goes to automatic.
  claim if rules.is_stop(request) and rules.confirms_write(result, request) {
    rules.is_stopped(@mill)
  }

  claim if rules.is_stopped(before) and not rules.is_stopped(@mill) {
    rules.confirms_write(result, request)
      and (rules.covers(request, :rate) or rules.writes(request, :mode, rules.automatic))
  }

  claim if rules.is_stopped(before) and rules.function(result) is :read_holding {
    rules.shows_holding(result, request, :rate, 0)
  }

  claim if rules.is_stopped(before) and rules.function(result) is :read_input {
    rules.shows_input(result, request, :rate, 0)
  }

  // **The button.** It never changes the target or the flow, and only a stop changes anything.
  claim if rules.covers(request, :button) {
    @mill.target_moisture == before.target_moisture
      and @mill.wheat_flow == before.wheat_flow
      and (rules.is_stop(request) or @mill == before)
  }

  // **Harm.** Whatever a client sends, it can't move the limits, change a setpoint without being
  // told so, or leave one with a value that nobody sent whole.
  claim @mill.limits == before.limits and @fixed_moisture == old @fixed_moisture
  claim @mill == before or rules.confirms_write(result, request)
  claim @mill.target_moisture == before.target_moisture
    or rules.carries(request, @mill.target_moisture.units)
  claim @mill.wheat_flow == before.wheat_flow or rules.carries(request, @mill.wheat_flow.units)

  // Nor can it switch the mode with a write that's aimed at something else.
  claim (@mill.dosing is :automatic) == (before.dosing is :automatic)
    or rules.covers(request, :mode)
    or rules.is_stop(request)

  // Nor can it jolt the water: a manual rate was in force just before, was sent whole, or is the
  // 0 of a stop.
  claim if @mill.dosing is :manual(rate) {
    rate.units == rules.rate(before, moisture)
      or (rules.covers(request, :rate) and rules.carries(request, rate.units))
      or (rules.is_stop(request) and rate == 0)
  }

  claim never panics  // A panic here would end the server for every panel.

  carry_out(edit @mill, @fixed_moisture else reading, request) catch exception {
    modbus.exception_reply(request[0], exception)
  }
}

fn carry_out(edit mill: Mill, moisture: Percent, request: Pdu) -> Pdu fails Exception {
  match modbus.parse_request(request) {
    :read_input(span) => read_input(mill, moisture, request[0], span)
    :read_holding(span) => read_holding(mill, moisture, request[0], span)
    :write(sent) => {
      if sent.span == Holding.stop_button.span {
        write_stop_button(edit mill, sent)
      } else {
        write_settings(edit mill, moisture, sent)
      }

      modbus.write_reply(request)
    }
  }
}

fn read_input(mill: Mill, moisture: Percent, function: u8, span: Span) -> Pdu fails Exception {
  claim if succeeds { result.size == 2 + 2 * span.count }
  claim if succeeds {
    every value in rules.Input.all {
      at = 2 + 2 * (value.address - span.start)
      if 2 <= at < result.size {
        rules.value_at(result, at) == rules.input(mill, moisture.units, value)
      }
    }
  }

  check_whole_values(span, input_spans)

  var reply = ReadReply(function, span)
  reply.set(Input.moisture.span, () => moisture.units)
  reply.set(Input.need.span, () => mill.need(moisture).units)
  reply.set(Input.dosing_rate.span, () => mill.in_force(moisture).dosing_rate.units)
  reply.set(Input.status.span, () => mill.status(moisture).code)
  reply.pdu
}

fn read_holding(mill: Mill, moisture: Percent, function: u8, span: Span) -> Pdu fails Exception {
  claim if succeeds { result.size == 2 + 2 * span.count }
  claim if succeeds {
    every value in rules.Holding.all {
      at = 2 + 2 * (value.address - span.start)
      if 2 <= at < result.size {
        rules.holding_at(result, at, value) == rules.holding(mill, moisture.units, value)
      }
    }
  }

  check_whole_values(span, holding_spans)

  var reply = ReadReply(function, span)
  reply.set(Holding.target_moisture.span, () => mill.target_moisture.units)
  reply.set(Holding.dosing_rate.span, () => mill.in_force(moisture).dosing_rate.units)
  reply.set(Holding.wheat_flow.span, () => mill.wheat_flow.units)
  reply.set(Holding.mode.span, () => mill.mode().code)
  reply.set(Holding.stop_button.span, () => button_released)
  reply.pdu
}

// Works out the setpoints and the mode afterward, and has the mill take all of that or none.
// That starts from the rate in force, so going to manual keeps it unless the write has another.
fn write_settings(edit mill: Mill, moisture: Percent, sent: Write) fails Exception {
  check_whole_values(sent.span, holding_spans)

  var setpoints = mill.in_force(moisture), mode = mill.mode()
  if sent.get(Holding.mode.span) is some(code) {
    mode = Mode.all.first_where(known => known.code == code) else fail Exception.illegal_data_value
  }

  if sent.get(Holding.target_moisture.span) is some(count) {
    setpoints.target_moisture = units.percent_of_count(count) else fail Exception.illegal_data_value
  }

  if sent.get(Holding.dosing_rate.span) is some(count) {
    if mode is :automatic { fail Exception.illegal_data_value }
    setpoints.dosing_rate = LitersPerHour.units(count)
  }

  if sent.get(Holding.wheat_flow.span) is some(count) {
    setpoints.wheat_flow = KilogramsPerHour.units(count)
  }

  if not mill.change(setpoints, mode) { fail Exception.illegal_data_value }
}

// A stop is held to the mill's limits like any write to the rate, so it's refused if they don't
// allow 0.
fn write_stop_button(edit mill: Mill, sent: Write) fails Exception {
  position = sent.get(Holding.stop_button.span)
  if position == button_released { return }
  if position != button_pressed { fail Exception.illegal_data_value }

  stopped = Setpoints {
    target_moisture: mill.target_moisture,
    dosing_rate: 0,
    wheat_flow: mill.wheat_flow,
  }

  if not mill.change(stopped, :manual) { fail Exception.illegal_data_value }
}

// Refuses a span unless the values that are wholly inside it fill it, which rules out half a value
// and a register that isn't in the map. Reads are held to that too, since two reads of a half each
// could have a change between them.
fn check_whole_values(span: Span, values: [Span]) fails Exception {
  filled = values.sum(value => if span.contains(value) { Int(value.count) } else { 0 })
  if filled != span.count { fail Exception.illegal_data_address }
}
